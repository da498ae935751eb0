import ./helpers/generators
import ./helpers/geometry { with_pontoons }
import ./helpers/reading { point, read_picture, span }
import ./helpers/samples
import ./model
import ./puzzle { Lake }

fn solve(given: Puzzle) -> Solved? {
  var exact = Solver.new(1_000_000)
  _ = exact.solve(given) catch _ { return none }
  Solved { puzzle: given, moves: try exact.solution(), positions: exact.positions() }
}

// Lists the pontoons that each puzzle loses.
fn lost_from(given: [Puzzle], limit: PositionLimit = 1000) -> List<List<Point>> {
  var puzzles = given.map(puzzle => solve(puzzle) else panic("a sample has a solution"))
  strip(edit puzzles, limit)
  List.filled_by(given.size, at => {
    given[at].pontoons.filter(pontoon => not puzzles[at].puzzle.pontoons.has(pontoon))
  })
}

expect lost_from([read_picture(samples.winding)]) == [[point("B2")]]
expect lost_from([read_picture(samples.horseshoe)]) == [[]]

test "a plank that's never moved keeps its pontoons" {
  expect lost_from([read_picture(samples.leapfrog)]) == [[point("D1")]]
}

test "a pontoon that blocks a shortcut stays, and the others go" {
  drawn = """
          A   B   C   D   E   F
      1  ##   O   O   ~   ~   ##
         ##                   ##
      2  ##   O   O   O   O   X#
         ##       |           ##
      3  #@=======O   ~   O   ##
    """
  expect lost_from([read_picture(drawn)]) == [["B1", "C1", "B2"].map(point)]
}

// C4 keeps the long plank from B4-D4, which is no shortcut once D4 has gone. C2 is always needed.
test "a pontoon goes once the shortcut that it blocked has gone" {
  drawn = """
          A   B   C   D   E   F
      1  ##   O   ~   O   ~   ##
         ##                   ##
      2  ##   O   O   O   ~   X#
         ##   |               ##
      3  ##   |   ~   ~   ~   ##
         ##   |               ##
      4  #@===O   O   O   ~   ##
    """
  expect lost_from([read_picture(drawn)]) == [["C4", "D4"].map(point)]
}

// Without H3, a plank could lie on F3-J3.
test "a pontoon stays if there would be over 64 spans without it" {
  (spans, lost) = each<(u8, List<Point>)>((61, [point("H3")]), (62, []))
  causeway = samples.causeway(spans)
  given = Puzzle {
    ..with_pontoons(causeway, ["B3", "F3", "H3", "J3", "N3"].map(point)),
    lake: Lake { ..causeway.lake, height: 3 },
    planks: causeway.planks + ["B3-F3", "J3-N3"].map(span),
  }

  expect lost_from([given]) == [lost]
}

// The horseshoe in a taller lake, with those pontoons added.
fn horseshoe_with(names: Str) -> Puzzle {
  added = with_pontoons(read_picture(samples.horseshoe), names.words().map(point))
  Puzzle { ..added, lake: Lake { width: 5, height: 8 } }
}

// C2 is never used, but it keeps the long plank from B2-D2, and so changes the solutions.
test "a puzzle doesn't turn into another, in any rows and either way up" {
  (blocked, lower) = (horseshoe_with("C2"), geometry.lowered(horseshoe_with(""), each(0, 2)))
  other = each(lower, geometry.upside_down(lower))
  expect lost_from([blocked]) == [[point("C2")]]
  expect lost_from([other, blocked]) == [[], []]
  expect lost_from([blocked, other]) == [[], []]
}

test "of two that would come out the same, the one whose solutions don't change is bare" {
  expect lost_from([horseshoe_with("C2"), horseshoe_with("B6")]) == [[], [point("B6")]]
}

test "the pontoon that stays to tell two puzzles apart is one that changes the solutions" {
  expect lost_from([horseshoe_with(""), horseshoe_with("C2 C5 C8")])
    == [[], ["C5", "C8"].map(point)]
}

fn keeps_par(given: Puzzle, par: Int, limit: Int) -> Bool {
  model.fewest_moves(given) == par and solve(given) is some(solved) and solved.positions <= limit
}

test "by the plain model, the par and the moves stand, and only a needed spare pontoon stays" {
  var bared = 0, spoiled = 0
  for sample in List.filled_by(8000, generators.scattered) {
    solved = solve(sample) else continue
    if solved.moves.is_empty() { continue }
    (par, used) = (solved.moves.size, model.used_pontoons(sample, solved.moves))
    plainest = Puzzle { ..sample, pontoons: sample.pontoons.filter(pontoon => used.has(pontoon)) }
    for limit in [solved.positions, 1_000_000] {
      var puzzles: List<Solved> = [solved]
      strip(edit puzzles, limit)
      shown = puzzles[0].puzzle
      expect puzzles[0].moves == solved.moves and model.outcome(shown, solved.moves) == :across
      expect keeps_par(shown, par, limit)
      if keeps_par(plainest, par, limit) {
        expect shown == plainest
        bared += 1
        continue
      }

      spoiled += 1
      for kept in shown.pontoons.filter(pontoon => not used.has(pontoon)) {
        fewer = Puzzle { ..shown, pontoons: shown.pontoons.filter(pontoon => pontoon != kept) }
        expect not keeps_par(fewer, par, limit)
      }
    }
  }

  expect bared >= 1000 and spoiled >= 20
}
