import ./approval
import ./building
import ./helpers/expectations
import ./helpers/generators
import ./helpers/geometry { with_pontoons }
import ./helpers/reading { point, read_picture }
import ./helpers/samples { brief_of }
import ./model
import ./plain
import ./referee

fn classic() -> Brief {
  Brief { lake: puzzle.Lake { width: 7, height: 5 }, stock: [1, 2, 3] }
}

fn run(brief: Brief, tries: Int, limit: solver.PositionLimit, rng: Rng) -> Climb {
  var climber = Climber.new(tries, rng, :draft), judge = Judge.new(brief, limit, tries)
  climber.advance(brief, edit judge, tries)
  climber.finish(edit judge)
}

// A climb hunts for high pars, so it would seek out any move that the search overlooks.
test "a climb ends on a long puzzle, whose par is the plain model's" {
  brief = each(classic(), Brief { lake: puzzle.Lake { width: 8, height: 6 }, stock: [1, 2, 2, 3] })
  climbed = run(brief, 10_000, 20_000, random.new(each(0..5)))
  best = climbed.best else panic("this lake has puzzles")
  expectations.expect_well_made(best.puzzle, brief.lake, brief.stock)
  referee.check_solution(best.puzzle, best.moves)
  expect model.fewest_moves(best.puzzle) == best.moves.size
  expect best.moves.size >= 10
}

test "a climb gives just what the plain one does" {
  (brief, tries) = each(
    (classic(), 20_000),
    (brief_of(3, 3, [1, 2]), 300),
    (brief_of(4, 9, [1, 7]), 2000),
    (brief_of(9, 7, [1, 2, 2, 3]), 3000),
    (brief_of(8, 6, [1, 1, 2, 2, 3, 3]), 1000),
    (brief_of(5, 3, [1, 1, 1, 1, 1, 1, 2, 2]), 300),
    (brief_of(56, 4, [1, 1]), 3000),  // It's often at the limit of 64 spans.
    (brief_of(255, 255, [5, 8, 13]), 1000),
  )
  (limit, seed) = (each(1, 40, 400, 20_000), each(0..2))
  expect run(brief, tries, limit, random.new(seed))
    == plain.climb(brief, tries, limit, random.new(seed))
}

test "climbs that take turns with one judge give what each would alone" {
  var climbers = List.filled_by(3, seed => Climber.new(3000, random.new(seed), :draft))
  var judge = Judge.new(classic(), 100, 3000)
  turn = each(1, 7, 500)
  while not climbers[0].is_done() {
    for edit climber in climbers { climber.advance(classic(), edit judge, turn) }
  }

  for seed, climber in climbers {
    expect climber.finish(edit judge) == plain.climb(classic(), 3000, 100, random.new(seed))
  }
}

test "arrangements that are too big to search are counted, and never chosen" {
  climbed = run(classic(), 2000, 20, random.new(1))
  expect climbed.best is some(best) and best.positions <= 20
  expect 0 < climbed.tally.too_big < climbed.tally.tested <= 2000
}

expect run(classic(), 0, 100, random.new(1)) == Climb { best: none, tally: Tally {} }

test "tidying sinks a useless pontoon, and keeps a false trail" {
  with_trail = with_pontoons(read_picture(samples.crossroads), [point("D1")])
  cluttered = with_pontoons(with_trail, [point("C7")])
  var judge = Judge.new(classic(), 1000, 1)
  taller = puzzle.Lake { width: 5, height: 7 }
  expect tidy(Puzzle { ..cluttered, lake: taller }, edit judge).puzzle.pontoons
    == with_trail.pontoons
}

// C2 keeps the plank from going to C1, and that's all that either of them does.
test "tidying sinks a pontoon that only stood in the way of a useless one" {
  cluttered = read_picture("""
          A   B   C   D   E
      1  ##   ~   O   ~   ##
         ##               ##
      2  ##   ~   O   ~   ##
         ##               ##
      3  #@=======O   ~   X#
    """)
  var judge = Judge.new(brief_of(5, 3, [2]), 1000, 1)
  expect tidy(cluttered, edit judge).puzzle.pontoons == ["A3", "C3", "E3"].map(point)
}

// The verdict and the count of positions, or none if there are too many spans.
fn search_of(given: Puzzle, edit exact: solver.Solver) -> (Verdict, Int)? {
  verdict = exact.solve(given) catch :too_many_spans { return none }
  (verdict, exact.positions())
}

// With no plank of length 1, a pontoon can be out of reach and still be in the way.
test "tidying keeps the search as it was, and leaves no pontoon that could go" (seed: u64) {
  var rng = random.new(seed)
  brief = building.pick([classic(), brief_of(9, 7, [2, 3]), brief_of(7, 9, [3, 3, 4])], edit rng)
  var judge = Judge.new(brief, 2000, 1), exact = solver.Solver.new(2000)
  for sample in generators.wandering(brief, rng.below(1_000_000)).last_items(20) {
    before = search_of(sample, edit exact)
    if before is not some((:par(_), _)) { continue }
    kept = tidy(sample, edit judge).puzzle
    expect search_of(kept, edit exact) == before
    for spare in kept.pontoons.filter(pontoon => not kept.depends_on(pontoon)) {
      fewer = Puzzle { ..kept, pontoons: kept.pontoons.filter(pontoon => pontoon != spare) }
      expect search_of(fewer, edit exact) != before
    }
  }
}

type Width = u8 where 3 <= it <= 30
type Height = u8 where 1 <= it <= 12
type Lengths = List<ShortLength> where 1 <= it.size <= 9
type ShortLength = Int where 1 <= it <= 5

test "for any brief, a climb gives what the plain one does, and that's approved" (
  width: Width,
  height: Height,
  lengths: Lengths,
  limit: u8,
  seed: u64,
) {
  brief = brief_of(width, height, lengths.map(length => puzzle.Length(length)))
  positions = 1 + 8 * Int(limit)
  climbed = run(brief, 300, positions, random.new(seed))
  expect climbed == plain.climb(brief, 300, positions, random.new(seed))
  best = climbed.best else return
  var exact = solver.Solver.new(positions)
  expect approval.approve(brief, best.puzzle, best.moves, edit exact) succeeds
}

test "for any brief, a climb from a sketch ends on a puzzle that's approved, if on any" (
  width: Width,
  height: Height,
  lengths: Lengths,
  seed: u64,
) {
  brief = brief_of(width, height, lengths.map(length => puzzle.Length(length)))
  var climber = Climber.new(300, random.new(seed), :sketch), judge = Judge.new(brief, 500, 300)
  climber.advance(brief, edit judge, 300)
  best = climber.finish(edit judge).best else return
  var exact = solver.Solver.new(500)
  expect not best.moves.is_empty()
  expect approval.approve(brief, best.puzzle, best.moves, edit exact) succeeds
}
