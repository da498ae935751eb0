import ./brief { Stock }
import ./building
import ./helpers/expectations
import ./helpers/geometry
import ./helpers/reading { move, read_picture }
import ./helpers/samples
import ./model
import ./plain
import ./puzzle { Lake, Move, Puzzle }
import ./solver { Solver }
import ./survey

fn batch_for(seed: u64, tries: Count = 8000) -> Batch {
  brief = Brief { lake: Lake { width: 7, height: 5 }, stock: [1, 2, 3] }
  make(brief, Plan { count: 4, min_par: 1, tries, limit: 1000, seed })
}

test "the seed decides the puzzles" {
  expect batch_for(1).puzzles.size == 4
  expect batch_for(1) == batch_for(1) and batch_for(1) != batch_for(2)
}

test "taking turns gives what the plain climbs give one after another" {
  brief = samples.brief_of(7, 5, [1, 2, 3])

  // 50 is more than can wait at once.
  (count, climb_count) = each((4, 16), (16, 16), (17, 17), (50, 50))
  (share, spare) = each((600, 7), (600, 0), (0, 7))
  climbs = List.filled_by(climb_count, index => {
    extra = if index < 16 { index < spare } else { spare > 0 }
    plain.climb(brief, share + Int(extra), 50, random.stream(9, index))
  })

  batch = make(brief, Plan { count, min_par: 1, tries: 16 * share + spare, limit: 50, seed: 9 })
  expect batch.puzzles == choose(climbs.filter_map(climbed => climbed.best), count, 1)
  expect batch.tally.tested == climbs.sum(climbed => climbed.tally.tested)
  expect batch.tally.too_big == climbs.sum(climbed => climbed.tally.too_big)
}

type FewTries = Int where 1 <= it <= 3000
type SmallCount = Int where 1 <= it <= 40

// A run that finds nothing has a first par of 0.
fn first_par(batch: Batch) -> Int {
  batch.puzzles.first().map(solved => solved.moves.size) else 0
}

test "a larger count never gives a shorter first puzzle, or none in place of one" (
  count: SmallCount,
  more: SmallCount,
  tries: FewTries,
  seed: u64,
) {
  var rng = random.new(seed)
  stocks: List<Stock> = [[1, 2], [2, 3], [1, 2, 3]]  // Their pars depend on the effort.
  (width, height) = (u8(rng.between(6, 9)), u8(rng.between(4, 7)))
  brief = samples.brief_of(width, height, building.pick(stocks, edit rng))
  plan = Plan { count, min_par: rng.between(1, 12), tries, limit: 200, seed }
  (smaller, larger) = (make(brief, plan), make(brief, Plan { ..plan, count: count + more }))
  expect first_par(larger) >= first_par(smaller)
  expect larger.tally.tested >= smaller.tally.tested
}

test "no more arrangements are tested than were asked for" {
  tries = each(1, 15, 17, 100)
  expect batch_for(1, tries).tally.tested <= tries
}

// Choosing looks only at the moves and the lake, which has three rows.
fn solved_by(take moves: List<Move>) -> Solved {
  Solved { puzzle: read_picture(samples.leapfrog), moves, positions: 1 }
}

test "the longest come first, down to the lowest par that's wanted" {
  found = [1, 3, 0, 2].map(par => solved_by(List.filled(par, move("A1-B1", "B1-C1"))))
  expect choose(found, 9, 1).map(solved => solved.moves.size) == [3, 2, 1]
  expect choose(found, 9, 2).map(solved => solved.moves.size) == [3, 2]
  expect choose(found, 1, 1).map(solved => solved.moves.size) == [3]
}

test "a repeat is left out, in any rows and either way up" {
  original = solved_by([move("A1-B1", "B1-B2")])
  mirrored = solved_by([move("A3-B3", "B2-B3")])
  lower = solved_by([move("A2-B2", "B2-B3")])
  both = solved_by([move("A2-B2", "B1-B2")])
  different = solved_by([move("A2-B2", "B2-C2")])
  expect choose([original, mirrored, original, lower, both, different], 9, 1)
    == [original, different]
}

test "a solution is no repeat if only some of it is in other rows, or it's in other columns" {
  first = move("A1-B1", "B1-C1")
  original = solved_by([first, move("C1-D1", "D1-E1")])
  other = solved_by(
    each(
      [first, move("C2-D2", "D2-E2")],
      [first, move("C1-D1", "D2-E2")],
      [move("B1-C1", "C1-D1"), move("D1-E1", "E1-F1")],
    )
  )
  expect choose([original, other], 9, 1) == [original, other]
}

// The lakes are small, so that climbs often end on the same puzzle, or on one much like it.
test "no two chosen puzzles have the same solutions, and only a repeat is left out" (seed: u64) {
  var rng = random.new(seed)
  stocks: List<Stock> = [[1], [1, 1], [1, 2], [1, 1, 2]]
  (width, height) = (u8(rng.between(4, 5)), u8(rng.between(2, 4)))
  brief = samples.brief_of(width, height, building.pick(stocks, edit rng))
  climbs = List.filled_by(12, index => plain.climb(brief, 500, 1000, random.stream(seed, index)))
  found = climbs.filter_map(climbed => climbed.best).filter(solved => not solved.moves.is_empty())

  chosen = choose(found, climbs.size, 1)
  taken = expectations.expect_no_repeats(chosen.map(solved => solved.puzzle))
  for solved in chosen {
    expect model.shortest_solutions(solved.puzzle).has(solved.moves)
  }

  for solved in found {
    expect taken.any(solutions => solutions.has(geometry.lowered_moves(solved.moves, height)))
  }
}

test "of a puzzle's copies, in any rows and either way up, only the first is chosen" (seed: u64) {
  var rng = random.new(seed), exact = Solver.new(solver.highest_limit)
  stocks: List<Stock> = [[1], [1, 1], [1, 2], [2, 3], [1, 1, 2], [1, 2, 3]]
  (width, height) = (u8(rng.between(5, 7)), u8(rng.between(1, 5)))
  brief = samples.brief_of(width, height, building.pick(stocks, edit rng))
  best = plain.climb(brief, 500, 1000, random.stream(seed, 0)).best else return
  if best.moves.is_empty() { return }

  lake = Lake { width, height: building.pick([height + 1, height + 4, 255], edit rng) }
  var copies = List<Solved>()
  for rows in [0, 1, lake.height - height] {
    placed = geometry.lowered(Puzzle { ..best.puzzle, lake }, rows)
    for turned in [placed, geometry.upside_down(placed)] {
      _ = exact.solve(turned)
      moves = exact.solution() else panic("a copy has a solution too")
      copies.push(Solved { puzzle: turned, moves, positions: 1 })
    }
  }

  rng.shuffle(edit copies)
  expect choose(copies, copies.size, 1) == [copies[0]]
}

// Every stock of two or three planks from 3 to 7.
fn long_stocks() -> List<Stock> {
  var stocks = List<Stock>()
  for a in 3..=7 {
    for b in a..=7 {
      stocks.push([a, b])
      for c in b..=7 { stocks.push([a, b, c]) }
    }
  }

  stocks
}

test "a run finds nothing only if trying every short route finds nothing too" {
  set_time_limit(120s)
  (width, height) = each<(u8, u8)>((7, 5), (8, 6), (9, 7), (10, 8), (12, 8), (14, 10))
  plan = Plan { count: 1, min_par: 1, tries: 10_000, limit: 20_000, seed: 1 }
  briefs = long_stocks().map(stock => samples.brief_of(width, height, stock))
  fruitless = briefs.filter(brief => {
    brief.obstacle() is none and make(brief, plan).puzzles.is_empty()
  })

  expect fruitless.filter(brief => survey.find_puzzle(brief) is not none) == []
}

test "a run is just its drafts' climbs if it finds a puzzle, meets a limit or has few tries" {
  (brief, tries, limit) = each(
    (samples.brief_of(7, 5, [2, 3, 3, 5]), 200_000, 1000),  // Most of its climbs get no draft.
    (samples.brief_of(7, 5, [1, 2, 3]), 10_000, 1),
    (samples.brief_of(12, 8, [4, 5]), 9984, 1000),
  )
  climbs =
    List.filled_by(16, index => plain.climb(brief, tries / 16, limit, random.stream(1, index)))
  min_par = each(1, 99)
  batch = make(brief, Plan { count: 3, min_par, tries, limit, seed: 1 })
  expect batch.puzzles == choose(climbs.filter_map(climbed => climbed.best), 3, min_par)
  expect batch.tally.tested == climbs.sum(climbed => climbed.tally.tested)
}

test "a plank may be left out of her reach, if there's no other puzzle" {
  plan = Plan { count: 1, min_par: 1, tries: 10_000, limit: 1000, seed: 1 }
  expect first_par(make(samples.brief_of(5, 2, [2, 2]), plan)) == 1
}

// Drafts fit the last two so seldom that it may be only a later climb that gets one.
test "a larger count never gives a shorter first puzzle of long planks either" {
  set_time_limit(120s)
  brief = each(
    samples.brief_of(12, 8, [4, 4, 5]),
    samples.brief_of(7, 5, [1, 5, 5]),
    samples.brief_of(7, 5, [2, 3, 3, 5]),
  )
  plan = Plan { count: 1, min_par: 1, tries: 10_000, limit: 1000, seed: u64(each(0..4)) }
  pars = [1, 16, 17, 64].map(count => first_par(make(brief, Plan { ..plan, count: Count(count) })))
  expect pars.is_sorted() and pars[0] > 0
}
