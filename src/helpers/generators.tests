// Makes random arrangements to test with.
import random
import /src/brief { Brief }
import /src/draft
import /src/plain
import /src/puzzle { Lake, Point, Puzzle, Span }
import ./geometry { gaps }

// Scatters pontoons and up to four planks over a small lake. The result may have no solution.
pub fn scattered(seed: Int) -> Puzzle {
  var rng = random.new(seed)
  lake = Lake { width: u8(rng.between(3, 7)), height: u8(rng.between(1, 5)) }
  start = Point { row: u8(rng.below(lake.height)), column: 0 }
  goal = Point { row: u8(rng.below(lake.height)), column: lake.width - 1 }
  var pontoons: List<Point> = [start, goal]
  for row in 0..lake.height {
    for column in 1..lake.width - 1 {
      if rng.chance(0.6) { pontoons.push(Point { row: u8(row), column: u8(column) }) }
    }
  }

  // The start's gap goes first, since she can do nothing without a plank there.
  var candidates = gaps(pontoons), planks = List<Span>()
  rng.shuffle(edit candidates)
  candidates.sort_by(gap => not gap.ends_at(start))
  for gap in candidates.first_items(rng.between(1, 4)) {
    if not planks.any(plank => plank.collides_with(gap)) { planks.push(gap) }
  }

  Puzzle { lake, start, goal, pontoons: pontoons.sorted(), planks }
}

// Returns a draft, and then changes to it, solvable or not. Those that add a pontoon are built on,
// so the searches grow.
pub fn wandering(brief: Brief, seed: Int) -> List<Puzzle> {
  var rng = random.new(seed), found = List<Puzzle>()
  while found.is_empty() { found.push(draft.draw(brief, edit rng) else continue) }
  var current = copy found[0]
  for _ in 0..500 {
    var changed = copy current
    if not plain.vary(edit changed, edit rng) { continue }
    if current.pontoons.size < changed.pontoons.size <= 32 { current = copy changed }
    found.push(changed)
  }

  found
}

// On the most awkward of those lakes, about one attempt in 700 works out.
pub fn drafts_for(brief: Brief) -> List<Puzzle> {
  var rng = random.new(1), drafts = List<Puzzle>()
  for _ in 0..100_000 {
    drafts.push(draft.draw(brief, edit rng) else continue)
    if drafts.size == 50 { break }
  }

  expect drafts.size == 50
  drafts
}
