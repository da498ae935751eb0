// The steps that random arrangements are built by. Drafts and sketches share them, and changes pick
// their headings here too. Every seed's puzzles depend on the order and the use of their choices.
import random { Rng }
import ./puzzle { Lake, Length, Point, Puzzle, Span }

pub table Heading | down: Int | across: Int {
  north           | -1        | 0
  south           | 1         | 0
  west            | 0         | -1
  east            | 0         | 1
}

// How many random places are tried for one plank before giving up.
const patience = 24

// Begins with just the start, in a random row. The goal has no pontoon until a route gets there,
// and whoever builds the route moves it to the row that they're in.
pub inline fn set_out(lake: Lake, edit rng: Rng) -> Puzzle {
  start = Point { row: u8(rng.below(lake.height)), column: 0 }
  goal = Point { ..start, column: lake.width - 1 }
  Puzzle { lake, start, goal, pontoons: [start], planks: [] }
}

// `directness` is the chance of heading straight for the far bank. Otherwise any heading may do.
pub inline fn pick_heading(directness: F64, edit rng: Rng) -> Heading {
  if rng.chance(directness) { Heading.east } else { pick(Heading.all, edit rng) }
}

pub fn persist(attempt: fn() -> Point?) -> Point? {
  for _ in 0..patience {
    if attempt() is some(point) { return point }
  }

  none
}

// Lays a plank from a pontoon, with a new pontoon under its far end if need be, and returns that
// end. If the rules forbid it, this changes nothing and returns none.
pub fn build(edit arrangement: Puzzle, from: Point, heading: Heading, length: Length) -> Point? {
  to = try site(arrangement, from, heading, length)
  plank = Span.between(from, to)
  if arrangement.planks.any(other => plank.collides_with(other)) { return none }
  if arrangement.pontoons.any(point => plank.passes_over(point)) { return none }
  add_pontoon(edit arrangement, to)
  arrangement.planks.push(plank)
  to
}

// Returns the point that far away, if a pontoon may be there: in open water, or at the goal.
pub fn site(arrangement: Puzzle, from: Point, heading: Heading, distance: Length) -> Point? {
  row = try u8.of(Int(from.row) + distance * heading.down)
  column = try u8.of(Int(from.column) + distance * heading.across)
  point = Point { row, column }
  is_water = row < arrangement.lake.height and 0 < column < arrangement.lake.width - 1
  if not is_water and point != arrangement.goal { return none }
  if arrangement.planks.any(plank => plank.passes_over(point)) { return none }
  point
}

// There may be one there already.
pub fn add_pontoon(edit arrangement: Puzzle, point: Point) {
  at = arrangement.pontoons.partition_point(other => other < point)
  if arrangement.pontoons.get(at) != point { arrangement.pontoons.insert(at, point) }
}

pub inline fn pick<T: Copy>(items: [T], edit rng: Rng) -> T { items[rng.below(items.size)] }
