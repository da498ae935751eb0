// Makes random arrangements of pontoons and planks.
import random { Rng }
import ./brief { Brief }
import ./chart
import ./puzzle { Lake, Length, Point, Puzzle, Span }

pub table Heading | down: Int | across: Int {
  north           | -1        | 0
  south           | 1         | 0
  west            | 0         | -1
  east            | 0         | 1
}

// How many random places a draft tries for one plank before it gives up.
const patience = 24

// Drafts an easy puzzle to start from, or returns none if its random choices lead to a dead end.
pub fn draft(brief: Brief, edit rng: Rng) -> Puzzle? {
  var unused: List<Length> = copy brief.stock
  rng.shuffle(edit unused)

  var route = try build_route(brief.lake, edit unused, edit rng)
  for length in unused {
    _ = try persist(() => {
      from = pick(route.bridged.pontoons, edit rng)
      build(edit route.bridged, from, pick(Heading.all, edit rng), length)
    })
  }

  route.bridged.planks.retain(plank => not route.gaps.has(plank))
  route.bridged
}

// While a route is being built, even its gaps have planks, to keep everything else off them.
data Route { bridged: Puzzle, gaps: List<Span> }

// Scattered pontoons are seldom crossable, so this builds a way across. The walker has a train of
// planks behind her, and each step either finds an unused plank lying ready, or is a gap that fits
// the train's hindmost.
fn build_route(lake: Lake, edit unused: List<Length>, edit rng: Rng) -> Route? {
  start = Point { row: u8(rng.below(lake.height)), column: 0 }
  goal = Point { ..start, column: lake.width - 1 }
  var bridged = Puzzle { lake, start, goal, pontoons: [start], planks: [] }
  var tip = start, train = Deque<Length>(), gaps = List<Span>()

  // Each draft has its own habits, since some lakes can be crossed only by a winding route, some
  // only by a direct one, and some only by leaving planks behind.
  (directness, eagerness, waste) = (rng.float(), rng.float(), rng.float().powi(3))
  while tip != bridged.goal {
    if bridged.planks.size == chart.max_spans { return none }
    if train.size > 1 and rng.chance(waste) { _ = train.pop_front() }
    ready = if train.is_empty() or rng.chance(eagerness) { unused.pop() } else { none }
    length = ready else train.pop_front() else panic("a stock isn't empty")
    train.push_back(length)

    bridged.goal.row = tip.row  // The goal is wherever the route meets the bank.
    next = try persist(() => {
      heading = if rng.chance(directness) { Heading.east } else { pick(Heading.all, edit rng) }
      build(edit bridged, tip, heading, length)
    })

    if ready is none { gaps.push(Span.between(tip, next)) }
    tip = next
  }

  Route { bridged, gaps }
}

pub fn persist(attempt: fn() -> Point?) -> Point? {
  for _ in 0..patience {
    if attempt() is some(point) { return point }
  }

  none
}

// Lays a plank from a pontoon, with a new pontoon under its far end if need be, and returns that
// end. If the rules forbid it, this changes nothing and returns none.
pub fn build(edit arrangement: Puzzle, from: Point, heading: Heading, length: Length) -> Point? {
  to = try site(arrangement, from, heading, length)
  plank = Span.between(from, to)
  if arrangement.planks.any(other => plank.collides_with(other)) { return none }
  if arrangement.pontoons.any(point => plank.passes_over(point)) { return none }
  add_pontoon(edit arrangement, to)
  arrangement.planks.push(plank)
  to
}

// Returns the point that far away, if a pontoon may be there: in open water, or at the goal.
pub fn site(arrangement: Puzzle, from: Point, heading: Heading, distance: Length) -> Point? {
  row = try u8.of(Int(from.row) + distance * heading.down)
  column = try u8.of(Int(from.column) + distance * heading.across)
  point = Point { row, column }
  is_water = row < arrangement.lake.height and 0 < column < arrangement.lake.width - 1
  if not is_water and point != arrangement.goal { return none }
  if arrangement.planks.any(plank => plank.passes_over(point)) { return none }
  point
}

// There may be one there already.
pub fn add_pontoon(edit arrangement: Puzzle, point: Point) {
  at = arrangement.pontoons.partition_point(other => other < point)
  if arrangement.pontoons.get(at) != point { arrangement.pontoons.insert(at, point) }
}

pub inline fn pick<T: Copy>(items: [T], edit rng: Rng) -> T { items[rng.below(items.size)] }
