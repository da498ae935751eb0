// Drafts an easy puzzle for a climb to start from. It's sure to be solvable.
import random { Rng }
import ./brief { Brief }
import ./building { Heading, build, persist, pick, pick_heading, set_out }
import ./chart
import ./puzzle { Lake, Length, Puzzle, Span }

// Returns none if its random choices lead to a dead end.
pub fn draw(brief: Brief, edit rng: Rng) -> Puzzle? {
  var unused: List<Length> = copy brief.stock
  rng.shuffle(edit unused)

  var route = try build_route(brief.lake, edit unused, edit rng)
  for length in unused {
    _ = try persist(() => {
      from = pick(route.bridged.pontoons, edit rng)
      build(edit route.bridged, from, pick(Heading.all, edit rng), length)
    })
  }

  route.bridged.planks.retain(plank => not route.gaps.has(plank))
  route.bridged
}

// While a route is being built, even its gaps have planks, to keep everything else off them.
data Route { bridged: Puzzle, gaps: List<Span> }

// Scattered pontoons are seldom crossable, so this builds a way across. The walker has a train of
// planks behind her, and each step either finds an unused plank lying ready, or is a gap that fits
// the train's hindmost.
fn build_route(lake: Lake, edit unused: List<Length>, edit rng: Rng) -> Route? {
  var bridged = set_out(lake, edit rng)
  var tip = bridged.start, train = Deque<Length>(), gaps = List<Span>()

  // Each draft has its own habits, since some lakes can be crossed only by a winding route, some
  // only by a direct one, and some only by leaving planks behind.
  (directness, eagerness, waste) = (rng.float(), rng.float(), rng.float().powi(3))
  while tip != bridged.goal {
    if bridged.planks.size == chart.max_spans { return none }
    if train.size > 1 and rng.chance(waste) { _ = train.pop_front() }
    ready = if train.is_empty() or rng.chance(eagerness) { unused.pop() } else { none }
    length = ready else train.pop_front() else panic("a stock isn't empty")
    train.push_back(length)

    bridged.goal.row = tip.row  // The goal is wherever the route meets the bank.
    next = try persist(() => build(edit bridged, tip, pick_heading(directness, edit rng), length))
    if ready is none { gaps.push(Span.between(tip, next)) }
    tip = next
  }

  Route { bridged, gaps }
}
