// Makes random arrangements for the lakes and stocks that drafts can't fit. A draft is sure to be
// solvable, so its route never crosses itself or branches, and every plank hangs on it. Long planks
// often need more freedom. A sketch has it, and leaves the solver to say if she can get across.
import random { Rng }
import ./brief { Brief }
import ./building { Heading, add_pontoon, build, persist, pick, pick_heading, set_out, site }
import ./chart
import ./puzzle { Length, Point, Puzzle, Span }

// The gaps are the spans of the route that begin with no plank. They may cross anything, since
// that may have been moved by the time she needs them, but no pontoon may be under one.
type Sketch { puzzle: Puzzle, gaps: List<Span> = [], unused: List<Length> }

// Returns a legal arrangement, or none if its random choices lead to a dead end.
pub fn draw(brief: Brief, edit rng: Rng) -> Puzzle? {
  var sketch = Sketch { puzzle: set_out(brief.lake, edit rng), unused: copy brief.stock }
  (directness, branching) = (rng.float(), rng.float().powi(3))
  var tip = sketch.puzzle.start
  while tip != sketch.puzzle.goal {
    if sketch.puzzle.planks.size + sketch.gaps.size == chart.max_spans { return none }
    tip = try persist(() => {
      from = if rng.chance(branching) { pick(sketch.puzzle.pontoons, edit rng) } else { tip }
      heading = pick_heading(directness, edit rng)
      sketch.extend_route(from, heading, pick(brief.stock, edit rng))
    })
  }

  while sketch.unused.last() is some(length) {
    _ = try (persist(() => sketch.attach(length, edit rng))
      else persist(() => sketch.set_adrift(length, edit rng)))
  }

  sketch.puzzle
}

// She can't fill a gap until she has found a plank of its length, so the first such span has one.
fn Sketch.extend_route(edit self, from: Point, heading: Heading, length: Length) -> Point? {
  @puzzle.goal.row = from.row  // The goal is wherever the route meets the bank.
  is_found = @puzzle.planks.any(plank => plank.length() == length)
  if is_found { @add_gap(from, heading, length) } else { @add_plank(from, heading, length) }
}

fn Sketch.attach(edit self, length: Length, edit rng: Rng) -> Point? {
  @add_plank(pick(@puzzle.pontoons, edit rng), pick(Heading.all, edit rng), length)
}

// Lays a plank wherever there's room, though she may never reach it.
fn Sketch.set_adrift(edit self, length: Length, edit rng: Rng) -> Point? {
  lake = @puzzle.lake
  from = Point { row: u8(rng.below(lake.height)), column: u8(rng.between(1, lake.width - 2)) }
  if @is_spanned(from) { return none }
  to = try @add_plank(from, pick(Heading.all, edit rng), length)
  add_pontoon(edit @puzzle, from)
  to
}

// Each of these returns the far end, or changes nothing and returns none.
fn Sketch.add_plank(edit self, from: Point, heading: Heading, length: Length) -> Point? {
  if @is_spanned(try site(@puzzle, from, heading, length)) { return none }
  to = try build(edit @puzzle, from, heading, length)
  _ = @unused.remove(@unused.find(length) else panic("a plank comes from the stock"))
  to
}

fn Sketch.add_gap(edit self, from: Point, heading: Heading, length: Length) -> Point? {
  to = try site(@puzzle, from, heading, length)
  gap = Span.between(from, to)
  if @is_spanned(to) or @gaps.has(gap) or @puzzle.planks.has(gap) { return none }
  if @puzzle.pontoons.any(point => gap.passes_over(point)) { return none }
  add_pontoon(edit @puzzle, to)
  @gaps.push(gap)
  to
}

fn Sketch.is_spanned(self, point: Point) -> Bool {
  @gaps.any(gap => gap.passes_over(point)) or @puzzle.planks.any(plank => plank.passes_over(point))
}
