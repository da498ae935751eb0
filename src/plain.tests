// A plain climb from a draft, for the fast code to be compared with. It copies the arrangement for
// every change, and gives every one to the solver. It has its own changes, odds and tidying, so
// that a slip in the fast code's can't change both.
import random { Rng }
import ./brief { Brief }
import ./climb { Climb, Solved, Tally }
import ./draft
import ./puzzle { Length, Point, Puzzle, Span }
import ./solver { Solver, Verdict }

pub fn climb(brief: Brief, tries: Int, limit: solver.PositionLimit, take rng: Rng) -> Climb {
  var exact = Solver.new(limit), tally = Tally {}
  for tried in 1..=tries {
    var current = draft.draw(brief, edit rng) else continue
    :par(first_par) = rate(current, edit exact, edit tally) else continue
    var best = current, best_par = first_par, current_par = first_par
    for step in 0..tries - tried {
      var changed = copy current
      if not vary(edit changed, edit rng) { continue }
      :par(par) = rate(changed, edit exact, edit tally) else continue
      heat = (0.04 - 0.02 * (F64(step) / F64(tries - tried))) * F64(best_par + 25)
      if par < current_par and not rng.chance((F64(par - current_par) / heat).exp()) { continue }
      (current, current_par) = (changed, par)
      if par > best_par { (best, best_par) = (current, par) }
    }

    return Climb { best: tidy(best, edit exact), tally }
  }

  Climb { best: none, tally }
}

fn rate(arrangement: Puzzle, edit exact: Solver, edit tally: Tally) -> Verdict {
  verdict = exact.solve(arrangement) catch :too_many_spans { :too_big }
  tally.tested += 1
  if verdict is :too_big { tally.too_big += 1 }
  verdict
}

fn tidy(take kept: Puzzle, edit exact: Solver) -> Solved {
  verdict = exact.solve(kept)
  positions = exact.positions()
  loop {
    before = copy kept
    for at in reverse 0..kept.pontoons.size {
      if kept.depends_on(kept.pontoons[at]) { continue }
      var fewer = copy kept
      _ = fewer.pontoons.remove(at)
      fewer_verdict = exact.solve(fewer) catch :too_many_spans { :too_big }
      if fewer_verdict == verdict and exact.positions() == positions { kept = fewer }
    }

    if kept == before { break }
  }

  _ = exact.solve(kept)
  moves = exact.solution() else panic("tidying keeps the par")
  Solved { puzzle: kept, moves, positions }
}

table Heading | down: Int | across: Int {
  north       | -1        | 0
  south       | 1         | 0
  west        | 0         | -1
  east        | 0         | 1
}

// Makes one small change, which keeps the arrangement legal but may leave it with no solution.
// Returns false if the change didn't work out, and then the arrangement has to be thrown away.
pub fn vary(edit arrangement: Puzzle, edit rng: Rng) -> Bool {
  match rng.below(20) {
    0..=2 => add_neighbor(edit arrangement, edit rng)
    3..=6 => sink_pontoon(edit arrangement, edit rng)
    7..=12 => sink_pontoon(edit arrangement, edit rng) and add_neighbor(edit arrangement, edit rng)
    13..=17 => shift_plank(edit arrangement, edit rng)
    else => shift_goal(edit arrangement, edit rng)
  }
}

// Adds a pontoon that's a plank's length from another, since elsewhere it could only be in the way.
fn add_neighbor(edit arrangement: Puzzle, edit rng: Rng) -> Bool {
  from = pick(arrangement.pontoons, edit rng)
  distance = pick(arrangement.planks, edit rng).length()
  point = site(arrangement, from, pick(Heading.all, edit rng), distance) else return false
  add_pontoon(edit arrangement, point)
}

fn sink_pontoon(edit arrangement: Puzzle, edit rng: Rng) -> Bool {
  sunk = arrangement.pontoons.remove(rng.below(arrangement.pontoons.size))
  not arrangement.depends_on(sunk)
}

// Lays a plank somewhere else. She can't begin without the one at the start, so the start goes
// along with that one.
fn shift_plank(edit arrangement: Puzzle, edit rng: Rng) -> Bool {
  plank = arrangement.planks.swap_remove(rng.below(arrangement.planks.size))
  if not plank.ends_at(arrangement.start) {
    from = pick(arrangement.pontoons, edit rng)
    return build(edit arrangement, from, pick(Heading.all, edit rng), plank.length()) is not none
  }

  arrangement.start = slide(edit arrangement, arrangement.start, edit rng) else return false
  build(edit arrangement, arrangement.start, :east, plank.length()) is not none
}

fn shift_goal(edit arrangement: Puzzle, edit rng: Rng) -> Bool {
  if arrangement.planks.any(plank => plank.ends_at(arrangement.goal)) { return false }
  arrangement.goal = slide(edit arrangement, arrangement.goal, edit rng) else return false
  true
}

// Moves a bank's pontoon to a random row, and returns where, or none if that's where it was.
fn slide(edit arrangement: Puzzle, from: Point, edit rng: Rng) -> Point? {
  to = Point { ..from, row: u8(rng.below(arrangement.lake.height)) }
  if to == from { return none }
  arrangement.pontoons.retain(point => point != from)
  _ = add_pontoon(edit arrangement, to)
  to
}

// Lays a plank from a pontoon, with a new pontoon under its far end if need be, and returns that
// end. If the rules forbid it, this changes nothing and returns none.
fn build(edit arrangement: Puzzle, from: Point, heading: Heading, length: Length) -> Point? {
  to = try site(arrangement, from, heading, length)
  plank = Span.between(from, to)
  if arrangement.planks.any(other => plank.collides_with(other)) { return none }
  if arrangement.pontoons.any(point => plank.passes_over(point)) { return none }
  _ = add_pontoon(edit arrangement, to)
  arrangement.planks.push(plank)
  to
}

// Returns the point that far away, if a pontoon may be there: in open water, or at the goal.
fn site(arrangement: Puzzle, from: Point, heading: Heading, distance: Length) -> Point? {
  row = try u8.of(Int(from.row) + distance * heading.down)
  column = try u8.of(Int(from.column) + distance * heading.across)
  point = Point { row, column }
  is_water = row < arrangement.lake.height and 0 < column < arrangement.lake.width - 1
  if not is_water and point != arrangement.goal { return none }
  if arrangement.planks.any(plank => plank.passes_over(point)) { return none }
  point
}

// Returns false if there was one already.
fn add_pontoon(edit arrangement: Puzzle, point: Point) -> Bool {
  at = arrangement.pontoons.partition_point(other => other < point)
  if arrangement.pontoons.get(at) == point { return false }
  arrangement.pontoons.insert(at, point)
  true
}

fn pick<T: Copy>(items: [T], edit rng: Rng) -> T { items[rng.below(items.size)] }
