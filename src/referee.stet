// Plays the game by its rules, with coordinates and no bit tricks. The search proposes solutions,
// and this module decides whether they stand.
import ./puzzle { Move, Point, Puzzle, Span }
import ./rules { can_reach, can_walk, is_legal, is_solution, is_supported, left_lying }
import ./walks

pub type Foul = no_such_plank | wrong_length | off_pontoons | collision | out_of_reach | not_across

type Game { pontoons: List<Point>, planks: List<Span>, walker: Point }
  // Every plank rests on two pontoons, and passes over none.
  claim every plank in @planks { @pontoons.has(plank.from) and @pontoons.has(plank.to) }
  claim every plank in @planks {
    every point in @pontoons { not plank.passes_over(point) }
  }
  // No two planks cross or overlap.
  claim every i, plank in @planks {
    every j, other in @planks { i == j or not plank.collides_with(other) }
  }

// Fails unless the puzzle is laid out legally, and the moves are legal and get the walker across.
pub fn check_solution(puzzle: Puzzle, moves: [Move]) {
  claim succeeds == is_solution(puzzle, moves)

  var game = Game { pontoons: puzzle.pontoons, planks: [], walker: puzzle.start }
  for at, plank in puzzle.planks {
    invariant game.planks == puzzle.planks[..at]

    game.lay(plank)
  }

  for turn, move in moves {
    invariant game.planks == rules.planks_after(puzzle, moves, turn)
    invariant game.walker == rules.walker_after(puzzle, moves, turn)
    invariant every earlier in 0..turn { rules.is_legal_turn(puzzle, moves, earlier) }

    game.play(move)
  }

  if not walk(game.planks, game.walker).has(puzzle.goal) { fail Foul.not_across }
}

// After a foul the game is over, and the lifted plank may be missing.
fn Game.play(edit self, move: Move) {
  claim @pontoons == old @pontoons
  claim succeeds == is_legal(@pontoons, old @planks, old @walker, move)
  claim if succeeds {
    @planks == left_lying(old @planks, move.lift) + [move.lay] and @walker == move.lay.from
  }

  // The stock of each length never changes.
  claim if succeeds {
    every length: Int { stock(@planks, length) == stock(old @planks, length) }
  }

  // She lifts only a plank that's there, and that she can walk to.
  claim if succeeds {
    (old @planks).has(move.lift) and can_reach(old @planks, old @walker, move.lift)
  }

  lifted = @planks.find(move.lift) else fail Foul.no_such_plank
  if move.lay.length() != move.lift.length() { fail Foul.wrong_length }
  if not reaches(@planks, @walker, move.lift) { fail Foul.out_of_reach }
  proof lifts_just_one(@planks, lifted)
  _ = @planks.remove(lifted)

  // She chooses which end to lift it from, and then carries it over the other planks.
  if not (reaches(@planks, move.lift.from, move.lay) or reaches(@planks, move.lift.to, move.lay)) {
    fail Foul.out_of_reach
  }

  @lay(move.lay)
  @walker = move.lay.from
}

fn Game.lay(edit self, plank: Span) {
  claim @pontoons == old @pontoons and @walker == old @walker
  claim succeeds
    == (is_supported(@pontoons, plank)
      and every other in old @planks { not plank.collides_with(other) })
  claim if succeeds { @planks == old @planks + [plank] }

  rests = @pontoons.has(plank.from) and @pontoons.has(plank.to)
  if not rests or @pontoons.any(point => plank.passes_over(point)) { fail Foul.off_pontoons }
  if @planks.any(other => plank.collides_with(other)) { fail Foul.collision }
  @planks.push(plank)
}

fn reaches(planks: [Span], walker: Point, span: Span) -> Bool {
  claim result == can_reach(planks, walker, span)

  reached = walk(planks, walker)
  reached.has(span.from) or reached.has(span.to)
}

// Lists the points that she can walk to.
fn walk(planks: [Span], start: Point) -> List<Point> {
  claim every point: Point { result.has(point) == can_walk(planks, start, point) }

  var reached: List<Point> = [start], next = 0
  proof walks.stands_still(planks, start)
  while next < reached.size {
    invariant every i in 0..next { has_neighbors(reached, planks, reached[i]) }

    here = reached[next]
    for at, plank in planks {
      invariant every point in reached { can_walk(planks, start, point) }
      invariant has_neighbors(reached, planks[..at], here)

      if not plank.ends_at(here) { continue }
      there = if plank.from == here { plank.to } else { plank.from }
      proof walks.walks_on(planks, start, here, there)
      if not reached.has(there) { reached.push(there) }
    }

    next += 1
  }

  prove every point: Point {
    if can_walk(planks, start, point) { reached.has(point) }
  } by {
    walks.stays_on_side(planks, start, point, other => reached.has(other))
  }

  reached
}

spec fn has_neighbors(points: [Point], planks: [Span], point: Point) -> Bool {
  every plank in planks {
    if plank.ends_at(point) { points.has(plank.from) and points.has(plank.to) }
  }
}

spec fn stock(planks: [Span], length: Int) -> Int {
  planks.count(plank => plank.length() == length)
}

proof fn lifts_just_one(planks: [Span], at: Int) {
  require 0 <= at < planks.size, every i in 0..planks.size { i == at or planks[i] != planks[at] }
  claim planks.without(at) == left_lying(planks, planks[at])
}
