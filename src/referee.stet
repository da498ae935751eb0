// Plays the game by its rules, with coordinates and no bit tricks. The search proposes solutions,
// and this module decides whether they stand.
import ./puzzle { Move, Point, Puzzle, Span }

pub type Foul = no_such_plank | wrong_length | off_pontoons | collision | out_of_reach | not_across

type Game { pontoons: List<Point>, planks: List<Span>, walker: Point }
  // Every plank rests on two pontoons, and passes over none.
  claim every plank in @planks { @pontoons.has(plank.from) and @pontoons.has(plank.to) }
  claim every plank in @planks {
    every point in @pontoons { not plank.passes_over(point) }
  }
  // No two planks cross or overlap.
  claim every i, plank in @planks {
    every j, other in @planks { i == j or not plank.collides_with(other) }
  }

// Fails unless the puzzle is laid out legally, and the moves are legal and get the walker across.
pub fn check_solution(puzzle: Puzzle, moves: [Move]) {
  var game = Game { pontoons: puzzle.pontoons, planks: [], walker: puzzle.start }
  for plank in puzzle.planks { game.lay(plank) }
  for move in moves { game.play(move) }
  if not walk(game.planks, game.walker).has(puzzle.goal) { fail Foul.not_across }
}

// After a foul the game is over, and the lifted plank may be missing.
fn Game.play(edit self, move: Move) {
  claim @pontoons == old @pontoons

  // The stock of each length never changes.
  claim if succeeds {
    every length: Int { stock(@planks, length) == stock(old @planks, length) }
  }

  // She lifts only a plank that's there, and that she can walk to.
  claim if succeeds {
    (old @planks).has(move.lift)
      and any point in walk(old @planks, old @walker) { move.lift.ends_at(point) }
  }

  lifted = @planks.find(move.lift) else fail Foul.no_such_plank
  if move.lay.length() != move.lift.length() { fail Foul.wrong_length }
  if not walk(@planks, @walker).has(move.lift.from) { fail Foul.out_of_reach }
  _ = @planks.remove(lifted)

  // She chooses which end to lift it from, and then carries it over the other planks.
  carried_to = walk(@planks, move.lift.from) + walk(@planks, move.lift.to)
  @walker = carried_to.first_where(point => move.lay.ends_at(point)) else fail Foul.out_of_reach
  @lay(move.lay)
}

fn Game.lay(edit self, plank: Span) {
  claim @pontoons == old @pontoons
  claim if succeeds { @planks == old @planks + [plank] }

  rests = @pontoons.has(plank.from) and @pontoons.has(plank.to)
  if not rests or @pontoons.any(point => plank.passes_over(point)) { fail Foul.off_pontoons }
  if @planks.any(other => plank.collides_with(other)) { fail Foul.collision }
  @planks.push(plank)
}

// Lists the points that she can walk to.
fn walk(planks: [Span], start: Point) -> List<Point> {
  claim is_trail(result, planks, start)

  var reached: List<Point> = [start], next = 0
  while next < reached.size {
    invariant is_trail(reached, planks, start)

    here = reached[next]
    for plank in planks {
      if not plank.ends_at(here) { continue }
      there = if plank.from == here { plank.to } else { plank.from }
      if not reached.has(there) { reached.push(there) }
    }

    next += 1
  }

  reached
}

// She never swims: the points begin at the start, and a plank joins each other one to an earlier
// one.
spec fn is_trail(points: [Point], planks: [Span], start: Point) -> Bool {
  points.size > 0 and points[0] == start and every i in 1..points.size {
    any j in 0..i { is_joined(planks, points[j], points[i]) }
  }
}

spec fn is_joined(planks: [Span], a: Point, b: Point) -> Bool {
  any plank in planks { plank.ends_at(a) and plank.ends_at(b) }
}

spec fn stock(planks: [Span], length: Int) -> Int {
  planks.count(plank => plank.length() == length)
}
