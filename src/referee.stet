// Plays the game by its rules, with coordinates and no bit tricks. The search proposes solutions,
// and this module decides whether they stand.
import ./puzzle { Move, Point, Puzzle, Span }
import ./rules {
  are_legal, can_reach, can_walk, is_joined, is_laid_out, is_left_after, is_legal, is_solution,
  left_lying, planks_after, walker_after,
}
import ./walks

pub table Foul  | reason: Str {
  no_such_plank | "no plank there"
  out_of_reach  | "out of reach"
  wrong_length  | "wrong length"
  off_pontoons  | "no pontoon at an end"
  over_pontoon  | "passes over a pontoon"
  collision     | "another plank is in the way"
  not_carried   | "can't be carried there"
  not_across    | "not across"
}

// What a reader is told of a move that's illegal: the first of these that applies.
pub spec fn first_foul(pontoons: [Point], planks: [Span], walker: Point, move: Move) -> Foul? {
  claim (result is none) == is_legal(pontoons, planks, walker, move)

  others = left_lying(planks, move.lift)
  if not planks.has(move.lift) { return :no_such_plank }
  if not can_reach(planks, walker, move.lift) { return :out_of_reach }
  if move.lay.length() != move.lift.length() { return :wrong_length }
  if not pontoons.has(move.lay.from) or not pontoons.has(move.lay.to) { return :off_pontoons }
  if any point in pontoons { move.lay.passes_over(point) } { return :over_pontoon }
  if any other in others { move.lay.collides_with(other) } { return :collision }
  if can_reach(others, move.lift.from, move.lay) { return none }
  if can_reach(others, move.lift.to, move.lay) { none } else { :not_carried }
}

type Game { pontoons: List<Point>, planks: List<Span>, walker: Point }
  // Every plank rests on two pontoons, and passes over none.
  claim every plank in @planks { @pontoons.has(plank.from) and @pontoons.has(plank.to) }
  claim every plank in @planks {
    every point in @pontoons { not plank.passes_over(point) }
  }
  // No two planks cross or overlap.
  claim every i, plank in @planks {
    every j, other in @planks { i == j or not plank.collides_with(other) }
  }

// Fails unless the puzzle is laid out legally, and the moves are legal and get the walker across.
pub fn check_solution(puzzle: Puzzle, moves: [Move]) {
  claim succeeds == is_solution(puzzle, moves)

  for at, plank in puzzle.planks {
    if misfit(puzzle.pontoons, puzzle.planks[..at], plank) is some(foul) { fail foul }
  }

  match replay(puzzle, moves) {
    :illegal(_, foul) => fail foul
    :legal(rest) => if not is_across(rest) { fail Foul.not_across }
  }
}

// Legal moves leave the rest of the puzzle, from where she and the planks then are. Turns count
// from 0.
pub type Replay = legal(rest: Puzzle) | illegal(turn: Int, Foul)

// Plays the moves from the start, and stops at the first that's illegal.
pub fn replay(puzzle: Puzzle, moves: [Move]) -> Replay {
  proved require is_laid_out(puzzle.pontoons, puzzle.planks)
  claim if result is :legal(rest) { is_laid_out(rest.pontoons, rest.planks) }
  claim match result {
    :legal(rest) => are_legal(puzzle, moves, moves.size) and is_left_after(puzzle, moves, rest)
    :illegal(turn, foul) => is_first_foul(puzzle, moves, turn, foul)
  }

  var game = Game { pontoons: puzzle.pontoons, planks: puzzle.planks, walker: puzzle.start }
  for turn, move in moves {
    invariant game.planks == planks_after(puzzle, moves, turn)
    invariant game.walker == walker_after(puzzle, moves, turn)

    game.play(move) catch foul { return :illegal(turn, foul) }
  }

  :legal(Puzzle { ..puzzle, start: game.walker, planks: game.planks })
}

pub spec fn is_first_foul(puzzle: Puzzle, moves: [Move], turn: Int, foul: Foul) -> Bool {
  (planks, walker) = (planks_after(puzzle, moves, turn), walker_after(puzzle, moves, turn))
  0 <= turn < moves.size
    and are_legal(puzzle, moves, turn)
    and first_foul(puzzle.pontoons, planks, walker, moves[turn]) == foul
}

pub fn is_across(puzzle: Puzzle) -> Bool {
  claim result == can_walk(puzzle.planks, puzzle.start, puzzle.goal)

  walk(puzzle.planks, puzzle.start).has(puzzle.goal)
}

fn Game.play(edit self, move: Move) {
  claim @pontoons == old @pontoons
  claim succeeds == is_legal(@pontoons, old @planks, old @walker, move)
  claim if fails foul {
    first_foul(@pontoons, old @planks, old @walker, move) == foul
  }

  claim if succeeds {
    @planks == left_lying(old @planks, move.lift) + [move.lay] and @walker == move.lay.from
  }

  // The stock of each length never changes.
  claim if succeeds {
    every length: Int { stock(@planks, length) == stock(old @planks, length) }
  }

  // She lifts only a plank that's there, and that she can walk to.
  claim if succeeds {
    (old @planks).has(move.lift) and can_reach(old @planks, old @walker, move.lift)
  }

  if @foul_in(move) is some(foul) { fail foul }
  lifted = @planks.find(move.lift) else panic("a legal move lifts a plank that's there")
  proof lifts_just_one(@planks, lifted)
  _ = @planks.remove(lifted)
  @planks.push(move.lay)
  @walker = move.lay.from
}

fn Game.foul_in(self, move: Move) -> Foul? {
  claim result == first_foul(@pontoons, @planks, @walker, move)

  if not @planks.has(move.lift) { return :no_such_plank }
  if not reaches(@planks, @walker, move.lift) { return :out_of_reach }
  if move.lay.length() != move.lift.length() { return :wrong_length }
  others = @planks.filter(plank => plank != move.lift)
  if misfit(@pontoons, others, move.lay) is some(foul) { return foul }

  // She chooses which end to lift it from, and then carries it over the other planks.
  is_carried = reaches(others, move.lift.from, move.lay) or reaches(others, move.lift.to, move.lay)
  if is_carried { none } else { :not_carried }
}

// Says why a plank can't lie there among the others, if it can't.
fn misfit(pontoons: [Point], others: [Span], plank: Span) -> Foul? {
  if not (pontoons.has(plank.from) and pontoons.has(plank.to)) { return :off_pontoons }
  if pontoons.any(point => plank.passes_over(point)) { return :over_pontoon }
  if others.any(other => plank.collides_with(other)) { :collision } else { none }
}

fn reaches(planks: [Span], walker: Point, span: Span) -> Bool {
  claim result == can_reach(planks, walker, span)

  // She's often there already, which saves the walk.
  proof walks.stands_still(planks, walker)
  if span.ends_at(walker) { return true }
  reached = walk(planks, walker)
  reached.has(span.from) or reached.has(span.to)
}

// Returns the points that she can walk to. A picture that's read may have over 100,000 planks, so
// this doesn't go through them all at each step.
fn walk(planks: [Span], start: Point) -> Set<Point> {
  claim every point: Point { result.has(point) == can_walk(planks, start, point) }

  neighbors = find_neighbors(planks)
  var reached = Set.of([start]), queue: List<Point> = [start], next = 0
  proof walks.stands_still(planks, start)
  while next < queue.size {
    invariant every point: Point { reached.has(point) == queue.has(point) }
    invariant every i in 0..next { has_neighbors(queue, planks, queue[i]) }

    here = queue[next]
    next += 1
    nearby = neighbors.get(here) else continue
    for at, there in nearby {
      invariant every point: Point { reached.has(point) == queue.has(point) }
      invariant every point in queue { can_walk(planks, start, point) }
      invariant every point in nearby[..at] { queue.has(point) }

      proof walks.walks_on(planks, start, here, there)
      if reached.has(there) { continue }
      reached.add(there)
      queue.push(there)
    }
  }

  prove every point: Point {
    if can_walk(planks, start, point) { queue.has(point) }
  } by {
    walks.stays_on_side(planks, start, point, other => queue.has(other))
  }

  reached
}

// For each end of a plank, lists the far ends of the planks that rest there.
fn find_neighbors(planks: [Span]) -> Map<Point, List<Point>> {
  claim lists_neighbors(result, planks)

  var neighbors = Map<Point, List<Point>>()
  for at, plank in planks {
    invariant lists_neighbors(neighbors, planks[..at])

    neighbors.get_or_insert(plank.from, []).push(plank.to)
    neighbors.get_or_insert(plank.to, []).push(plank.from)
  }

  neighbors
}

spec fn lists_neighbors(neighbors: Map<Point, List<Point>>, planks: [Span]) -> Bool {
  every here: Point {
    every there: Point {
      (neighbors.get(here) is some(nearby) and nearby.has(there))
        == (here != there and is_joined(planks, here, there))
    }
  }
}

spec fn has_neighbors(points: [Point], planks: [Span], point: Point) -> Bool {
  every plank in planks {
    if plank.ends_at(point) { points.has(plank.from) and points.has(plank.to) }
  }
}

spec fn stock(planks: [Span], length: Int) -> Int {
  planks.count(plank => plank.length() == length)
}

proof fn lifts_just_one(planks: [Span], at: Int) {
  require 0 <= at < planks.size, every i in 0..planks.size { i == at or planks[i] != planks[at] }
  claim planks.without(at) == left_lying(planks, planks[at])
}
