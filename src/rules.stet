// The rules of the game, as the words that claims use. Nothing here runs. What's proved of the
// referee and the solver is only as good as these, so read them beside NOTES.md.
import ./puzzle { Move, Point, Puzzle, Span }

// The puzzle is laid out legally, each move is legal in its turn, and then she's across.
pub spec fn is_solution(puzzle: Puzzle, moves: [Move]) -> Bool {
  is_laid_out(puzzle.pontoons, puzzle.planks)
    and are_legal(puzzle, moves, moves.size)
    and is_across_after(puzzle, moves, moves.size)
}

// No solution has fewer moves than that.
pub spec fn takes_at_least(puzzle: Puzzle, par: Int) -> Bool {
  every moves: List<Move> {
    if is_solution(puzzle, moves) { moves.size >= par }
  }
}

// Every plank is supported, and no two cross or overlap.
pub spec fn is_laid_out(pontoons: [Point], planks: [Span]) -> Bool {
  every i in 0..planks.size {
    is_supported(pontoons, planks[i]) and every j in 0..i { not planks[i].collides_with(planks[j]) }
  }
}

// A plank rests on a pontoon at each end, and passes over none.
pub spec fn is_supported(pontoons: [Point], plank: Span) -> Bool {
  pontoons.has(plank.from)
    and pontoons.has(plank.to)
    and every point in pontoons { not plank.passes_over(point) }
}

// She walks to a plank, lifts it from either end, carries it over the others, and lays it across a
// free gap of its own length.
pub spec fn is_legal(pontoons: [Point], planks: [Span], walker: Point, move: Move) -> Bool {
  others = left_lying(planks, move.lift)
  planks.has(move.lift)
    and can_reach(planks, walker, move.lift)
    and (can_reach(others, move.lift.from, move.lay) or can_reach(others, move.lift.to, move.lay))
    and move.lay.length() == move.lift.length()
    and is_supported(pontoons, move.lay)
    and every other in others { not move.lay.collides_with(other) }
}

pub spec fn left_lying(planks: [Span], lifted: Span) -> [Span] {
  planks.filter(plank => plank != lifted)
}

// Each of the first `count` moves is legal in its turn.
pub spec fn are_legal(puzzle: Puzzle, moves: [Move], count: Int) -> Bool {
  every turn in 0..count { is_legal_turn(puzzle, moves, turn) }
}

pub spec fn is_legal_turn(puzzle: Puzzle, moves: [Move], turn: Int) -> Bool {
  (planks, walker) = (planks_after(puzzle, moves, turn), walker_after(puzzle, moves, turn))
  0 <= turn < moves.size and is_legal(puzzle.pontoons, planks, walker, moves[turn])
}

pub spec fn is_across_after(puzzle: Puzzle, moves: [Move], count: Int) -> Bool {
  can_walk(planks_after(puzzle, moves, count), walker_after(puzzle, moves, count), puzzle.goal)
}

// `rest` is the same puzzle, but with her and the planks where those moves leave them.
pub spec fn is_left_after(puzzle: Puzzle, moves: [Move], rest: Puzzle) -> Bool {
  rest.pontoons == puzzle.pontoons
    and rest.goal == puzzle.goal
    and rest.planks == planks_after(puzzle, moves, moves.size)
    and rest.start == walker_after(puzzle, moves, moves.size)
}

// Where the planks lie after the first `count` moves.
pub spec fn planks_after(puzzle: Puzzle, moves: [Move], count: Int) -> [Span] {
  move = moves.get(count - 1) else return puzzle.planks
  left_lying(planks_after(puzzle, moves, count - 1), move.lift) + [move.lay]
}

// A plank rests on the pontoon at the start, or after one of the moves.
pub spec fn is_ever_used(puzzle: Puzzle, moves: [Move], pontoon: Point) -> Bool {
  any count in 0..=moves.size {
    any plank in planks_after(puzzle, moves, count) { plank.ends_at(pontoon) }
  }
}

// `shown` is the same puzzle, except that it may lack pontoons that those moves don't use.
pub spec fn lacks_only_unused(puzzle: Puzzle, moves: [Move], shown: Puzzle) -> Bool {
  shown == Puzzle { ..puzzle, pontoons: shown.pontoons }
    and (every point in shown.pontoons { puzzle.pontoons.has(point) })
    and every point in puzzle.pontoons {
      shown.pontoons.has(point) or not is_ever_used(puzzle, moves, point)
    }
}

// She can walk along the plank that she has just laid, so either end of it would do.
pub spec fn walker_after(puzzle: Puzzle, moves: [Move], count: Int) -> Point {
  if moves.get(count - 1) is some(move) { move.lay.from } else { puzzle.start }
}

pub spec fn can_reach(planks: [Span], walker: Point, span: Span) -> Bool {
  can_walk(planks, walker, span.from) or can_walk(planks, walker, span.to)
}

// A walk can be of any length.
pub spec data Walk { points: List<Point> }

pub spec fn can_walk(planks: [Span], from: Point, to: Point) -> Bool {
  opaque
  any walk: Walk { is_walk(planks, walk.points, from, to) }
}

// She never swims: a plank joins each point to the one before.
pub spec fn is_walk(planks: [Span], points: [Point], from: Point, to: Point) -> Bool {
  points.size > 0
    and points[0] == from
    and points[points.size - 1] == to
    and every i in 1..points.size { is_joined(planks, points[i - 1], points[i]) }
}

pub spec fn is_joined(planks: [Span], a: Point, b: Point) -> Bool {
  any plank in planks { plank.ends_at(a) and plank.ends_at(b) }
}

// Somewhere that one of the puzzle's planks could lie, if the others weren't in the way.
pub spec fn is_place(puzzle: Puzzle, span: Span) -> Bool {
  is_supported(puzzle.pontoons, span)
    and any plank in puzzle.planks { plank.length() == span.length() }
}

// What every arrangement has to be, whether or not it can be solved.
pub spec fn is_well_made(puzzle: Puzzle) -> Bool {
  is_in_order(puzzle.pontoons) and has_banks(puzzle) and is_laid_out(puzzle.pontoons, puzzle.planks)
}

// The points are in reading order, and none is there twice.
pub spec fn is_in_order(points: [Point]) -> Bool {
  every j in 0..points.size {
    every i in 0..j { points[i] < points[j] }
  }
}

// The start is the one pontoon on the west bank, and the goal is the one on the east bank.
pub spec fn has_banks(puzzle: Puzzle) -> Bool {
  puzzle.pontoons.has(puzzle.start)
    and puzzle.pontoons.has(puzzle.goal)
    and every point in puzzle.pontoons {
      point.row < puzzle.lake.height
        and point.column < puzzle.lake.width
        and (point.column == 0) == (point == puzzle.start)
        and (point.column == puzzle.lake.width - 1) == (point == puzzle.goal)
    }
}

// This much of that still holds in the middle of a game, when she starts from where she now is.
pub spec fn has_goal_ahead(puzzle: Puzzle) -> Bool {
  puzzle.pontoons.has(puzzle.goal)
    and puzzle.start != puzzle.goal
    and every point in puzzle.pontoons { point == puzzle.goal or point.column < puzzle.goal.column }
}
