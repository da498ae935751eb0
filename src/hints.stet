// Why playing a hint leaves exactly one move fewer.
import ./puzzle { Move, Puzzle }
import ./rules {
  is_left_after, is_legal_turn, is_solution, is_laid_out, planks_after, takes_at_least,
  walker_after,
}

// The hint is the first move of a shortest solution, and `rest` is what the referee says it leaves.
pub proof fn leaves_one_fewer(puzzle: Puzzle, shortest: [Move], rest: Puzzle) {
  require is_solution(puzzle, shortest), takes_at_least(puzzle, shortest.size), shortest.size > 0
  require is_left_after(puzzle, shortest[..1], rest), is_laid_out(rest.pontoons, rest.planks)
  claim is_solution(rest, shortest[1..]) and takes_at_least(rest, shortest.size - 1)

  // The other moves solve the rest.
  goes_on(puzzle, shortest, rest, shortest[1..])

  // Anything shorter, with the hint before it, would beat the par.
  prove every moves: List<Move> {
    if is_solution(rest, moves) { moves.size >= shortest.size - 1 }
  } by {
    if moves.size < shortest.size - 1 { goes_on(puzzle, [shortest[0]] + moves, rest, moves) }
  }
}

// After a legal first move, the others solve the puzzle just when they solve the rest of it.
proof fn goes_on(puzzle: Puzzle, moves: [Move], rest: Puzzle, later: [Move]) {
  require is_legal_turn(puzzle, moves, 0),
    later == moves[1..],
    is_left_after(puzzle, moves[..1], rest)
  require is_laid_out(puzzle.pontoons, puzzle.planks), is_laid_out(rest.pontoons, rest.planks)
  claim is_solution(puzzle, moves) == is_solution(rest, later)

  keeps_step(puzzle, moves, rest, later, later.size)
  prove every turn in 0..later.size {
    is_legal_turn(rest, later, turn) == is_legal_turn(puzzle, moves, turn + 1)
  } by {
    keeps_step(puzzle, moves, rest, later, turn)
  }
}

proof fn keeps_step(puzzle: Puzzle, moves: [Move], rest: Puzzle, later: [Move], count: Int) {
  require moves.size > 0, later == moves[1..], is_left_after(puzzle, moves[..1], rest)
  require 0 <= count <= later.size
  decreases count
  claim planks_after(rest, later, count) == planks_after(puzzle, moves, count + 1)
  claim walker_after(rest, later, count) == walker_after(puzzle, moves, count + 1)

  if count > 0 { keeps_step(puzzle, moves, rest, later, count - 1) }
}
