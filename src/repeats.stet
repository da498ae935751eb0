// Tells whether a puzzle repeats another. Puzzles are compared by their solutions, since a pontoon
// that no solution uses doesn't make a new puzzle. Nor does moving it by rows, or turning it over.
//
// A puzzle may have several shortest solutions. The solver gives the first in reading order, so it
// may give another when the puzzle is upside down. There are two comparisons, and they're meant to
// differ, since a repeat has a different remedy in each:
// - `Solutions` is for choosing, where another puzzle takes a repeat's place. One match is enough,
//   so it may also leave out a puzzle that shares only some of its shortest solutions.
// - `Signatures` is for `--bare`, where a repeat has to keep an unused pontoon, and a picture that
//   only gains a solution shouldn't. So it takes a match both ways up.
//
// Changing either would change what some seeds print.
import ./puzzle { Move, Puzzle }
import ./solver { Solver }
import ./symmetry { flip_move, flip_puzzle, raise_to_top }

// The solutions of the puzzles that have been chosen so far.
pub type Solutions { exact: Solver, taken: Set<List<Move>> = Set() }

pub fn Solutions.new() -> Solutions {
  claim result.is_empty()

  Solutions { exact: unlimited_solver() }
}

pub spec fn Solutions.is_empty(self) -> Bool { @taken.is_empty() }

// Takes a puzzle and the solver's solution to it. Returns false for a repeat, which isn't added.
pub fn Solutions.add_if_new(edit self, given: Puzzle, moves: [Move]) -> Bool {
  claim if (old self).is_empty() { result }

  upright = raise_to_top(moves)
  if @taken.has(upright) { return false }

  // Upside down, a later puzzle may come with these moves turned over, or with the solver's own.
  @taken.add(upright)
  @taken.add(raise_to_top(moves.map(move => flip_move(move, given.lake))))
  @taken.add(raised_solution(flip_puzzle(given), edit @exact))
  true
}

// The solver's solution to a puzzle each way up. Puzzles that have just the same shortest
// solutions, in any rows, have the same signature.
data Signature { upright: List<Move>, upside_down: List<Move> }

// The signatures of a run's pictures. Each puzzle that's passed in has to have a par.
pub type Signatures { exact: Solver, taken: Set<Signature> = Set() }

pub fn Signatures.new() -> Signatures { Signatures { exact: unlimited_solver() } }

pub fn Signatures.add(edit self, given: Puzzle) { @taken.add(signature(given, edit @exact)) }

pub fn Signatures.remove(edit self, given: Puzzle) {
  _ = @taken.swap_remove(signature(given, edit @exact))
}

pub fn Signatures.is_repeat(edit self, given: Puzzle) -> Bool {
  own = signature(given, edit @exact)
  @taken.has(own) or @taken.has(Signature { upright: own.upside_down, upside_down: own.upright })
}

fn signature(given: Puzzle, edit exact: Solver) -> Signature {
  Signature {
    upright: raised_solution(given, edit exact),
    upside_down: raised_solution(flip_puzzle(given), edit exact),
  }
}

// Upside down, a search goes in another order, so it may pass the limit that the puzzle kept to.
fn unlimited_solver() -> Solver { Solver.new(solver.highest_limit) }

fn raised_solution(given: Puzzle, edit exact: Solver) -> List<Move> {
  _ = exact.solve(given) catch _ { panic("a puzzle with a par has a chart either way up") }
  raise_to_top(exact.solution() else panic("a puzzle has the same par either way up"))
}
