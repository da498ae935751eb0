// Leaves out the pontoons that solutions don't use, for `--bare`. An unused pontoon can still
// matter, since no plank may pass over it. So one stays if the puzzle would be spoiled without it.
import ./climb { Solved }
import ./puzzle { Point, Puzzle }
import ./repeats { Signatures }
import ./rules { is_ever_used, lacks_only_unused }
import ./solver { PositionLimit, Solver }

// `signatures` has the run's puzzles as they now stand, except one that's being thinned.
type Stripper { exact: Solver, signatures: Signatures }

pub fn strip(edit puzzles: List<Solved>, limit: PositionLimit) {
  claim are_thinned(old puzzles, puzzles)

  var stripper = Stripper { exact: Solver.new(limit), signatures: Signatures.new() }
  for solved in puzzles { stripper.signatures.add(solved.puzzle) }

  // A pontoon that stayed may only have been needed because of one that has gone since.
  var sank_any = true
  while sank_any {
    sank_any = false
    for edit solved in puzzles {
      if stripper.thin(edit solved) { sank_any = true }
    }
  }
}

// The puzzles keep their order and their moves. Each gains nothing, and loses only unused pontoons.
spec fn are_thinned(before: [Solved], after: [Solved]) -> Bool {
  after.size == before.size and every at in 0..before.size { is_thinned(before[at], after[at]) }
}

spec fn is_thinned(before: Solved, after: Solved) -> Bool {
  after.moves == before.moves and lacks_only_unused(before.puzzle, before.moves, after.puzzle)
}

// Sinks all the spare pontoons together if it can, or else each that it can. Says whether any went.
fn Stripper.thin(edit self, edit solved: Solved) -> Bool {
  claim is_thinned(old solved, solved)

  spare = solved.puzzle.pontoons.filter(pontoon => not is_used(solved, pontoon))
  if spare.is_empty() { return false }

  @signatures.remove(solved.puzzle)
  var sank_any = @try_sinking(edit solved, spare)
  if not sank_any {
    for pontoon in spare {
      if @try_sinking(edit solved, [pontoon]) { sank_any = true }
    }
  }

  @signatures.add(solved.puzzle)
  sank_any
}

fn is_used(solved: Solved, pontoon: Point) -> Bool {
  claim result == is_ever_used(solved.puzzle, solved.moves, pontoon)

  solved.puzzle.planks.any(plank => plank.ends_at(pontoon))
    or solved.moves.any(move => move.lay.ends_at(pontoon))
}

// Refuses if that would open a shorter solution, leave too many spans or positions for the par to
// be confirmed, or repeat another puzzle.
fn Stripper.try_sinking(edit self, edit solved: Solved, spare: [Point]) -> Bool {
  proved require every pontoon in spare { not is_used(solved, pontoon) }
  claim is_thinned(old solved, solved)

  pontoons = solved.puzzle.pontoons.filter(pontoon => not spare.has(pontoon))
  fewer = Puzzle { ..solved.puzzle, pontoons }
  verdict = @exact.solve(fewer) catch reason {
    match reason {
      :too_many_spans => return false
      :misplaced_plank => panic("a plank keeps its pontoons")
    }
  }

  if verdict != :par(solved.moves.size) or @signatures.is_repeat(fewer) { return false }
  solved.puzzle = fewer
  solved.positions = @exact.positions()
  true
}
