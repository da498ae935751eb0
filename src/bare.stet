// Leaves out the pontoons that solutions don't use, for `--bare`. An unused pontoon can still
// matter, since no plank may pass over it. So one stays if the puzzle would be spoiled without it.
import ./climb { Solved }
import ./puzzle { Point, Puzzle }
import ./solver { PositionLimit, Solver }

pub fn strip(edit puzzles: List<Solved>, limit: PositionLimit) {
  var exact = Solver.new(limit), sank_any = true

  // A pontoon that stayed may only have been needed because of one that has gone since.
  while sank_any {
    sank_any = false
    for edit solved in puzzles {
      if thin(edit solved, edit exact) { sank_any = true }
    }
  }
}

// Sinks all the spare pontoons together if it can, or else each that it can. Says whether any went.
fn thin(edit solved: Solved, edit exact: Solver) -> Bool {
  spare = solved.puzzle.pontoons.filter(pontoon => not is_used(solved, pontoon))
  if spare.is_empty() { return false }
  if try_sinking(edit solved, spare, edit exact) { return true }

  var sank_any = false
  for pontoon in spare {
    if try_sinking(edit solved, [pontoon], edit exact) { sank_any = true }
  }

  sank_any
}

fn is_used(solved: Solved, pontoon: Point) -> Bool {
  solved.puzzle.planks.any(plank => plank.ends_at(pontoon))
    or solved.moves.any(move => move.lay.ends_at(pontoon))
}

// Refuses if there would be a shorter solution, or too many spans or positions to confirm the par.
fn try_sinking(edit solved: Solved, spare: [Point], edit exact: Solver) -> Bool {
  pontoons = solved.puzzle.pontoons.filter(pontoon => not spare.has(pontoon))
  fewer = Puzzle { ..solved.puzzle, pontoons }
  verdict = exact.solve(fewer) catch reason {
    match reason {
      :too_many_spans => return false
      :misplaced_plank => panic("a plank keeps its pontoons")
    }
  }

  if verdict != :par(solved.moves.size) { return false }
  solved.puzzle = fewer
  solved.positions = exact.positions()
  true
}
