// Runs many climbs on all cores, and chooses the longest puzzles that they find.
import parallel
import random
import ./arrange { Brief }
import ./climb { Solved, Tally }
import ./puzzle { Lake, Move, Point, Span }
import ./solver { PositionLimit }

// This doesn't depend on the number of cores, so that the puzzles don't either.
const min_climbs = 16

pub type Count = Int where it >= 1

pub data Plan { count: Count, min_par: Count, tries: Count, limit: PositionLimit, seed: u64 }

// The puzzles are in order, longest first.
pub data Batch { puzzles: List<Solved>, tally: Tally }

pub fn make(brief: Brief, plan: Plan) -> Batch {
  // A climb offers only its best puzzle, since its runners-up would be near copies of that one.
  climb_count = min(plan.tries, max(plan.count, min_climbs))
  climbs = parallel.filled_by(climb_count, index => {
    tries = plan.tries / climb_count + Int(index < plan.tries % climb_count)
    climb.run(brief, tries, plan.limit, random.stream(plan.seed, index))
  })

  Batch {
    puzzles: choose(climbs.filter_map(climbed => climbed.best), plan.count, plan.min_par),
    tally: Tally {
      tested: climbs.sum(climbed => climbed.tally.tested),
      too_big: climbs.sum(climbed => climbed.tally.too_big),
    },
  }
}

// Puzzles whose solutions are the same, or the same upside down, count as one.
fn choose(found: [Solved], count: Count, min_par: Count) -> List<Solved> {
  var chosen = List<Solved>(), solutions = Set<List<Move>>()
  for solved in found.sorted_by(solved => (-solved.moves.size, -solved.positions)) {
    if chosen.size == count or solved.moves.size < min_par { break }
    if solutions.has(solved.moves) { continue }
    lake = solved.puzzle.lake
    solutions.add(solved.moves)
    solutions.add(solved.moves.map(move => Move {
      lift: flip(move.lift, lake),
      lay: flip(move.lay, lake),
    }))

    chosen.push(solved)
  }

  chosen
}

fn flip(span: Span, lake: Lake) -> Span {
  last_row = lake.height - 1
  Span.between(
    Point { ..span.from, row: last_row - span.from.row },
    Point { ..span.to, row: last_row - span.to.row },
  )
}
