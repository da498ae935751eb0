// Finds a puzzle's par by breadth-first search.
part proofs/shortest

import ./chart { Chart, Spans }
import ./position { Position }
import ./puzzle { Move, Puzzle, Span }
import ./rules { has_goal_ahead, is_in_order, is_solution, takes_at_least }
import ./visited { Visit, Visited }

// This lets a u32 number the positions.
pub const highest_limit = 4_000_000_000

pub type PositionLimit = Int where 1 <= it <= highest_limit

// How many positions to set room aside for. A list that grows a step at a time leaves its old
// blocks behind, which doubles the memory. A search can still go past this, and grow its lists.
pub fn room_for(limit: PositionLimit) -> Size { min(limit + limit / 4, 1 << 16) }

// `too_big` means that the search gave up, so the par is unknown.
pub type Verdict = par(Int) | unsolvable | too_big

// One solver serves for many puzzles, and allocates only when one is the biggest so far.
pub type Solver { chart: Chart, visited: Visited, limit: PositionLimit, winner: Int? }

pub fn Solver.new(limit: PositionLimit) -> Solver {
  Solver { chart: Chart.new(), visited: Visited.new(room_for(limit)), limit, winner: none }
}

pub fn Solver.solve(edit self, puzzle: Puzzle) -> Verdict {
  spec is_orderly = is_in_order(puzzle.pontoons) and has_goal_ahead(puzzle)

  // No solution is shorter than the par. That one is as short is for the referee to say.
  claim if succeeds and is_orderly and result is :par(par) { takes_at_least(puzzle, par) }
  claim if succeeds and is_orderly and result is :unsolvable {
    every moves: List<Move> { not is_solution(puzzle, moves) }
  }

  @winner = none
  @chart.survey(puzzle)
  @visited.clear()
  @visited.add(Visit { position: Position.first(@chart), parent: 0 })

  // The visits before depth_end take no more than depth moves.
  var next = 0, depth = 0, depth_end = 1
  while next < @visited.visits.size {
    invariant 0 <= next <= depth_end <= @visited.visits.size  // The level ends within the queue.
    invariant if is_orderly {
      is_searched(@chart, @visited.visits, next)
        and has_games(@chart, puzzle, @visited.visits, depth_end, depth)
        and takes_at_least(puzzle, depth)
    }

    if @visited.visits.size > @limit { return :too_big }
    if next == depth_end {
      proof if is_orderly { goes_deeper(@chart, puzzle, @visited.visits, next, depth) }
      depth += 1
      depth_end = @visited.visits.size
    }

    current = copy @visited.visits[next]
    if current.position.is_across(@chart) {
      @winner = next
      return :par(depth)
    }

    before = copy @visited.visits[current.parent].position
    spec earlier = @visited.visits
    current.position.add_next(@chart, before, u32(next), edit @visited)
    proof if is_orderly { searches_on(@chart, puzzle, earlier, @visited.visits, next) }

    next += 1
  }

  proof if is_orderly { runs_out(@chart, puzzle, @visited.visits) }
  :unsolvable
}

// How many positions the latest search found before it stopped.
pub fn Solver.positions(self) -> Int { @visited.visits.size }

// Returns a shortest solution to the latest puzzle, or none unless its par was found. Of several,
// it's the one whose spans come first in reading order.
pub fn Solver.solution(self) -> List<Move>? {
  var moves = List<Move>(), index = try @winner
  while index > 0 {
    after = @visited.visits[index].position.layout
    index = @visited.visits[index].parent
    before = @visited.visits[index].position.layout
    moves.push(Move { lift: @sole_span(before & ~after), lay: @sole_span(after & ~before) })
  }

  moves.reversed()
}

fn Solver.sole_span(self, spans: Spans) -> Span {
  require spans.count_ones() == 1

  @chart.span(spans.trailing_zeros())
}
