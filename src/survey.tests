// Looks for a puzzle by trying every short route, and every way to lay the stock between its
// pontoons. It's slow, and knows nothing of drafts or sketches.
import ./brief { Brief }
import ./helpers/geometry
import ./helpers/samples
import ./model
import ./puzzle { Point, Puzzle, Span }

const max_route_spans = 9

pub fn find_puzzle(brief: Brief) -> Puzzle? {
  // The other rows would give the same puzzles upside down.
  for row in 0..Int(brief.lake.height).ceil_div(2) {
    if find_beyond(brief, [Point { row: u8(row), column: 0 }]) is some(found) { return found }
  }

  none
}

// The route is the pontoons that she has been to so far, in order.
fn find_beyond(brief: Brief, route: [Point]) -> Puzzle? {
  (lake, tip) = (brief.lake, route[route.size - 1])
  if tip.column == lake.width - 1 {
    empty = Puzzle { lake, start: route[0], goal: tip, pontoons: route.sorted(), planks: [] }
    return find_laying(empty, geometry.gaps(route), brief.stock)
  }

  if route.size > max_route_spans { return none }
  for length in Set.of(brief.stock) {
    for (down, across) in [(0, length), (length, 0), (-length, 0), (0, -length)] {
      (row, column) = (tip.row + down, tip.column + across)
      if not (0 <= row < lake.height and 0 < column < lake.width) { continue }
      next = Point { row: u8(row), column: u8(column) }
      longer = route + [next]
      if route.has(next) or passes_over_itself(longer) { continue }
      if find_beyond(brief, longer) is some(found) { return found }
    }
  }

  none
}

fn passes_over_itself(route: [Point]) -> Bool {
  any i in 1..route.size {
    route.any(point => Span.between(route[i - 1], route[i]).passes_over(point))
  }
}

fn find_laying(given: Puzzle, gaps: [Span], lengths: [puzzle.Length]) -> Puzzle? {
  if lengths.is_empty() {
    return if model.fewest_moves(given) is some(par) and par > 0 { given } else { none }
  }

  for gap in gaps {
    if gap.length() != lengths[0] or given.planks.any(plank => plank.collides_with(gap)) {
      continue
    }

    laid = Puzzle { ..given, planks: given.planks + [gap] }
    if find_laying(laid, gaps, lengths[1..]) is some(found) { return found }
  }

  none
}

expect find_puzzle(samples.brief_of(12, 8, [4, 5])) is not none
expect find_puzzle(samples.brief_of(7, 5, [2, 5])) is none
