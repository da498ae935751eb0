// Turns a puzzle's parts upside down, and moves them up by whole rows. Neither makes a new puzzle.
import ./puzzle { Lake, Move, Point, Puzzle, Span }

pub fn flip_puzzle(upright: Puzzle) -> Puzzle {
  lake = upright.lake
  Puzzle {
    lake,
    start: flip_point(upright.start, lake),
    goal: flip_point(upright.goal, lake),
    pontoons: upright.pontoons.map(point => flip_point(point, lake)).sorted(),
    planks: upright.planks.map(plank => flip_span(plank, lake)),
  }
}

pub fn flip_move(move: Move, lake: Lake) -> Move {
  Move { lift: flip_span(move.lift, lake), lay: flip_span(move.lay, lake) }
}

fn flip_span(span: Span, lake: Lake) -> Span {
  Span.between(flip_point(span.from, lake), flip_point(span.to, lake))
}

fn flip_point(point: Point, lake: Lake) -> Point {
  Point { ..point, row: lake.height - 1 - point.row }
}

// Solutions that differ only by whole rows are equal once each touches the first row.
pub fn raise_to_top(moves: [Move]) -> List<Move> {
  rows = moves.map(move => min(move.lift.from.row, move.lay.from.row)).min() else return []
  moves.map(move => Move { lift: raise_span(move.lift, rows), lay: raise_span(move.lay, rows) })
}

fn raise_span(span: Span, rows: u8) -> Span {
  Span { from: raise_point(span.from, rows), to: raise_point(span.to, rows) }
}

fn raise_point(point: Point, rows: u8) -> Point { Point { ..point, row: point.row - rows } }
