fn small_spans() -> List<Span> {
  points = List.filled_by(16, i => Point { row: u8(i / 4), column: u8(i % 4) })
  var spans = List<Span>()
  for a in points {
    for b in points {
      if a < b and (a.row == b.row or a.column == b.column) { spans.push(Span.between(b, a)) }
    }
  }

  spans
}

// The places between a span's ends, on a grid that's twice as fine.
fn half_steps(span: Span) -> List<(Int, Int)> {
  var places = List<(Int, Int)>()
  for row in 2 * Int(span.from.row)..=2 * Int(span.to.row) {
    for column in 2 * Int(span.from.column)..=2 * Int(span.to.column) { places.push((row, column)) }
  }

  places[1..places.size - 1]
}

test "two spans collide exactly when they share a place between their ends" {
  for a in small_spans() {
    for b in small_spans() {
      expect a.collides_with(b) == half_steps(a).any(place => half_steps(b).has(place))
    }
  }
}

test "a span passes over just the points between its ends" {
  for span in small_spans() {
    expect half_steps(span).size == 2 * span.length() - 1
    for row in 0..4 {
      for column in 0..4 {
        point = Point { row: u8(row), column: u8(column) }
        expect span.passes_over(point) == half_steps(span).has((2 * row, 2 * column))
      }
    }
  }
}
