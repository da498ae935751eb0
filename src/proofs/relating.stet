// Why comparing the sides of two numbered spans tells whether they touch or cross.
part of chart

spec fn length_between(ends: Ends) -> u8 {
  length_of(from_of(ends).row, from_of(ends).column, to_of(ends).row, to_of(ends).column)
}

proof fn has_sides(ends: [Ends]) {
  require are_spans(ends)
  claim every k in 0..ends.size {
    from_of(ends[k]) == span_of(ends[k]).from
      and to_of(ends[k]) == span_of(ends[k]).to
      and length_between(ends[k]) == span_of(ends[k]).length()
  }
}

spec fn are_sides<n>(sides: Sides<n>, spans: [Span]) -> Bool {
  spans.size <= n and every k in 0..spans.size {
    sides.north[k] == spans[k].from.row
      and sides.west[k] == spans[k].from.column
      and sides.south[k] == spans[k].to.row
      and sides.east[k] == spans[k].to.column
      and sides.length[k] == spans[k].length()
  }
}

spec fn overlaps(a: Span, b: Span) -> Bool {
  (a.from.row < b.to.row and b.from.row < a.to.row)
    and (a.from.column < b.to.column and b.from.column < a.to.column)
}

spec fn meets(a: Span, b: Span) -> Bool {
  (a.from.row <= b.to.row and b.from.row <= a.to.row)
    and (a.from.column <= b.to.column and b.from.column <= a.to.column)
}

// Neither of two places passes over an end of the other, so if they meet, they cross or touch.
proof fn cross_or_touch(
  meeting: Spans,
  crossing: Spans,
  spans: [Span],
  puzzle: Puzzle,
  number: Int,
) {
  require numbers_every_place(spans, puzzle), 0 <= number < spans.size

  spec own = spans[number]

  require is_set_of(crossing, spans, span => overlaps(span, own))
  require is_set_of(meeting, spans, span => meets(span, own))

  claim is_set_of(crossing, spans, span => span != own and span.collides_with(own))
  claim is_set_of(meeting ^ crossing, spans, span => span.ends_at(own.from) or span.ends_at(own.to))
}
