// Why comparing the sides of two numbered spans tells whether they touch or cross.
part of chart

proof fn has_first_spans(all: Spans, size: SpanCount) {
  require all == if size == 0 { 0 } else { u64.max_value() >> (max_spans - size) }
  claim every k in 0..max_spans { has_bit(all, k) == (k < size) }
}

spec fn length_between(ends: Ends) -> u8 {
  length_of(from_of(ends).row, from_of(ends).column, to_of(ends).row, to_of(ends).column)
}

proof fn has_sides(ends: [Ends]) {
  require are_spans(ends)
  claim every k in 0..ends.size {
    from_of(ends[k]) == span_of(ends[k]).from
      and to_of(ends[k]) == span_of(ends[k]).to
      and length_between(ends[k]) == span_of(ends[k]).length()
  } by {
    unpacks(span_of(ends[k]))
  }
}

spec fn are_sides<n>(sides: Sides<n>, spans: [Span]) -> Bool {
  spans.size <= n and every k in 0..spans.size {
    sides.north[k] == spans[k].from.row
      and sides.west[k] == spans[k].from.column
      and sides.south[k] == spans[k].to.row
      and sides.east[k] == spans[k].to.column
      and sides.length[k] == spans[k].length()
  }
}

spec fn overlaps(a: Span, b: Span) -> Bool {
  (a.from.row < b.to.row and b.from.row < a.to.row)
    and (a.from.column < b.to.column and b.from.column < a.to.column)
}

spec fn meets(a: Span, b: Span) -> Bool {
  (a.from.row <= b.to.row and b.from.row <= a.to.row)
    and (a.from.column <= b.to.column and b.from.column <= a.to.column)
}

// Neither of two places passes over an end of the other.
proof fn cross_or_touch(puzzle: Puzzle, a: Span, b: Span) {
  require is_place(puzzle, a), is_place(puzzle, b)
  claim overlaps(a, b) == (a != b and a.collides_with(b))
  claim (meets(a, b) != overlaps(a, b)) == (a.ends_at(b.from) or a.ends_at(b.to))

  prove not a.passes_over(b.from) and not a.passes_over(b.to)
  prove not b.passes_over(a.from) and not b.passes_over(a.to)
}

proof fn are_apart(meeting: Spans, crossing: Spans, spans: [Span], puzzle: Puzzle, number: Int) {
  require numbers_every_place(spans, puzzle), 0 <= number < spans.size

  spec own = spans[number]

  require is_set_of(crossing, spans, span => overlaps(span, own))
  require is_set_of(meeting, spans, span => meets(span, own))

  claim is_set_of(crossing, spans, span => span != own and span.collides_with(own))
  claim is_set_of(meeting ^ crossing, spans, span => span.ends_at(own.from) or span.ends_at(own.to))

  prove every k in 0..spans.size {
    overlaps(spans[k], own) == (spans[k] != own and spans[k].collides_with(own))
      and (meets(spans[k], own) != overlaps(spans[k], own))
        == (spans[k].ends_at(own.from) or spans[k].ends_at(own.to))
  } by {
    cross_or_touch(puzzle, spans[k], own)
  }
}
