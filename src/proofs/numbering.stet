// Why one sweep of the pontoons numbers every place where a plank could lie.
part of chart

spec fn from_of(ends: Ends) -> Point { Point { row: u8.wrap(ends), column: u8.wrap(ends >> 8) } }

spec fn to_of(ends: Ends) -> Point {
  Point { row: u8.wrap(ends >> 16), column: u8.wrap(ends >> 24) }
}

// Ends that are nonsense stand for an arbitrary span.
spec fn span_of(ends: Ends) -> Span {
  opaque
  (from, to) = (from_of(ends), to_of(ends))
  is_straight = (from.row == to.row and from.column < to.column)
    or (from.column == to.column and from.row < to.row)
  if is_straight { return Span { from, to } }
  Span { from: Point { row: 0, column: 0 }, to: Point { row: 0, column: 1 } }
}

spec fn packed(span: Span) -> Ends {
  opaque
  ends_of(span.from, span.to)
}

spec fn are_spans(ends: [Ends]) -> Bool {
  every item in ends { item == packed(span_of(item)) }
}

proof fn unpacks(span: Span) {
  claim packed(span) == ends_of(span.from, span.to)
  claim from_of(packed(span)) == span.from and to_of(packed(span)) == span.to
  claim span_of(packed(span)) == span
}

spec fn lists_lengths(is_stocked: [Bool; 2 * too_far], planks: [Span]) -> Bool {
  every length in 0..2 * too_far {
    is_stocked[length] == any plank in planks { plank.length() == length }
  }
}

// How far through the sweep a point comes.
spec fn place_of(point: Point) -> Int { point.row * 2 * too_far + point.column }

spec fn is_before(pontoons: [Point], at: Int, previous: Int) -> Bool {
  is_in_order(pontoons)
    and 0 <= at < pontoons.size
    and previous == if at == 0 { -too_far } else { place_of(pontoons[at - 1]) }
}

// Each column's entry is the row of its last pontoon so far, if it has had one.
spec fn has_latest_rows(latest_row: [i16; 256], pontoons: [Point], previous: Int) -> Bool {
  (every point in pontoons {
    if place_of(point) <= previous { point.row <= latest_row[point.column] }
  })
    and every column in 0..256 {
      latest_row[column] == -too_far or any point in pontoons {
        place_of(point) <= previous and point.column == column and point.row == latest_row[column]
      }
    }
}

// These are the places that end no further on than `previous`, once each.
spec fn is_swept(ends: [Ends], puzzle: Puzzle, previous: Int) -> Bool {
  are_spans(ends)
    and (every span: Span {
      ends.has(packed(span)) == (is_place(puzzle, span) and place_of(span.to) <= previous)
    })
    and every n in 0..ends.size {
      every m in 0..n { ends[m] != ends[n] }
    }
}

spec fn found_span(is_counted: Bool, ends: Ends) -> [Ends] {
  if is_counted { [ends] } else { [] }
}

// This is the place that runs in that direction to that point, if there is one.
spec fn is_found(found: [Ends], puzzle: Puzzle, to: Point, runs_east: Bool) -> Bool {
  found.size <= 1 and are_spans(found) and every span: Span {
    found.has(packed(span))
      == (is_place(puzzle, span) and span.to == to and span.runs_east() == runs_east)
  }
}

proof fn finds_western_span(
  puzzle: Puzzle,
  at: Int,
  previous: Int,
  is_stocked: [Bool; 2 * too_far],
) {
  require is_before(puzzle.pontoons, at, previous), lists_lengths(is_stocked, puzzle.planks)

  spec point = puzzle.pontoons[at]
  spec across = min(place_of(point) - previous, too_far)
  spec ends = ends_of(point, point) -% u32.wrap(across << 8)
  claim across > 0 and is_found(found_span(is_stocked[across], ends), puzzle, point, true)

  // A place passes over no pontoon, so one from the west can only begin at the one just before.
  prove every span: Span {
    if is_place(puzzle, span) and span.to == point and span.runs_east() {
      at > 0 and span.from == puzzle.pontoons[at - 1]
    }
  }
}

proof fn finds_northern_span(
  puzzle: Puzzle,
  at: Int,
  previous: Int,
  latest_row: [i16; 256],
  is_stocked: [Bool; 2 * too_far],
) {
  require is_before(puzzle.pontoons, at, previous), lists_lengths(is_stocked, puzzle.planks)
  require has_latest_rows(latest_row, puzzle.pontoons, previous)

  spec point = puzzle.pontoons[at]
  spec down = point.row - latest_row[point.column]
  spec ends = ends_of(point, point) -% u32.wrap(down)
  claim 0 < down < 2 * too_far
    and is_found(found_span(is_stocked[down], ends), puzzle, point, false)

  prove every span: Span {
    if is_place(puzzle, span) and span.to == point and not span.runs_east() {
      span.from.row == latest_row[point.column] and span.length() == down
    }
  }

  if is_stocked[down] {
    spec span = Span { from: Point { ..point, row: u8(latest_row[point.column]) }, to: point }
    unpacks(span)
    steps_back(span)
    prove every other: Span {
      if packed(other) == ends { other == span }
    } by {
      unpacks(other)
    }
  }
}

// Subtracting a length from one byte moves a span's first end back by that much.
proof fn steps_back(span: Span) {
  claim ends_of(span.from, span.to)
    == ends_of(span.to, span.to)
      -% u32.wrap(if span.runs_east() { span.length() << 8 } else { span.length() })
}

proof fn sweeps_on(
  earlier: [Ends],
  west: [Ends],
  north: [Ends],
  puzzle: Puzzle,
  at: Int,
  previous: Int,
) {
  require is_before(puzzle.pontoons, at, previous), is_swept(earlier, puzzle, previous)
  require is_found(west, puzzle, puzzle.pontoons[at], true)
  require is_found(north, puzzle, puzzle.pontoons[at], false)
  claim is_swept(earlier + west + north, puzzle, place_of(puzzle.pontoons[at]))
}

proof fn ends_sweep(ends: [Ends], puzzle: Puzzle, previous: Int) {
  require is_swept(ends, puzzle, previous)
  require every point in puzzle.pontoons { place_of(point) <= previous }
  claim numbers_every_place(ends.map(item => span_of(item)), puzzle)

  prove every span: Span {
    ends.map(item => span_of(item)).has(span) == ends.has(packed(span))
  }
}
