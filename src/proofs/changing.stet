// Why a change keeps an arrangement well made, and its marks true.
part of change

spec fn is_in(lake: Lake, point: Point) -> Bool {
  point.row < lake.height and point.column < lake.width
}

spec fn is_in_water(lake: Lake, point: Point) -> Bool {
  point.row < lake.height and 0 < point.column < lake.width - 1
}

spec fn has_mark(marks: [u64], mark: Int) -> Bool {
  mark >= 0 and marks.get(mark / 64) is some(word) and has_bit(word, mark % 64)
}

spec fn are_marks_of(marks: [u64], puzzle: Puzzle) -> Bool {
  every point: Point {
    if is_in(puzzle.lake, point) {
      has_mark(marks, pontoon_mark(puzzle.lake, point)) == puzzle.pontoons.has(point)
    }
  }
}

spec fn is_clear(puzzle: Puzzle, point: Point) -> Bool {
  is_in_water(puzzle.lake, point) and every plank in puzzle.planks { not covers(plank, point) }
}

spec fn is_out_of_way(plank: Span, other: Span, to: Point, is_supported: Bool) -> Bool {
  not crosses(plank, other) and plank != other and (is_supported or not covers(other, to))
}

spec fn distance_between(a: Point, b: Point) -> Int {
  max(a.row - b.row, b.row - a.row) + max(a.column - b.column, b.column - a.column)
}

// The plank runs from that point to a pontoon or a new support, and nothing is in its way.
spec fn is_laid_from(puzzle: Puzzle, from: Point, shift: Shift, support: Point?) -> Bool {
  far = if shift.to.from == from { shift.to.to } else { shift.to.from }
  shift.to.ends_at(from)
    and shift.is_clear_in(puzzle)
    and (every point in puzzle.pontoons { not shift.to.passes_over(point) })
    and far.column > 0
    and if puzzle.pontoons.has(far) {
      support is none
    } else {
      support == far
        and is_in_water(puzzle.lake, far)
        and every i, other in puzzle.planks { i == shift.index or not covers(other, far) }
    }
}
