// What a puzzle is made of, in the coordinates of its picture.

// Points are ordered as a page is read: by row, and then by column.
pub data Point { row: u8, column: u8 }

pub Point is Ordered

// The first and last columns are the banks.
pub data Lake { width: u8, height: u8 } where width >= 3 and height >= 1

pub Lake is Shown {
  fn text(self) -> Text { "{@width}x{@height}" }
}

pub Lake is FromText {
  misfit = "must be a size from 3x1 to 255x255"

  fn read(text: Str) -> Lake? {
    (columns, rows) = text.cut('x')
    width = try u8.of(try columns.to_u64())
    height = try u8.of(try (try rows).to_u64())
    if width >= 3 and height >= 1 { Lake { width, height } } else { none }
  }
}

pub type Length = Int where 1 <= it <= 255

// A straight stretch that a plank lies on, or might. It runs east or south from `from`.
pub data Span { from: Point, to: Point }
  where (from.row == to.row and from.column < to.column)
    or (from.column == to.column and from.row < to.row)

// The pontoons are in order, and include the start and the goal. What's left of a game is a puzzle
// too, whose start is wherever she now stands.
pub data Puzzle { lake: Lake, start: Point, goal: Point, pontoons: List<Point>, planks: List<Span> }

pub data Move { lift: Span, lay: Span }

pub fn Lake.bank_to_bank(self) -> Int { Int(@width) - 1 }

// Says whether a pontoon is the start or the goal, or holds up a plank.
pub fn Puzzle.depends_on(self, pontoon: Point) -> Bool {
  pontoon == @start or pontoon == @goal or @planks.any(plank => plank.ends_at(pontoon))
}

// The points may come in either order. They have to differ, and share a row or a column.
pub fn Span.between(a: Point, b: Point) -> Span {
  if a < b { Span { from: a, to: b } } else { Span { from: b, to: a } }
}

pub fn Span.length(self) -> Length {
  claim result == max(Int(@to.row) - Int(@from.row), Int(@to.column) - Int(@from.column))

  Int(@to.row) - Int(@from.row) + Int(@to.column) - Int(@from.column)
}

pub fn Span.runs_east(self) -> Bool { @from.row == @to.row }

pub fn Span.ends_at(self, point: Point) -> Bool { @from == point or @to == point }

// A span doesn't pass over its own ends.
pub fn Span.passes_over(self, point: Point) -> Bool {
  claim result
    == (@from.row <= point.row <= @to.row
      and @from.column <= point.column <= @to.column
      and point != @from
      and point != @to)

  if @runs_east() {
    point.row == @from.row and @from.column < point.column < @to.column
  } else {
    point.column == @from.column and @from.row < point.row < @to.row
  }
}

// Says whether two planks would cross, or lie on top of each other for any distance.
pub fn Span.collides_with(self, other: Span) -> Bool {
  claim if self == other { result }
  claim every point: Point {
    if @passes_over(point) and other.passes_over(point) { result }
  }

  // Nothing else counts as a collision, which would hide a move and so raise a par.
  claim result == any place: HalfStep { lies_over(self, place) and lies_over(other, place) }

  spec (row, column) = (max(@from.row, other.from.row), max(@from.column, other.from.column))
  spec meeting = HalfStep {
    row: 2 * row + Int(not @runs_east() and not other.runs_east()),
    column: 2 * column + Int(@runs_east() and other.runs_east()),
  }

  columns_overlap = @from.column < other.to.column and other.from.column < @to.column
  rows_overlap = @from.row < other.to.row and other.from.row < @to.row
  collides = match (@runs_east(), other.runs_east()) {
    (true, true) => @from.row == other.from.row and columns_overlap
    (false, false) => @from.column == other.from.column and rows_overlap
    else => columns_overlap and rows_overlap
  }

  prove if collides { lies_over(self, meeting) and lies_over(other, meeting) }
  collides
}

// A place on a grid that's twice as fine as the points', so that even the shortest span has one.
spec data HalfStep { row: Int, column: Int }

spec fn lies_over(span: Span, place: HalfStep) -> Bool {
  (place.row == 2 * span.from.row and 2 * span.from.column < place.column < 2 * span.to.column)
    or (place.column == 2 * span.from.column and 2 * span.from.row < place.row < 2 * span.to.row)
}
