// Draws a puzzle as text, and names its points as the picture's margins do.
import ./puzzle { Point, Puzzle, Span }

// A character is about twice as tall as it's wide, so these make the grid look square.
pub const column_pitch = 4
pub const row_pitch = 2

pub const margin_width = 5

pub fn draw(puzzle: Puzzle) -> Text {
  var canvas = empty_lake(puzzle.lake.width, puzzle.lake.height)
  for plank in puzzle.planks {
    for y in y_of(plank.from)..=y_of(plank.to) {
      canvas[y][x_of(plank.from)..x_of(plank.to) + 1].fill(
        if plank.runs_east() { '=' } else { '|' }
      )
    }
  }

  for point in puzzle.pontoons {
    symbol: u8 = if point == puzzle.start { '@' } else if point == puzzle.goal { 'X' } else { 'O' }
    canvas[y_of(point)][x_of(point)] = symbol
  }

  var text = "{top_margin(puzzle.lake.width)}\n"
  for y, line in canvas { text.add("{side_margin(y)}{line.utf8_lossy()}\n") }
  text
}

pub fn top_margin(width: Int) -> Text {
  var text = "   "
  for column in 0..width { text.add(column_name(column).pad_start(column_pitch)) }
  text
}

// What comes before a line of the canvas.
pub fn side_margin(y: Int) -> Text {
  label = if y % row_pitch == 0 { "{y / row_pitch + 1}" } else { "" }
  "{label}  ".pad_start(margin_width)
}

// As in B2-D2.
pub fn span_name(span: Span) -> Text { "{point_name(span.from)}-{point_name(span.to)}" }

fn point_name(point: Point) -> Text { "{column_name(point.column)}{Int(point.row) + 1}" }

// Columns go A to Z and then AA, AB and so on, as in a spreadsheet.
fn column_name(column: Int) -> Text {
  letter = Char('A' + u8(column % 26))
  if column < 26 { "{letter}" } else { "{column_name(column / 26 - 1)}{letter}" }
}

// Each bank is two characters thick, so the canvas has one to spare on either side.
fn empty_lake(width: Int, height: Int) -> List<List<u8>> {
  with_points = "##{"   ~".repeat(width - 2)}   ##"
  between_points = with_points.replace("~", " ")
  List.filled_by(row_pitch * (height - 1) + 1, y => {
    if y % row_pitch == 0 { copy with_points.bytes } else { copy between_points.bytes }
  })
}

pub fn x_of(point: Point) -> Int { column_pitch * Int(point.column) + 1 }
pub fn y_of(point: Point) -> Int { row_pitch * Int(point.row) }
