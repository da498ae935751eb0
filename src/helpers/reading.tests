// Reads pictures and names back, so that tests can be written in them and can check what's printed.
// It shares no code with the program's own drawing and reading, so one slip can't change both.
import /src/puzzle { Lake, Move, Point, Puzzle, Span }

pub fn read_picture(picture: Str) -> Puzzle {
  lines = picture.lines()
  lake = Lake { width: u8(lines[0].words().count()), height: u8(lines.size / 2) }
  var pontoons = List<Point>(), planks = List<Span>(), starts = List<Point>(), goals = List<Point>()
  for row in 0..Int(lake.height) {
    for column in 0..Int(lake.width) {
      (y, x) = (1 + 2 * row, 6 + 4 * column)
      if lines[y][x] is not '@' | 'X' | 'O' { continue }
      here = Point { row: u8(row), column: u8(column) }
      pontoons.push(here)
      if lines[y][x] == '@' { starts.push(here) }
      if lines[y][x] == 'X' { goals.push(here) }

      var across = 1, down = 1
      while lines[y][x + across] == '=' { across += 1 }
      while y + down < lines.size and lines[y + down][x] == '|' { down += 1 }
      if across > 1 {
        planks.push(Span { from: here, to: Point { ..here, column: u8(column + across / 4) } })
      }

      if down > 1 {
        planks.push(Span { from: here, to: Point { ..here, row: u8(row + down / 2) } })
      }
    }
  }

  ([start], [goal]) = (starts, goals) else panic("a picture has one walker and one goal")
  Puzzle { lake, start, goal, pontoons, planks }
}

// Reads a picture, and checks that its margins name its points and that it has no stray marks.
pub fn read_strictly(picture: Str) -> Puzzle {
  drawn = read_picture(picture)
  lines = picture.lines()
  expect lines.size == 2 * Int(drawn.lake.height)
  expect lines[0].size == 3 + 4 * Int(drawn.lake.width)
  for column in 0..Int(drawn.lake.width) {
    expect column_named(lines[0][3 + 4 * column..7 + 4 * column].trim_start()) == column
  }

  features = features_of(drawn)
  for y, line in lines[1..] {
    expect line[..5].trim() == if y % 2 == 0 { "{y / 2 + 1}" } else { "" }
    expect line[5..].bytes == List.filled_by(4 * Int(drawn.lake.width) - 1, x => {
      features.get((y, x - 1)) else background(drawn.lake, y, x - 1)
    })
  }

  drawn
}

// A point is at twice its row, and four times its column.
fn features_of(drawn: Puzzle) -> Map<(Int, Int), u8> {
  var features = Map<(Int, Int), u8>()
  for plank in drawn.planks {
    (y, x) = (2 * Int(plank.from.row), 4 * Int(plank.from.column))
    for across in x + 1..4 * Int(plank.to.column) { features[(y, across)] = '=' }
    for down in y + 1..2 * Int(plank.to.row) { features[(down, x)] = '|' }
  }

  for pontoon in drawn.pontoons {
    features[(2 * Int(pontoon.row), 4 * Int(pontoon.column))] = if pontoon == drawn.start {
      '@'
    } else if pontoon == drawn.goal {
      'X'
    } else {
      'O'
    }
  }

  features
}

fn background(lake: Lake, y: Int, x: Int) -> u8 {
  if x <= 0 or x >= 4 * lake.bank_to_bank() { return '#' }
  if y % 2 == 0 and x % 4 == 0 { '~' } else { ' ' }
}

// Reads a name such as B2 or AC12.
pub fn point(name: Str) -> Point {
  letters = name.bytes.count(byte => byte.is_letter())
  row = name[letters..].to_int() else panic("a point is letters and a number")
  Point { row: u8(row - 1), column: u8(column_named(name[..letters])) }
}

fn column_named(letters: Str) -> Int {
  var number = 0
  for letter in letters.bytes { number = 26 * number + Int(letter - 'A') + 1 }
  number - 1
}

// Reads a name such as B2-D2.
pub fn span(name: Str) -> Span {
  (from, some(to)) = name.cut('-') else panic("a span has two ends")
  Span { from: point(from), to: point(to) }
}

pub fn move(lift: Str, lay: Str) -> Move { Move { lift: span(lift), lay: span(lay) } }
