// Reads a picture back into a puzzle. It may have been edited, so every mark is checked.
import ./picture { column_pitch, margin_width, row_pitch, x_of, y_of }
import ./puzzle { Lake, Point, Puzzle, Span }
import ./rules { is_in_order, is_laid_out, is_well_made }
import ./unreadable { Line, Problem }

// `top` has the column letters, and `body` is the lines below it, without trailing spaces.
pub fn read(top: Line, body: [Line]) -> Puzzle {
  claim if succeeds { is_well_made(result) }

  lake = read_margins(top, body)
  for y in 0..body.size { check_marks(lake, body, y) }
  for y in 0..body.size { check_planks(body, y) }

  pontoons = find_pontoons(lake, body)
  start = sole_pontoon(body, pontoons, 0) else fail top.fault(:no_walker)
  goal = sole_pontoon(body, pontoons, lake.width - 1) else fail top.fault(:no_goal)
  Puzzle { lake, start, goal, pontoons, planks: find_planks(lake, body, pontoons) }
}

fn read_margins(top: Line, body: [Line]) -> Lake {
  columns = top.text.words().count()
  if top.text != picture.top_margin(columns) { fail top.fault(:wrong_margin) }
  width = u8.of(columns) else fail top.fault(:wrong_size)
  if width < 3 or body.is_empty() { fail top.fault(:wrong_size) }

  var height: u8 = 1
  for y, line in body {
    if not line.text.has('#') { fail line.fault(:unknown_line) }
    if not line.text.starts_with(picture.side_margin(y)) { fail line.fault(:wrong_margin) }
    height = u8.of(y / row_pitch + 1) else fail line.clash(top, :wrong_size)

    // The east bank is two characters thick, and the first is below its letter.
    if line.text.size != top.text.size + 1 { fail line.clash(top, :wrong_width) }
  }

  if body.size % row_pitch == 0 { fail body[body.size - 1].fault(:missing_row) }
  Lake { width, height }
}

// Fails unless each mark on that line is one that its place can have.
fn check_marks(lake: Lake, body: [Line], y: Int) {
  (west, east) = (x_of(Point { row: 0, column: 0 }), x_of(Point { row: 0, column: lake.width - 1 }))
  is_on_row = y % row_pitch == 0
  for x, mark in body[y].text.bytes[margin_width..] {
    is_on_column = (x - west) % column_pitch == 0
    is_on_bank = x <= west or x >= east
    belongs = match mark {
      '#' => is_on_bank
      '@' => is_on_row and x == west
      'X' => is_on_row and x == east
      'O' => not is_on_bank and is_on_row and is_on_column
      '=' => not is_on_bank and is_on_row
      '|' => not is_on_bank and is_on_column
      '~' | ' ' => not is_on_bank
      else => false
    }

    if not belongs {
      fail body[y].fault(if is_on_bank { :wrong_bank } else { :stray_mark })
    }
  }
}

// Fails unless each piece of a plank on that line has more of it, or a pontoon, on both sides.
fn check_planks(body: [Line], y: Int) {
  for x, mark in body[y].text.bytes[margin_width..] {
    for step in [-1, 1] {
      if mark == '=' and bad_joint(mark, mark_at(body, y, x + step)) is some(problem) {
        fail body[y].fault(problem)
      }

      if mark == '|' and bad_joint(mark, mark_at(body, y + step, x)) is some(problem) {
        neighbor = body.get(y + step) else fail body[y].fault(problem)
        fail neighbor.clash(body[y], problem)
      }
    }
  }
}

fn bad_joint(piece: u8, next: u8?) -> Problem? {
  if next == piece or is_pontoon(next) { return none }
  if next is some('=' | '|') { :crossed_planks } else { :loose_plank }
}

fn find_pontoons(lake: Lake, body: [Line]) -> List<Point> {
  claim is_in_order(result)
  claim every point: Point { result.has(point) == shows_pontoon(lake, body, point) }

  var pontoons = List<Point>()
  for row in 0..lake.height {
    for column in 0..lake.width {
      invariant every point: Point {
        is_done = point.row < row or (point.row == row and point.column < column)
        pontoons.has(point) == (shows_pontoon(lake, body, point) and is_done)
      }

      point = Point { row: u8(row), column: u8(column) }
      if shows_pontoon(lake, body, point) { pontoons.push(point) }
    }
  }

  pontoons
}

// Returns none if that bank has no pontoon, and fails if it has several.
fn sole_pontoon(body: [Line], pontoons: [Point], bank: u8) -> Point? {
  claim if succeeds and result is some(sole) {
    pontoons.has(sole) and every point in pontoons { (point.column == bank) == (point == sole) }
  }

  found = pontoons.filter(point => point.column == bank)
  if found is [first, second, ..] {
    fail body[y_of(second)].clash(body[y_of(first)], :wrong_bank)
  }

  found.first()
}

// The planks have been checked, so each one that leaves a pontoon runs on to another.
fn find_planks(lake: Lake, body: [Line], pontoons: [Point]) -> List<Span> {
  proved require is_in_order(pontoons)
  proved require every point: Point { pontoons.has(point) == shows_pontoon(lake, body, point) }
  claim is_laid_out(pontoons, result)

  var planks = List<Span>()
  for at, from in pontoons {
    invariant every plank in planks {
      shows_plank(lake, body, plank) and pontoons[..at].has(plank.from)
    }

    invariant every i in 0..planks.size {
      every j in 0..i { planks[i] != planks[j] }
    }

    if mark_at(body, y_of(from), x_of(from) + 1) == '=' {
      planks.push(follow(lake, body, from, '='))
    }

    if mark_at(body, y_of(from) + 1, x_of(from)) == '|' {
      planks.push(follow(lake, body, from, '|'))
    }
  }

  prove every i in 0..planks.size {
    every j in 0..i { not planks[i].collides_with(planks[j]) }
  } by {
    are_apart(lake, body, planks[i], planks[j])
  }

  planks
}

// Goes east along a plank of `=`, or south along one of `|`.
fn follow(lake: Lake, body: [Line], from: Point, piece: u8) -> Span {
  proved require shows_pontoon(lake, body, from) and piece is '=' | '|'
  claim result.from == from and piece_of(result) == piece and shows_plank(lake, body, result)

  var to = from
  loop {
    invariant from <= to
      and if piece == '=' { to.row == from.row } else { to.column == from.column }
    invariant every point: Point {
      if from.row <= point.row <= to.row and from.column <= point.column <= to.column {
        point == from or mark_on(body, point) == piece
      }
    }

    if piece == '=' { to.column += 1 } else { to.row += 1 }
    if mark_on(body, to) != piece { break }
  }

  if not shows_pontoon(lake, body, to) { panic("a plank that was checked ends at a pontoon") }
  Span { from, to }
}

spec fn piece_of(plank: Span) -> u8 {
  if plank.runs_east() { '=' } else { '|' }
}

spec fn shows_plank(lake: Lake, body: [Line], plank: Span) -> Bool {
  shows_pontoon(lake, body, plank.from)
    and shows_pontoon(lake, body, plank.to)
    and every point: Point {
      if plank.passes_over(point) { mark_on(body, point) == piece_of(plank) }
    }
}

// A point has just one mark, so a picture can't show two planks that cross or overlap.
proof fn are_apart(lake: Lake, body: [Line], a: Span, b: Span) {
  require shows_plank(lake, body, a), shows_plank(lake, body, b), a != b
  claim not a.collides_with(b)

  spec corner = Point {
    row: max(a.from.row, b.from.row),
    column: max(a.from.column, b.from.column),
  }

  prove a.runs_east() == b.runs_east() or not (a.passes_over(corner) and b.passes_over(corner))
  prove not (a.passes_over(b.from)
    or a.passes_over(b.to)
    or b.passes_over(a.from)
    or b.passes_over(a.to))
}

fn shows_pontoon(lake: Lake, body: [Line], point: Point) -> Bool {
  point.row < lake.height and point.column < lake.width and is_pontoon(mark_on(body, point))
}

fn is_pontoon(mark: u8?) -> Bool { mark is some('O' | '@' | 'X') }

fn mark_on(body: [Line], point: Point) -> u8? { mark_at(body, y_of(point), x_of(point)) }

// Returns none outside the picture.
fn mark_at(body: [Line], y: Int, x: Int) -> u8? { (try body.get(y)).text.get(margin_width + x) }
