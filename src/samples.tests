// Reads pictures and names back, so that tests can be written in them and can check what's printed.
import random
import ./brief { Brief, Stock }
import ./draft
import ./plain
import ./puzzle { Lake, Move, Point, Puzzle, Span }

// Its par is 2.
pub const leapfrog = """
        A   B   C   D   E
    1  ##   O===O   O   ##
       ##   |           ##
    2  ##   |   ~   ~   ##
       ##   |           ##
    3  #@===O   ~   O   X#
  """

// Its par is 3, since the long plank can't go from B2 to E2 until C1-C3 is out of the way.
pub const crossroads = """
        A   B   C   D   E
    1  ##   O===O   ~   ##
       ##       |       ##
    2  #@===O   |   ~   X#
       ##   |   |       ##
    3  ##   |   O   ~   ##
       ##   |           ##
    4  ##   |   ~   ~   ##
       ##   |           ##
    5  ##   O   ~   O   ##
  """

// README.md's puzzle, whose par is 24, and its printed solution.
pub const winding = """
        A   B   C   D   E   F   G
    1  ##   ~   O   O   O   O   ##
       ##       |           |   ##
    2  ##   O   |   O   ~   |   ##
       ##       |           |   ##
    3  ##   O   O   O   O   |   X#
       ##                   |   ##
    4  ##   O   ~   O   ~   O   ##
       ##                       ##
    5  #@===O   O   ~   ~   O   ##
  """

pub const winding_moves = """
    1. lift A5-B5, lay B4-B5
    2. lift B4-B5, lay B3-B4
    3. lift B3-B4, lay B3-C3
    4. lift B3-C3, lay C3-D3
    5. lift C1-C3, lay C3-C5
    6. lift C3-D3, lay D2-D3
    7. lift D2-D3, lay D1-D2
    8. lift D1-D2, lay D1-E1
    9. lift D1-E1, lay E1-F1
   10. lift E1-F1, lay F4-F5
   11. lift F1-F4, lay C5-F5
   12. lift C3-C5, lay D4-F4
   13. lift C5-F5, lay F1-F4
   14. lift F4-F5, lay E1-F1
   15. lift D4-F4, lay E1-E3
   16. lift E1-F1, lay F4-F5
   17. lift F1-F4, lay C5-F5
   18. lift F4-F5, lay B5-C5
   19. lift B5-C5, lay B4-B5
   20. lift B4-B5, lay B3-B4
   21. lift B3-B4, lay B3-C3
   22. lift B3-C3, lay C3-D3
   23. lift C3-D3, lay D3-E3
   24. lift E1-E3, lay E3-G3
  """

// Its par is 5.
pub const horseshoe = """
        A   B   C   D   E
    1  ##   O=======O   ##
       ##               ##
    2  ##   O   ~   O   ##
       ##               ##
    3  #@===O   ~   O   X#
  """

pub const horseshoe_moves = """
    1. lift A3-B3, lay B2-B3
    2. lift B2-B3, lay B1-B2
    3. lift B1-D1, lay B2-D2
    4. lift B1-B2, lay D2-D3
    5. lift D2-D3, lay D3-E3
  """

pub fn read_picture(picture: Str) -> Puzzle {
  lines = picture.lines()
  lake = Lake { width: u8(lines[0].words().count()), height: u8(lines.size / 2) }
  var pontoons = List<Point>(), planks = List<Span>(), starts = List<Point>(), goals = List<Point>()
  for row in 0..Int(lake.height) {
    for column in 0..Int(lake.width) {
      (y, x) = (1 + 2 * row, 6 + 4 * column)
      if lines[y][x] is not '@' | 'X' | 'O' { continue }
      here = Point { row: u8(row), column: u8(column) }
      pontoons.push(here)
      if lines[y][x] == '@' { starts.push(here) }
      if lines[y][x] == 'X' { goals.push(here) }

      var across = 1, down = 1
      while lines[y][x + across] == '=' { across += 1 }
      while y + down < lines.size and lines[y + down][x] == '|' { down += 1 }
      if across > 1 {
        planks.push(Span { from: here, to: Point { ..here, column: u8(column + across / 4) } })
      }

      if down > 1 {
        planks.push(Span { from: here, to: Point { ..here, row: u8(row + down / 2) } })
      }
    }
  }

  ([start], [goal]) = (starts, goals) else panic("a picture has one walker and one goal")
  Puzzle { lake, start, goal, pontoons, planks }
}

// Reads a name such as B2 or AC12.
pub fn point(name: Str) -> Point {
  letters = name.bytes.count(byte => byte.is_letter())
  row = name[letters..].to_int() else panic("a point is letters and a number")
  Point { row: u8(row - 1), column: u8(column_named(name[..letters])) }
}

fn column_named(letters: Str) -> Int {
  var number = 0
  for letter in letters.bytes { number = 26 * number + Int(letter - 'A') + 1 }
  number - 1
}

// Reads a picture, and checks that its margins name its points and that it has no stray marks.
pub fn read_strictly(picture: Str) -> Puzzle {
  drawn = read_picture(picture)
  lines = picture.lines()
  expect lines.size == 2 * Int(drawn.lake.height)
  expect lines[0].size == 3 + 4 * Int(drawn.lake.width)
  for column in 0..Int(drawn.lake.width) {
    expect column_named(lines[0][3 + 4 * column..7 + 4 * column].trim_start()) == column
  }

  features = features_of(drawn)
  for y, line in lines[1..] {
    expect line[..5].trim() == if y % 2 == 0 { "{y / 2 + 1}" } else { "" }
    expect line[5..].bytes == List.filled_by(4 * Int(drawn.lake.width) - 1, x => {
      features.get((y, x - 1)) else background(drawn.lake, y, x - 1)
    })
  }

  drawn
}

// A point is at twice its row, and four times its column.
fn features_of(drawn: Puzzle) -> Map<(Int, Int), u8> {
  var features = Map<(Int, Int), u8>()
  for plank in drawn.planks {
    (y, x) = (2 * Int(plank.from.row), 4 * Int(plank.from.column))
    for across in x + 1..4 * Int(plank.to.column) { features[(y, across)] = '=' }
    for down in y + 1..2 * Int(plank.to.row) { features[(down, x)] = '|' }
  }

  for pontoon in drawn.pontoons {
    features[(2 * Int(pontoon.row), 4 * Int(pontoon.column))] = if pontoon == drawn.start {
      '@'
    } else if pontoon == drawn.goal {
      'X'
    } else {
      'O'
    }
  }

  features
}

fn background(lake: Lake, y: Int, x: Int) -> u8 {
  if x <= 0 or x >= 4 * lake.bank_to_bank() { return '#' }
  if y % 2 == 0 and x % 4 == 0 { '~' } else { ' ' }
}

// How many spans the puzzle's planks could lie on.
pub fn span_count(given: Puzzle) -> Int {
  gaps(given.pontoons).count(gap => given.planks.any(plank => plank.length() == gap.length()))
}

// Reads a name such as B2-D2.
pub fn span(name: Str) -> Span {
  (from, some(to)) = name.cut('-') else panic("a span has two ends")
  Span { from: point(from), to: point(to) }
}

pub fn move(lift: Str, lay: Str) -> Move { Move { lift: span(lift), lay: span(lay) } }

// Every span from a pontoon to another, with none in between.
pub fn gaps(pontoons: [Point]) -> List<Span> {
  var found = List<Span>()
  for from in pontoons {
    for to in pontoons {
      if from < to and (from.row == to.row or from.column == to.column) {
        found.push(Span { from, to })
      }
    }
  }

  found.filter(gap => not pontoons.any(pontoon => gap.passes_over(pontoon)))
}

// Every stretch of a row or a column, whatever is at its ends or in between.
pub fn all_spans(lake: Lake) -> List<Span> {
  var found = List<Span>()
  for row in 0..lake.height {
    for column in 0..lake.width {
      from = Point { row: u8(row), column: u8(column) }
      for east in column + 1..lake.width {
        found.push(Span { from, to: Point { ..from, column: u8(east) } })
      }

      for south in row + 1..lake.height {
        found.push(Span { from, to: Point { ..from, row: u8(south) } })
      }
    }
  }

  found
}

// Scatters pontoons and up to four planks over a small lake. The result may have no solution.
pub fn scattered(seed: Int) -> Puzzle {
  var rng = random.new(seed)
  lake = Lake { width: u8(rng.between(3, 7)), height: u8(rng.between(1, 5)) }
  start = Point { row: u8(rng.below(lake.height)), column: 0 }
  goal = Point { row: u8(rng.below(lake.height)), column: lake.width - 1 }
  var pontoons: List<Point> = [start, goal]
  for row in 0..lake.height {
    for column in 1..lake.width - 1 {
      if rng.chance(0.6) { pontoons.push(Point { row: u8(row), column: u8(column) }) }
    }
  }

  // The start's gap goes first, since she can do nothing without a plank there.
  var candidates = gaps(pontoons), planks = List<Span>()
  rng.shuffle(edit candidates)
  candidates.sort_by(gap => not gap.ends_at(start))
  for gap in candidates.first_items(rng.between(1, 4)) {
    if not planks.any(plank => plank.collides_with(gap)) { planks.push(gap) }
  }

  Puzzle { lake, start, goal, pontoons: pontoons.sorted(), planks }
}

// Returns a draft, and then changes to it, solvable or not. Those that add a pontoon are built on,
// so the searches grow.
pub fn wandering(brief: Brief, seed: Int) -> List<Puzzle> {
  var rng = random.new(seed), found = List<Puzzle>()
  while found.is_empty() { found.push(draft.draw(brief, edit rng) else continue) }
  var current = copy found[0]
  for _ in 0..500 {
    var changed = copy current
    if not plain.vary(edit changed, edit rng) { continue }
    if current.pontoons.size < changed.pontoons.size <= 32 { current = copy changed }
    found.push(changed)
  }

  found
}

pub fn with_goal_in(given: Puzzle, row: u8) -> Puzzle {
  goal = Point { ..given.goal, row }
  pontoons = given.pontoons.filter(pontoon => pontoon != given.goal) + [goal]
  Puzzle { ..given, goal, pontoons: pontoons.sorted() }
}

pub fn upside_down(given: Puzzle) -> Puzzle {
  lake = given.lake
  Puzzle {
    lake,
    start: reflect(given.start, lake),
    goal: reflect(given.goal, lake),
    pontoons: given.pontoons.map(pontoon => reflect(pontoon, lake)).sorted(),
    planks: given.planks.map(plank => {
      Span.between(reflect(plank.from, lake), reflect(plank.to, lake))
    }),
  }
}

fn reflect(given: Point, lake: Lake) -> Point {
  Point { ..given, row: lake.height - 1 - given.row }
}

// The lake stays as it is, so it has to have room.
pub fn lowered(given: Puzzle, rows: u8) -> Puzzle {
  Puzzle {
    lake: given.lake,
    start: point_below(given.start, rows),
    goal: point_below(given.goal, rows),
    pontoons: given.pontoons.map(pontoon => point_below(pontoon, rows)),
    planks: given.planks.map(plank => span_below(plank, rows)),
  }
}

pub fn lowered_moves(moves: [Move], rows: u8) -> List<Move> {
  moves.map(made => Move { lift: span_below(made.lift, rows), lay: span_below(made.lay, rows) })
}

fn span_below(given: Span, rows: u8) -> Span {
  Span { from: point_below(given.from, rows), to: point_below(given.to, rows) }
}

fn point_below(given: Point, rows: u8) -> Point { Point { ..given, row: given.row + rows } }

pub fn brief_of(width: u8, height: u8, take stock: Stock) -> Brief {
  Brief { lake: Lake { width, height }, stock }
}

pub fn briefs() -> List<Brief> {
  [
    brief_of(7, 5, [1, 2, 3]),
    brief_of(3, 1, [1]),
    brief_of(3, 1, [2]),
    brief_of(8, 1, [1, 5]),
    brief_of(15, 1, [3, 5]),  // She can't keep both planks all the way.
    brief_of(8, 9, [3, 5]),   // Every route has to go west at some point.
    brief_of(4, 9, [1, 7]),   // The long plank only fits north to south.
    brief_of(5, 3, [1, 1, 1, 1, 1, 1, 2, 2]),
    brief_of(255, 255, [127, 254]),
  ]
}

// On the most awkward of those lakes, about one attempt in 700 works out.
pub fn drafts_for(brief: Brief) -> List<Puzzle> {
  var rng = random.new(1), drafts = List<Puzzle>()
  for _ in 0..100_000 {
    drafts.push(draft.draw(brief, edit rng) else continue)
    if drafts.size == 50 { break }
  }

  expect drafts.size == 50
  drafts
}

// Checks what every puzzle that's made has to satisfy, whether or not it can be solved.
pub fn expect_well_made(made: Puzzle, lake: Lake, stock: [puzzle.Length]) {
  expect made.lake == lake
  expect made.planks.map(plank => plank.length()).sorted() == stock.sorted()
  expect made.pontoons.is_sorted() and Set.of(made.pontoons).size == made.pontoons.size
  expect made.pontoons.all(pontoon => pontoon.row < lake.height and pontoon.column < lake.width)
  expect made.pontoons.filter(pontoon => pontoon.column == 0) == [made.start]
  expect made.pontoons.filter(pontoon => pontoon.column == lake.width - 1) == [made.goal]
  allowed = gaps(made.pontoons)
  for i, plank in made.planks {
    expect allowed.has(plank) and not made.planks[..i].any(other => other.collides_with(plank))
  }
}
