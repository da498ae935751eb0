// Reads pages as the program prints them, along with any moves that a reader has added.
import ./picture_reader
import ./puzzle { Lake, Move, Point, Puzzle, Span }
import ./rules { is_well_made }
import ./unreadable { Line, NoPicture }
import ./wording { Figure, before_lay, before_lift, before_number, before_par, legend }

// The heading's par is kept as digits without leading zeros, since it may be too large for an Int.
pub data Page { heading_par: Text?, puzzle: Puzzle, moves: List<Move> }

// What a line seems to be meant as. It may still be mistyped.
type Kind = heading | top_margin | move | other

// These words give a line away, whatever comes after them.
const heading_word = before_number.trim_end()
const move_word = before_lift.trim_end()
const seed_word = Figure.seed.label.trim_end()

pub fn read(text: Str) -> List<Page> {
  claim if succeeds {
    every page in result { is_well_made(page.puzzle) }
  }

  cleaned = text.replace("\r", "")
  lines = lines_that_count(cleaned)
  if lines.is_empty() { fail NoPicture {} }

  var pages = List<Page>(), at = 0
  while at < lines.size { pages.push(read_page(lines, edit at)) }
  pages
}

fn lines_that_count(text: Str) -> List<Line> {
  var lines = List<Line>()
  for index, whole in text.lines() {
    line = Line { number: index + 1, text: without_byte_order_marks(whole).trim_end() }
    if line.text.is_empty() or is_legend(line.text) or is_seed_line(line.text) { continue }
    if line.text.starts_with(seed_word) { fail line.fault(:bad_seed_line) }
    lines.push(line)
  }

  lines
}

// Each of several files that were joined may have begun with one, even an empty file.
fn without_byte_order_marks(line: Str) -> Str {
  var rest = line
  while rest.strip_prefix("\u{feff}") is some(after) { rest = after }
  rest
}

const legend_with_blank_water = legend.replace("~", " ")

fn is_legend(line: Str) -> Bool { line == legend or line == legend_with_blank_water }

// It has to be worded as it's printed, so that nothing can hide in it. It may stop at any period.
fn is_seed_line(line: Str) -> Bool {
  var rest = line
  for figure in Figure.all {
    labeled = rest.strip_prefix(figure.label) else return false
    (number, some(after)) = labeled.cut('.') else return false
    if not number.split(',').all(is_number) { return false }
    if after.is_empty() { return true }
    rest = after
  }

  false
}

// Reads the page that begins at that line, and moves on to the next.
fn read_page(lines: [Line], edit at: Int) -> Page {
  claim if succeeds { is_well_made(result.puzzle) }

  var heading_par: Text? = none
  if kind_of(lines[at]) is :heading {
    heading = lines[at]
    heading_par = par_in(heading.text) else fail heading.fault(:bad_heading)
    at += 1
    if at == lines.size or kind_of(lines[at]) is :heading | :move {
      fail heading.fault(:lone_heading)
    }
  }

  top = lines[at]
  if kind_of(top) is :move { fail top.fault(:lone_move) }
  if kind_of(top) is :other { fail top.fault(:unknown_line) }
  at += 1
  drawn = picture_reader.read(top, run_of(:other, lines, edit at))
  moves = run_of(:move, lines, edit at).map(line => read_move(line, drawn.lake))
  Page { heading_par, puzzle: drawn, moves }
}

// Returns the lines of that kind from there on, and moves past them.
fn run_of(kind: Kind, lines: [Line], edit at: Int) -> [Line] {
  first = at
  while at < lines.size and kind_of(lines[at]) == kind { at += 1 }
  lines[first..at]
}

fn kind_of(line: Line) -> Kind {
  if line.text.starts_with(heading_word) { return :heading }
  if line.text.trim_start().starts_with("A ") { return :top_margin }
  if line.text.lower_ascii().contains(move_word) { :move } else { :other }
}

fn par_in(heading: Str) -> Text? {
  numbers = try heading.strip_prefix(before_number)
  (number, some(par)) = numbers.cut_text(before_par) else return none
  if not is_number(number) or not is_number(par) { return none }
  par[min(par.skip(0, "0"), par.size - 1)..]
}

fn read_move(line: Line, lake: Lake) -> Move {
  text = without_number(line.text).lower_ascii()
  spans = text.strip_prefix(before_lift) else fail line.fault(:bad_move)
  (lift, some(lay)) = spans.cut_text(before_lay) else fail line.fault(:bad_move)
  Move { lift: read_span(lift, lake, line), lay: read_span(lay, lake, line) }
}

fn without_number(move: Str) -> Str {
  (number, rest) = move.trim_start().cut('.')
  if is_number(number) and rest is some(words) { words.trim_start() } else { move.trim_start() }
}

fn read_span(name: Str, lake: Lake, line: Line) -> Span {
  (first, some(second)) = name.cut('-') else fail line.fault(:bad_move)
  (a, b) = (read_point(first, lake, line), read_point(second, lake, line))
  if (a.row == b.row) == (a.column == b.column) { fail line.fault(:bad_span) }
  Span.between(a, b)
}

const letters = ascii_set_where(c => c is 'a'..='z')

// The name is in lower case, as in b2 or ac12.
fn read_point(name: Str, lake: Lake, line: Line) -> Point {
  split = name.skip(0, letters)
  if split == 0 or not is_number(name[split..]) { fail line.fault(:bad_move) }

  // Both of these count from 1.
  row = name[split..].to_int() else fail line.fault(:bad_span)
  if not 1 <= row <= lake.height { fail line.fault(:bad_span) }
  var column = 0
  for letter in name[..split].bytes {
    column = 26 * column + Int(letter - 'a') + 1
    if column > lake.width { fail line.fault(:bad_span) }
  }

  Point { row: u8(row - 1), column: u8(column - 1) }
}

fn is_number(text: Str) -> Bool {
  not text.is_empty() and text.bytes.all(byte => byte.is_digit())
}
