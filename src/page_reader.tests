import ./climb { Tally }
import ./helpers/reading { move, read_picture }
import ./helpers/samples { crossroads, leapfrog }
import ./picture
import ./unreadable { Problem, Unreadable }

test "each heading goes with the picture after it, and each move with the one before" {
  text = """
    Puzzle 7: par 3

    {crossroads}
    {leapfrog}

    {legend}
    Seed: 1. Arrangements tested: 1,000. Too big to search: 12.
      1. lift B1-B3, lay B3-D3
    lift A3-B3, lay D3-E3
    Puzzle 7: par 0
    {leapfrog}
    """
  moves = [move("B1-B3", "B3-D3"), move("A3-B3", "D3-E3")]
  expect read(text) == [
    Page { heading_par: "3", puzzle: read_picture(crossroads), moves: [] },
    Page { heading_par: none, puzzle: read_picture(leapfrog), moves },
    Page { heading_par: "0", puzzle: read_picture(leapfrog), moves: [] },
  ]
}

test "what's ignored may come anywhere, even inside a picture" {
  text = "Puzzle 1: par 2\n{leapfrog}\nlift B1-B3, lay B3-D3\n"
  ending = each("\r\n", "  \r\n", "\r \t\n", "\n\n \n", "\n{legend} \n", "\nSeed: 1.\n")
  expect read("\u{feff}{text.replace("\n", ending)}") == read(text)
}

test "the Seed: line may have any numbers, and stop at any period" (seed: u64, count: Size) {
  sentences = [
    "Seed: {seed}.",
    "Arrangements tested: {count.with_commas()}.",
    "Too big to search: {count}{"0".repeat(30)}.",
  ]
  expect read("{leapfrog}\n{sentences[..each(1..=3)].join(" ")}") == read(leapfrog)
}

test "any Seed: line that's printed is ignored" (seed: u64, tested: Size, too_big: Size) {
  line = wording.seed_line(seed, Tally { tested, too_big })
  expect read("{leapfrog}\n{line}") == read(leapfrog)
}

test "any other Seed: line is named" {
  line = each(
    "Seed:",
    "Seed: 1",
    "Seed:1.",
    "Seed: .",
    "Seed: one.",
    "Seed: 1..",
    "Seed: 1. Thanks.",
    "Seed: 1. Too big to search: 12.",
    "Seed: 1. Arrangements tested: 1,000",
    "Seed: 1. Arrangements tested: 1,.",
    "Seed: 1. Arrangements tested: 1,000.1.",
    "Seed: 1. Arrangements tested: 1,000. Too big to search: 12. Seed: 2.",
  )
  expect fault_in("{leapfrog}\n\n{line}\n") == Unreadable { problem: :bad_seed_line, line: 8 }
}

test "a move may be in either case, with either end first, and any indent and number" {
  line = each(
    "lift b3-b1, lay d3-b3",
    "LIFT B1-B3, LAY B3-D3",
    "\tLift B1-b3, Lay d3-B3",
    "1000. lift B1-B3, lay B3-D3",
    "      0.  lift B1-B3, lay B3-D3",
  )
  expect read("{leapfrog}\n{line}")[0].moves == [move("B1-B3", "B3-D3")]
}

test "every point's name reads back" {
  (lake, line) = (Lake { width: 255, height: 255 }, Line { number: 1, text: "" })
  for at in 1..255 {
    for to in [Point { row: 0, column: u8(at) }, Point { row: u8(at), column: 0 }] {
      named = Span { from: Point { row: 0, column: 0 }, to }
      expect read_span(picture.span_name(named).lower_ascii(), lake, line) == named
    }
  }
}

expect par_in("Puzzle 1: par 0024") == "24"
expect par_in("Puzzle 1: par 99999999999999999999") == "99999999999999999999"

test "a file with no picture is unreadable" {
  expect read(each("", "\n \n", "{legend}\nSeed: 1.\n")) fails NoPicture {}
}

fn fault_in(text: Str) -> Unreadable {
  _ = read(text) catch Unreadable(fault) { return fault }
  panic("that was read")
}

test "a line that's out of place is named" {
  (text, problem, line) = each<(Text, Problem, Int)>(
    ("Puzzle 1: par 2", :lone_heading, 1),
    ("{leapfrog}\n\nPuzzle 2: par 2\n", :lone_heading, 8),
    ("Puzzle 1: par 2\nPuzzle 2: par 2\n{leapfrog}", :lone_heading, 1),
    ("{leapfrog}\nPuzzle 2: par 2\nlift A3-B3, lay C1-D1\n{leapfrog}", :lone_heading, 7),
    ("\nlift A3-B3, lay C1-D1\n{leapfrog}", :lone_move, 2),
    ("Puzzle 1: par -2\n{leapfrog}", :bad_heading, 1),
    ("Puzzle: par 2\n{leapfrog}", :bad_heading, 1),
    ("Dear author,\n{leapfrog}", :unknown_line, 1),
    ("Puzzle 1: par 2\n{leapfrog.cut('\n').1 else ""}", :unknown_line, 2),
    ("{leapfrog}\nThanks", :unknown_line, 7),
    ("{leapfrog}\nlift A3-B3, lay C1-D1\n     ##               ##", :unknown_line, 8),
  )
  expect fault_in(text) == Unreadable { problem, line }
}

test "a move that's mistyped is named" {
  line = each(
    "lift A3-B3",
    "lift A3-B3 lay C1-D1",
    "lift A3-B3, lay C1-D1.",
    "lift A3, lay C1-D1",
    "lift A3-B3-C3, lay C1-D1",
    "lift 3-B3, lay C1-D1",
    "lift A-B3, lay C1-D1",
    "lift A+3-B3, lay C1-D1",
    "lift É3-B3, lay C1-D1",
    "1 lift A3-B3, lay C1-D1",
    "then lift A3-B3, lay C1-D1",
  )
  expect fault_in("{leapfrog}\n{line}") == Unreadable { problem: :bad_move, line: 7 }
}

test "a span has to be along a row or a column of the lake" {
  far = ["B1-B{"9".repeat(30)}", "B1-{"Z".repeat(30)}1"]
  name = each(each(["B1-C2", "B1-B1", "B0-B1", "B3-B4", "E3-F3", "A1-AA1"], far))
  line = each("lift {name}, lay C1-D1", "lift A3-B3, lay {name}")
  expect fault_in("{leapfrog}\n{line}") == Unreadable { problem: :bad_span, line: 7 }
}

test "no damage makes it panic" (at: u8, removed: u8, added: Text) {
  text = "Puzzle 1: par 2\n{leapfrog}\n  1. lift B1-B3, lay B3-D3\n{crossroads}"
  _ = read("{text[..at]}{added}{text[Int(at) + removed % 8..]}") catch _ { [] }
}

// This has every kind of line that's printed.
fn full_page() -> Text {
  """
    Puzzle 1: par 2

    {leapfrog}

      1. lift B1-B3, lay B3-D3

    {legend}
    Seed: 1. Arrangements tested: 1,000. Too big to search: 12.

    """
}

// Counts the words that moves and headings begin with, so it knows nothing of lines.
fn expect_none_passed_over(text: Str) {
  pages = read(text) catch _ { return }
  expect pages.sum(page => page.moves.size) == text.lower_ascii().count("lift")
  expect pages.count(page => page.heading_par is not none) == text.count("Puzzle")
}

test "wherever a move or a heading is pasted, it's read or else the file is refused" {
  booklet = full_page()
  glue = each("", " ", "\t", "\r", "\u{feff}", "\n")
  pasted = each<Text>("lift A3-B3, lay D3-E3", "2. LIFT A3-B3, LAY D3-E3", "Puzzle 2: par 9")
  for at in 0..=booklet.size {
    for rest in ["", "\n{leapfrog}", booklet[at..]] {
      expect_none_passed_over("{booklet[..at]}{glue}{pasted}{rest}")
    }
  }
}

// An empty file that's joined on leaves only its mark, so a line can begin with several.
type MarkCount = Int where 0 <= it <= 3

test "byte order marks at the start of any lines change nothing" (marks: [MarkCount; 30]) {
  booklet = full_page().repeat(2)
  var marked = ""
  for at, line in booklet.lines() { marked.add("{"\u{feff}".repeat(marks[at])}{line}\n") }
  expect read(marked) == read(booklet)
  expect fault_in("{marked}\u{feff}Thanks") == fault_in("{booklet}Thanks")
}
