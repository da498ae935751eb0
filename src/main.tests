// These run the real main, and believe only what it prints.
import random
import server/scenarios { CommandResult, run_command, write_file }
import ./helpers/expectations
import ./helpers/geometry
import ./helpers/reading
import ./helpers/samples { horseshoe, horseshoe_moves, winding, winding_moves }
import ./model

fn with_tool(scene: fn()) { scenarios.run(main, autostart: false, scene) }

fn read_move(line: Str) -> puzzle.Move {
  [_, "lift", lift, "lay", lay] = line.words().list() else panic("that isn't a move")
  reading.move(lift.trim_suffix(","), lay)
}

// Expects every page that's printed to be right, and returns each one's puzzle and par.
fn expect_right_pages(brief: Brief, options: Str) -> List<(puzzle.Puzzle, Int)> {
  stock = brief.stock.map(length => "{length}").join(" ")
  printed = run_command("{brief.lake} {stock} --solutions {options}")
  parts = printed.stdout.split_text("\n\n").list()
  expect printed.exit_code == 0 and parts.size % 3 == 1

  var pages = List<(puzzle.Puzzle, Int)>()
  for first in 0..parts.size - 1 by 3 {
    (heading, drawing, lines) = (parts[first], parts[first + 1], parts[first + 2].lines())
    drawn = reading.read_strictly(drawing)
    expectations.expect_well_made(drawn, brief.lake, brief.stock)
    par = model.fewest_moves(drawn) else panic("a printed puzzle has no solution")
    expect heading == "Puzzle {pages.size + 1}: par {par}" and lines.size == par
    for index, line in lines { expect line.trim_start().starts_with("{index + 1}. lift ") }
    moves = lines.map(read_move)
    expect model.outcome(drawn, moves) == :across
    referee.check_solution(drawn, moves)
    pages.push((drawn, par))
  }

  pages
}

fn expect_right_page(brief: Brief, options: Str) -> (puzzle.Puzzle, Int) {
  [page] = expect_right_pages(brief, "--count 1 {options}") else panic("that isn't one page")
  page
}

test "each printed picture has the stock, the printed par and the printed solution" with scenarios {
  brief = samples.brief_of(7, 5, [1, 2, 2, 3])
  with_tool(() => {
    pages = expect_right_pages(brief, "--tries 20000 --seed {each(1..4)}")
    expect pages.size == 3 and pages.all(((_, par)) => par >= 10)
  })
}

// The least par and spans are there so that each case stays as large as it's meant to be.
test "on an author's lakes, the plain model confirms the printed page" with scenarios {
  set_time_limit(120s)
  (brief, tries, least_par, least_spans) = each(
    (samples.brief_of(14, 10, [1, 2, 3, 4]), 200_000, 100, 60),
    (samples.brief_of(12, 8, [1, 1, 2, 2, 3, 3]), 20_000, 50, 40),
    (samples.brief_of(10, 6, [1, 1, 1, 2, 2, 2, 3, 3]), 3000, 10, 30),
    (samples.brief_of(30, 12, [1, 2, 3]), 200_000, 50, 60),
    (samples.brief_of(56, 4, [1, 1]), 10_000, 60, 64),
    (samples.brief_of(65, 1, [1]), 100, 63, 64),
    (samples.brief_of(255, 255, [5, 8, 13]), 10_000, 50, 64),
  )
  with_tool(() => {
    (drawn, par) = expect_right_page(brief, "--tries {tries} --seed 1")
    expect par >= least_par and geometry.span_count(drawn) >= least_spans
  })
}

test "the smallest lake has one puzzle" with scenarios {
  expected = """
    Puzzle 1: par 1

          A   B   C
      1  #@===O   X#

    @ walker   X goal   O pontoon   === and | planks   ~ water   # bank
    Seed: 7. Arrangements tested: 16.

    """
  with_tool(() => {
    expect run_command("3x1 1 -t 16 --seed 7") == CommandResult { stdout: expected }
  })
}

// This lake's best puzzle has two shortest solutions, and the solver gives the other one when the
// puzzle is upside down.
test "a puzzle isn't printed again upside down" with scenarios {
  with_tool(() => {
    parts = run_command("5x3 1 2 --seed 4").stdout.split_text("\n\n").list()
    (first, second) = (reading.read_picture(parts[1]), reading.read_picture(parts[3]))
    expect second.pontoons != geometry.upside_down(first).pontoons
  })
}

test "a puzzle isn't printed again in other rows" with scenarios {
  with_tool(() => {
    // The next in order takes the repeat's place, and each stays in the rows where it was found.
    lines = run_command("6x7 2 3 --seed 3 -s").stdout.lines()
    expect lines.filter(line => line.starts_with("  1. "))
      == ["  1. lift A1-D1, lay D1-D4", "  1. lift A2-C2, lay C2-C4", "  1. lift A6-D6, lay D1-D4"]
  })
}

test "a run that has only repeats left prints fewer puzzles" with scenarios {
  with_tool(() => {
    printed = run_command("9x7 4 --seed 1")
    expect printed.exit_code == 0 and pars_in(printed.stdout) == [2, 1]
  })
}

fn pars_in(pages: Str) -> List<Int> {
  pages.lines().filter_map(line => (try line.cut_text(": par ").1).to_int())
}

test "asking for more puzzles doesn't spoil them" with scenarios {
  set_time_limit(120s)
  with_tool(() => {
    printed = run_command("7x5 1 2 3 --min-par 20 --seed 1 -n 100").stdout
    expect pars_in(printed) == [29, 28, 26, 24, 24, 24, 24, 24, 23, 22, 21, 21, 20, 20, 20, 20, 20]
    expect printed.ends_with("Arrangements tested: 418,284.\n")
  })
}

test "a count above 16 adds searches, whose arrangements are counted" with scenarios {
  with_tool(() => {
    printed = run_command("9x7 1 2 2 3 --min-par 28 --seed 2 -n 32 -t 16000").stdout
    expect pars_in(printed) == [48, 30, 28, 28]
    expect printed.ends_with("Arrangements tested: 12,689.\n")

    // A sixteenth of these tries has to be rounded up.
    stderr = "planks: found no puzzle of par 99 or more. Seed: 1. Arrangements tested: 703.\n"
    expect run_command("7x5 1 2 3 --min-par 99 --seed 1 -n 40 -t 1000")
      == CommandResult { exit_code: 1, stderr }
  })
}

test "the printed seed repeats the run" with scenarios {
  with_tool(() => {
    first = run_command("7x5 1 2 3 -t 1000")
    (_, some(rest)) = first.stdout.cut_text("Seed: ") else panic("no seed was printed")
    expect run_command("7x5 1 2 3 -t 1000 --seed {rest.cut('.').0}") == first
  })
}

test "finding nothing is a failure" with scenarios {
  stderr = "planks: found no puzzle of par 2 or more. Seed: 7. Arrangements tested: 16.\n"
  with_tool(() => {
    expect run_command("3x1 1 -t 16 --seed 7 --min-par 2") == CommandResult { exit_code: 1, stderr }
  })
}

test "a run uses all its tries, even if every draft is too big" with scenarios {
  with_tool(() => {
    printed = run_command("3x1 1 -t 1000 --max-positions 1 --seed 1")
    expect printed.exit_code == 1
    expect printed.stderr.ends_with("tested: 1,000. Too big to search: 1,000.\n")
  })
}

test "a bad command line is refused" with scenarios {
  bad_lakes = ["7 1", "2x5 1", "7x0 1", "256x5 1", "7x5x1 1", "x 1"]
  bad_numbers = ["7x5", "7x5 0", "7x5 256", "7x5 1 -n 0", "7x5 1 -t 0", "7x5 1 --max-positions 0"]
  with_tool(() => {
    refused = run_command(each(each(bad_lakes, bad_numbers)))
    expect refused.exit_code == 2 and refused.stdout == ""
  })
}

test "a hopeless brief is refused, with the reason" with scenarios {
  (arguments, reason) = each(
    ("7x5 1 9", "a plank of length 9 is too long for this lake"),
    ("8x5 2 4", "the banks are 7 apart, but these planks go in steps of 2"),
    ("99x5 1", "these planks would need more than 64 spans to cross this lake"),
  )
  with_tool(() => {
    expect run_command(arguments) == CommandResult { exit_code: 2, stderr: "planks: {reason}\n" }
  })
}

test "--bare shows water in place of the pontoons that a solution doesn't use" with scenarios {
  stdout = """
    Puzzle 1: par 4

          A   B   C   D   E   F
      1  ##   O   ~   ~   O   ##
         ##   |           |   ##
      2  ##   O   ~   ~   |   ##
         ##   |           |   ##
      3  ##   |   ~   ~   |   ##
         ##   |           |   ##
      4  #@===O   O   O   O   X#

      1. lift B1-B2, lay B4-C4
      2. lift A4-B4, lay C4-D4
      3. lift B4-C4, lay D4-E4
      4. lift C4-D4, lay E4-F4

    Puzzle 2: par 2

          A   B   C   D   E   F
      1  ##   O===========O   ##
         ##   |               ##
      2  ##   |   ~   ~   ~   ##
         ##   |               ##
      3  #@===O===O   ~   O   X#
         ##                   ##
      4  ##   ~   ~   ~   ~   ##

      1. lift B1-B3, lay C3-E3
      2. lift A3-B3, lay E3-F3

    @ walker   X goal   O pontoon   === and | planks   ~ water   # bank
    Seed: 5. Arrangements tested: 26.

    """
  with_tool(() => {
    expect run_command("6x4 1 1 2 3 -n 2 -t 100 --seed 5 --bare -s") == CommandResult { stdout }
  })
}

// Expects --bare only to turn pontoons into water, and lists those that each puzzle loses.
fn lost_to_bare(arguments: Str) -> List<List<puzzle.Point>> {
  (full, plainer) = (run_command(arguments), run_command("--bare {arguments}"))
  expect full.exit_code == 0 and plainer == CommandResult { stdout: plainer.stdout }
  expect plainer.stdout.size == full.stdout.size
  for at, byte in full.stdout.bytes {
    expect plainer.stdout[at] == byte or (byte == 'O' and plainer.stdout[at] == '~')
  }

  expect plainer.stdout.contains(wording.legend)
  kept = pictures_in(plainer.stdout)
  List.filled_by(kept.size, at => {
    pictures_in(full.stdout)[at].pontoons.filter(pontoon => not kept[at].pontoons.has(pontoon))
  })
}

fn pictures_in(pages: Str) -> List<puzzle.Puzzle> {
  pages.split_text("\n\n").filter(part => part.starts_with("      A")).map(reading.read_strictly)
}

fn expect_lost(arguments: Str, names: [Str]) {
  expect lost_to_bare(arguments) == names.map(line => line.words().map(reading.point))
}

test "--bare changes only the pictures, and in the same way with or without -s" with scenarios {
  solutions = each("", "-s")
  with_tool(() => {
    expect_lost("7x5 1 2 3 --count 1 --seed 1 {solutions}", ["B2"])
    expect_lost("7x5 1 2 3 --seed 2 {solutions}", ["", "F5", ""])
    expect_lost("9x7 4 --seed 1 {solutions}", ["", ""])
  })
}

test "--bare works on an author's lake" with scenarios {
  set_time_limit(120s)
  with_tool(() => expect_lost("14x10 1 2 3 4 -n 1 --seed 4", ["B1 J6 J8"]))
}

test "--bare keeps a pontoon that the par depends on" with scenarios {
  with_tool(() => {
    third = pictures_in(run_command("7x5 1 2 3 --seed 6 --bare").stdout)[2]
    expect third.pontoons.has(reading.point("C3")) and model.fewest_moves(third) == 18
  })
}

test "--bare keeps a pontoon that holds the search within --max-positions" with scenarios {
  with_tool(() => {
    lost = lost_to_bare("8x6 1 2 3 -t 5000 -n 2 --seed 5 --max-positions 60")
    expect lost[1] == ["C1", "C2"].map(reading.point)
  })
}

test "--bare keeps a pontoon that's all that tells two puzzles apart" with scenarios {
  with_tool(() => expect_lost("5x3 1 2 --seed 1", ["", "", ""]))
}

// Without their spare pontoons, some of each run's puzzles would be the same.
test "--bare prints no two puzzles with the same solutions, in any rows or either way up"
    with scenarios {
  set_time_limit(120s)
  arguments = each(
    "5x3 1 1 2 -t 500 -n 100 --seed 1",
    "5x3 1 1 2 -t 500 -n 300 --seed 30",
    "5x4 1 2 -t 2000 -n 100 --seed 2",
  )
  with_tool(() => {
    printed = pictures_in(run_command("{arguments} --bare").stdout)
    _ = expectations.expect_no_repeats(printed)
    expect printed.size >= 30
  })
}

test "finding nothing is the same failure with --bare" with scenarios {
  stderr = "planks: found no puzzle of par 99 or more. Seed: 1. Arrangements tested: 703.\n"
  with_tool(() => {
    expect run_command("7x5 1 2 3 --min-par 99 --seed 1 -n 40 -t 1000 --bare")
      == CommandResult { exit_code: 1, stderr }
  })
}

test "--bare is in the help, takes no value or short form, and isn't for check" with scenarios {
  with_tool(() => {
    expect run_command("--help").stdout.contains("--bare")
    write_file("puzzle.txt", "Puzzle 1: par 5\n\n{horseshoe}\n")
    (arguments, named) = each(
      ("check puzzle.txt --bare", "--bare"),
      ("--bare check puzzle.txt", "--bare"),
      ("7x5 1 2 3 --bare=1", "--bare"),
      ("7x5 1 2 3 -b", "-b"),
    )
    refused = run_command(arguments)
    expect refused.exit_code == 2 and refused.stdout == "" and refused.stderr.contains(named)
  })
}

// Expects `check` to print those lines of the input, and nothing on standard error.
fn expect_checked(input: Str, exit_code: u8, lines: [Str], options: Str = "") {
  stdout = lines.map(line => "{line}\n").join("")
  expect run_command("check - {options}", input: input) == CommandResult { exit_code, stdout }
}

test "check gives each picture's par, and with -s its solution" with scenarios {
  bridged = "      A   B   C\n  1  #@=======X#"
  input = "{horseshoe.replace("~", " ")}\n\n{bridged}\n\n{winding}\n"
  with_tool(() => {
    expect_checked(input, 0, ["Puzzle 1: par 5", "Puzzle 2: par 0", "Puzzle 3: par 24"])
    expect_checked(
      input,
      0,
      ["Puzzle 1: par 5", horseshoe_moves, "Puzzle 2: par 0", "Puzzle 3: par 24", winding_moves],
      each("-s", "--solutions"),
    )
  })
}

test "a heading's par is quoted unless it's confirmed" with scenarios {
  (drawn, exit_code, verdict) = each<(Text, u8, Str)>(
    (winding, 0, "par 24"),
    (winding.replace("1  ##   ~", "1  ##   O"), 0, "par 24"),
    (winding.replace("|   O   ~", "|   ~   ~"), 1, "par 13 (heading says 24)"),
    (winding.replace("|   O   ~", "|   O   O"), 1, "no solution (heading says 24)"),
    (winding.replace("~   O   ~", "~   O   O"), 1, "no solution (heading says 24)"),
  )
  with_tool(() => expect_checked("Puzzle 4: par 24\n\n{drawn}", exit_code, ["Puzzle 1: {verdict}"]))
}

// A single row of pontoons, with one plank at the start.
fn causeway(spans: Int) -> Text {
  "{picture.top_margin(spans + 1)}\n  1  #@===O{"   O".repeat(spans - 2)}   X#\n"
}

test "a puzzle with over 64 spans or too many positions is too big" with scenarios {
  with_tool(() => {
    expect_checked(causeway(64), 0, ["Puzzle 1: par 63"], "--max-positions 64")
    expect_checked(causeway(64), 1, ["Puzzle 1: too big to search"], "--max-positions 63 -s")
    expect_checked(causeway(65) + causeway(2), 1, [
      "Puzzle 1: too big to search",
      "Puzzle 2: par 1",
    ])
  })
}

test "a puzzle that she can walk across has par 0, however many spans it has" with scenarios {
  bridged = "{picture.top_margin(66)}\n  1  #@{"===O".repeat(64)}===X#"
  with_tool(() => expect_checked(bridged, 0, ["Puzzle 1: par 0"], "--max-positions 1"))
}

test "a bridged lake with a pontoon at every point has par 0" with scenarios {
  input = """
          A   B   C   D   E   F   G   H   I
      1  ##   O   O   O   O   O   O   O   ##
         ##                               ##
      2  ##   O   O   O   O   O   O   O   ##
         ##                               ##
      3  ##   O   O   O   O   O   O   O   ##
         ##                               ##
      4  #@===O===O===O===O===O===O===O===X#
         ##                               ##
      5  ##   O   O   O   O   O   O   O   ##
         ##                               ##
      6  ##   O   O   O   O   O   O   O   ##
         ##                               ##
      7  ##   O   O   O   O   O   O   O   ##
    """
  with_tool(() => expect_checked(input, 0, ["Puzzle 1: par 0"]))
}

test "a puzzle with no planks has no solution" with scenarios {
  with_tool(() => expect_checked(causeway(2).replace("=", " "), 1, ["Puzzle 1: no solution"], "-s"))
}

test "nothing is printed for a file that's unreadable, even of its good pages" with scenarios {
  with_tool(() => {
    slip = horseshoe.replace("O   ~   O   X", "O===~   O   X")
    write_file(
      "slip.txt",
      "Puzzle 1: par 5\n\n{horseshoe}\n\nPuzzle 2: par 5\n\n{slip}\n\n{horseshoe}",
    )
    stderr = "planks: line 17: a plank is broken, or has no pontoon at an end\n"
    expect run_command("check slip.txt") == CommandResult { exit_code: 2, stderr }
  })
}

test "a file that's missing, empty or not text is unreadable" with scenarios {
  with_tool(() => {
    write_file("empty.txt", "")
    write_file("binary.txt", [10, 255, 0])
    (name, reason) =
      each(("missing.txt", "no such file"), ("empty.txt", "no picture"), ("binary.txt", "line 2"))
    refused = run_command("check {name}")
    expect refused.exit_code == 2 and refused.stdout == "" and refused.stderr.contains(reason)
  })
}

test "check takes one file, and none of the options for making puzzles" with scenarios {
  with_tool(() => {
    arguments = each("", "- -", "- -n 1", "- --seed 1", "- --max-positions 0")
    refused = run_command("check {arguments}", input: horseshoe)
    expect refused.exit_code == 2 and refused.stdout == ""
  })
}

test "check's options may come before it" with scenarios {
  with_tool(() => {
    expect run_command("-s check -", input: horseshoe).stdout
      == "Puzzle 1: par 5\n{horseshoe_moves}\n"
  })
}

test "the help describes check" with scenarios {
  with_tool(() => {
    expect run_command("--help").stdout.contains("planks check FILE")
    expect run_command("check --help").stdout.contains("(1000000 by default)")
  })
}

test "moves that get her across pass, however slowly" with scenarios {
  input = "Puzzle 1: par 5\n\n{horseshoe}\n\nlift A3-B3, lay A3-B3\n{horseshoe_moves}\n"
  lines = ["Puzzle 1: par 5", "Across after move 6"]
  with_tool(() => {
    expect_checked(input.replace("\n", "  \r\n"), 0, lines)
    expect_checked(input, 0, [lines[0], lines[1], horseshoe_moves], "-s")
  })
}

test "moves that stop short get the number to go, and a hint" with scenarios {
  input = """
    Puzzle 1: par 24

    {winding}

    {wording.legend}
    Seed: 1. Arrangements tested: 66,696.
    lift b5-a5, lay b5-b4

    lift B4-B5, lay B3-B4
    lift B3-B4, lay B3-C3
    lift B3-C3, lay C3-D3
    lift C1-C3, lay C3-C5
    lift C3-D3, lay B3-C3
    """
  edited = "Puzzle 4: par 24\n{winding.replace("|   O   ~", "|   ~   ~")}\nlift A5-B5, lay B4-B5"
  with_tool(() => {
    expect_checked(input, 1, [
      "Puzzle 1: par 24",
      "Not across after move 6: 20 to go, next lift B3-C3, lay C3-D3",
    ])
    expect_checked(edited, 1, [
      "Puzzle 1: par 13 (heading says 24)",
      "Not across after move 1: 12 to go, next lift B4-B5, lay B3-B4",
    ])
  })
}

test "only where she is after the last move counts" with scenarios {
  (further, verdict) = each(
    ("lift D3-E3, lay D2-D3", "Not across after move 6: 1 to go, next lift D2-D3, lay D3-E3"),
    ("lift B2-D2, lay B1-D1", "Illegal move 6: out of reach"),
  )
  with_tool(() => {
    expect_checked("{horseshoe}\n{horseshoe_moves}\n{further}", 1, ["Puzzle 1: par 5", verdict])
  })
}

test "play stops at the first illegal move, with its reason" with scenarios {
  drawn = """
          A   B   C   D   E   F
      1  ##   O   O   O   O   ##
         ##   |   |       |   ##
      2  #@===O   |   O   |   X#
         ##       |       |   ##
      3  ##   O   O   ~   O   ##
    """
  (moves, verdict) = each(
    ("lift B2-B3, lay B1-C1", "1: no plank there"),
    ("lift E1-E3, lay C1-D1", "1: out of reach"),
    ("lift A2-B2, lay B2-D2", "1: wrong length"),
    ("lift B1-B2, lay B2-C2", "1: no pontoon at an end"),
    ("lift A2-B2, lay B1-C1\nlift C1-C3, lay B1-D1", "2: passes over a pontoon"),
    (
      "lift A2-B2, lay B1-C1\nlift C1-C3, lay B2-D2\nlift B1-C1, lay B1-B2",
      "3: another plank is in the way",
    ),
    ("lift A2-B2, lay D1-E1\nlift B1-B2, lay B2-B3", "1: can't be carried there"),
  )
  with_tool(() => {
    expect_checked("{drawn}\n{moves}", 1, ["Puzzle 1: par 5", "Illegal move {verdict}"])
  })
}

test "moves are played on a puzzle that's unsolvable or too big" with scenarios {
  input = """
    {causeway(64)}
    {causeway(65)}
    lift A1-B1, lay B1-C1
    Puzzle 4: par 24
    {winding}
    {winding_moves}
    {horseshoe.replace("O   X#", "~   X#")}
    lift A3-B3, lay B2-B3
    """
  lines = [
    "Puzzle 1: par 63",
    "Puzzle 2: too big to search",
    "Not across after move 1: too big to search",
    "Puzzle 3: too big to search (heading says 24)",
    "Across after move 24",
    "Puzzle 4: no solution",
    "Not across after move 1: no solution",
  ]
  with_tool(() => expect_checked(input, 1, lines, "--max-positions 100"))
}

test "check confirms what's printed, given as many positions" with scenarios {
  (brief, limit) = each(
    ("5x3 1 2", 20_000),
    ("8x6 1 2 3 -t 20000 -n 16", 60),
    ("3x3 2 1 -t 1000", 3),
    ("14x10 1 2 3 4 -t 20000", 20_000),
    ("65x1 1 -t 100", 64),
    ("255x255 5 8 13 -t 1000 -n 1", 20_000),
  )
  with_tool(() => {
    printed = run_command("{brief} --max-positions {limit} --seed 1 -s {each("", "--bare")}").stdout
    var stdout = ""
    for index, par in pars_in(printed) {
      stdout.add("Puzzle {index + 1}: par {par}\nAcross after move {par}\n")
    }

    write_file("booklet.txt", printed)
    expect run_command("check booklet.txt --max-positions {limit}") == CommandResult { stdout }
  })
}

// What `7x5 1 2 3 --count 1 --seed 1` prints, without its last newline.
fn pasted_page() -> Text {
  "Puzzle 1: par 24\n\n{winding}\n\n{wording.legend}\nSeed: 1. Arrangements tested: 66,696."
}

test "a move or a heading on the end of the Seed: line makes the file unreadable" with scenarios {
  added = each<Text>("lift A1-B1, lay B4-B5", pasted_page().replace("par 24", "par 23"))
  with_tool(() => {
    refused = run_command("check -", input: "{pasted_page()}{added}\n")
    expect refused.exit_code == 2 and refused.stdout == ""
    expect refused.stderr.starts_with("planks: line 15: the Seed: line ")
  })
}

test "files that were saved with byte order marks can be joined" with scenarios {
  saved = "\u{feff}{pasted_page()}\n".replace("\n", "\r\n")
  with_tool(() => {
    expect_checked("{pasted_page()}\n\u{feff}lift A5-B5, lay B4-B5\n", 1, [
      "Puzzle 1: par 24",
      "Not across after move 1: 23 to go, next lift B4-B5, lay B3-B4",
    ])
    expect_checked(saved + saved, 0, ["Puzzle 1: par 24", "Puzzle 2: par 24"])
  })
}

test "a page may have a space for every ~, even the legend's" with scenarios {
  with_tool(() => expect_checked(pasted_page().replace("~", " "), 0, ["Puzzle 1: par 24"]))
}

test "check finds the same in a printed booklet, whichever ~ are spaces" (seed: u64)
    with scenarios {
  var rng = random.new(seed)
  with_tool(() => {
    printed = run_command("7x5 1 2 3 -t 200 -s --seed {seed}").stdout
    var blanked = ""
    for mark in printed.chars {
      blanked.push_char(if mark == '~' and rng.chance(0.5) { ' ' } else { mark })
    }

    expected = run_command("check - -s", input: printed)
    expect expected.exit_code == 0 and run_command("check - -s", input: blanked) == expected
  })
}

test "ordinary stocks of long planks get a puzzle" with scenarios {
  set_time_limit(120s)
  brief = each(
    samples.brief_of(12, 8, [4, 5]),
    samples.brief_of(12, 8, [4, 4, 5]),
    samples.brief_of(14, 10, [5, 6]),
    samples.brief_of(14, 10, [5, 5, 6]),
    samples.brief_of(10, 8, [4, 4, 7]),
    samples.brief_of(9, 7, [4, 5, 6]),
    samples.brief_of(8, 6, [3, 3, 5]),
  )
  with_tool(() => expect expect_right_page(brief, "--tries 20000 --seed 1").1 >= 1)
}

test "with under 10,000 tries, a run doesn't start again from sketches" with scenarios {
  stderr = "planks: found no puzzle of par 1 or more. Seed: 1. Arrangements tested: 0.\n"
  with_tool(() => {
    expect run_command("12x8 4 5 -t 9999 --seed 1") == CommandResult { exit_code: 1, stderr }
  })
}

test "a fault that's between two lines names both" with scenarios {
  input = "Puzzle 1: par 5\n\n{horseshoe.replace("1  ##", "1  #@")}\n"
  reason = "a bank has only #, and one @ in the west or one X in the east"
  with_tool(() => {
    expect run_command("-s check -", input: input)
      == CommandResult { exit_code: 2, stderr: "planks: line 8: {reason} (see also line 4)\n" }
  })
}
