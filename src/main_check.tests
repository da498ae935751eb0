// Runs the real main's `check`.
import random
import server/scenarios { CommandResult, run_command, write_file }
import ./helpers/samples { horseshoe, horseshoe_moves, winding, winding_moves }
import ./main { pars_in, with_tool }
import ./picture
import ./wording

// Expects `check` to print those lines of the input, and nothing on standard error.
fn expect_checked(input: Str, exit_code: u8, lines: [Str], options: Str = "") {
  stdout = lines.map(line => "{line}\n").join("")
  expect run_command("check - {options}", input: input) == CommandResult { exit_code, stdout }
}

// A single row of pontoons, with one plank at the start.
fn causeway_picture(spans: Int) -> Text {
  "{picture.top_margin(spans + 1)}\n  1  #@===O{"   O".repeat(spans - 2)}   X#\n"
}

// What `7x5 1 2 3 --count 1 --seed 1` prints, without its last newline.
fn pasted_page() -> Text {
  "Puzzle 1: par 24\n\n{winding}\n\n{wording.legend}\nSeed: 1. Arrangements tested: 66,696."
}

// Pars

test "check gives each picture's par, and with -s its solution" with scenarios {
  bridged = "      A   B   C\n  1  #@=======X#"
  input = "{horseshoe.replace("~", " ")}\n\n{bridged}\n\n{winding}\n"
  with_tool(() => {
    expect_checked(input, 0, ["Puzzle 1: par 5", "Puzzle 2: par 0", "Puzzle 3: par 24"])
    expect_checked(
      input,
      0,
      ["Puzzle 1: par 5", horseshoe_moves, "Puzzle 2: par 0", "Puzzle 3: par 24", winding_moves],
      each("-s", "--solutions"),
    )
  })
}

test "a heading's par is quoted unless it's confirmed" with scenarios {
  (drawn, exit_code, verdict) = each<(Text, u8, Str)>(
    (winding, 0, "par 24"),
    (winding.replace("1  ##   ~", "1  ##   O"), 0, "par 24"),
    (winding.replace("|   O   ~", "|   ~   ~"), 1, "par 13 (heading says 24)"),
    (winding.replace("|   O   ~", "|   O   O"), 1, "no solution (heading says 24)"),
    (winding.replace("~   O   ~", "~   O   O"), 1, "no solution (heading says 24)"),
  )
  with_tool(() => expect_checked("Puzzle 4: par 24\n\n{drawn}", exit_code, ["Puzzle 1: {verdict}"]))
}

test "a puzzle with over 64 spans or too many positions is too big" with scenarios {
  with_tool(() => {
    expect_checked(causeway_picture(64), 0, ["Puzzle 1: par 63"], "--max-positions 64")
    expect_checked(
      causeway_picture(64),
      1,
      ["Puzzle 1: too big to search"],
      "--max-positions 63 -s",
    )
    expect_checked(causeway_picture(65) + causeway_picture(2), 1, [
      "Puzzle 1: too big to search",
      "Puzzle 2: par 1",
    ])
  })
}

test "a puzzle that she can walk across has par 0, however many spans it has" with scenarios {
  bridged = "{picture.top_margin(66)}\n  1  #@{"===O".repeat(64)}===X#"
  with_tool(() => expect_checked(bridged, 0, ["Puzzle 1: par 0"], "--max-positions 1"))
}

test "a bridged lake with a pontoon at every point has par 0" with scenarios {
  input = """
          A   B   C   D   E   F   G   H   I
      1  ##   O   O   O   O   O   O   O   ##
         ##                               ##
      2  ##   O   O   O   O   O   O   O   ##
         ##                               ##
      3  ##   O   O   O   O   O   O   O   ##
         ##                               ##
      4  #@===O===O===O===O===O===O===O===X#
         ##                               ##
      5  ##   O   O   O   O   O   O   O   ##
         ##                               ##
      6  ##   O   O   O   O   O   O   O   ##
         ##                               ##
      7  ##   O   O   O   O   O   O   O   ##
    """
  with_tool(() => expect_checked(input, 0, ["Puzzle 1: par 0"]))
}

test "a puzzle with no planks has no solution" with scenarios {
  with_tool(
    () => expect_checked(causeway_picture(2).replace("=", " "), 1, ["Puzzle 1: no solution"], "-s")
  )
}

test "check confirms what's printed, given as many positions" with scenarios {
  (brief, limit) = each(
    ("5x3 1 2", 20_000),
    ("8x6 1 2 3 -t 20000 -n 16", 60),
    ("3x3 2 1 -t 1000", 3),
    ("14x10 1 2 3 4 -t 20000", 20_000),
    ("65x1 1 -t 100", 64),
    ("255x255 5 8 13 -t 1000 -n 1", 20_000),
  )
  with_tool(() => {
    printed = run_command("{brief} --max-positions {limit} --seed 1 -s {each("", "--bare")}").stdout
    var stdout = ""
    for index, par in pars_in(printed) {
      stdout.add("Puzzle {index + 1}: par {par}\nAcross after move {par}\n")
    }

    write_file("booklet.txt", printed)
    expect run_command("check booklet.txt --max-positions {limit}") == CommandResult { stdout }
  })
}

// A reader's moves

test "moves that get her across pass, however slowly" with scenarios {
  input = "Puzzle 1: par 5\n\n{horseshoe}\n\nlift A3-B3, lay A3-B3\n{horseshoe_moves}\n"
  lines = ["Puzzle 1: par 5", "Across after move 6"]
  with_tool(() => {
    expect_checked(input.replace("\n", "  \r\n"), 0, lines)
    expect_checked(input, 0, [lines[0], lines[1], horseshoe_moves], "-s")
  })
}

test "moves that stop short get the number to go, and a hint" with scenarios {
  input = """
    Puzzle 1: par 24

    {winding}

    {wording.legend}
    Seed: 1. Arrangements tested: 66,696.
    lift b5-a5, lay b5-b4

    lift B4-B5, lay B3-B4
    lift B3-B4, lay B3-C3
    lift B3-C3, lay C3-D3
    lift C1-C3, lay C3-C5
    lift C3-D3, lay B3-C3
    """
  edited = "Puzzle 4: par 24\n{winding.replace("|   O   ~", "|   ~   ~")}\nlift A5-B5, lay B4-B5"
  with_tool(() => {
    expect_checked(input, 1, [
      "Puzzle 1: par 24",
      "Not across after move 6: 20 to go, next lift B3-C3, lay C3-D3",
    ])
    expect_checked(edited, 1, [
      "Puzzle 1: par 13 (heading says 24)",
      "Not across after move 1: 12 to go, next lift B4-B5, lay B3-B4",
    ])
  })
}

test "only where she is after the last move counts" with scenarios {
  (further, verdict) = each(
    ("lift D3-E3, lay D2-D3", "Not across after move 6: 1 to go, next lift D2-D3, lay D3-E3"),
    ("lift B2-D2, lay B1-D1", "Illegal move 6: out of reach"),
  )
  with_tool(() => {
    expect_checked("{horseshoe}\n{horseshoe_moves}\n{further}", 1, ["Puzzle 1: par 5", verdict])
  })
}

test "play stops at the first illegal move, with its reason" with scenarios {
  drawn = """
          A   B   C   D   E   F
      1  ##   O   O   O   O   ##
         ##   |   |       |   ##
      2  #@===O   |   O   |   X#
         ##       |       |   ##
      3  ##   O   O   ~   O   ##
    """
  (moves, verdict) = each(
    ("lift B2-B3, lay B1-C1", "1: no plank there"),
    ("lift E1-E3, lay C1-D1", "1: out of reach"),
    ("lift A2-B2, lay B2-D2", "1: wrong length"),
    ("lift B1-B2, lay B2-C2", "1: no pontoon at an end"),
    ("lift A2-B2, lay B1-C1\nlift C1-C3, lay B1-D1", "2: passes over a pontoon"),
    (
      "lift A2-B2, lay B1-C1\nlift C1-C3, lay B2-D2\nlift B1-C1, lay B1-B2",
      "3: another plank is in the way",
    ),
    ("lift A2-B2, lay D1-E1\nlift B1-B2, lay B2-B3", "1: can't be carried there"),
  )
  with_tool(() => {
    expect_checked("{drawn}\n{moves}", 1, ["Puzzle 1: par 5", "Illegal move {verdict}"])
  })
}

test "moves are played on a puzzle that's unsolvable or too big" with scenarios {
  input = """
    {causeway_picture(64)}
    {causeway_picture(65)}
    lift A1-B1, lay B1-C1
    Puzzle 4: par 24
    {winding}
    {winding_moves}
    {horseshoe.replace("O   X#", "~   X#")}
    lift A3-B3, lay B2-B3
    """
  lines = [
    "Puzzle 1: par 63",
    "Puzzle 2: too big to search",
    "Not across after move 1: too big to search",
    "Puzzle 3: too big to search (heading says 24)",
    "Across after move 24",
    "Puzzle 4: no solution",
    "Not across after move 1: no solution",
  ]
  with_tool(() => expect_checked(input, 1, lines, "--max-positions 100"))
}

// Reading the file

test "files that were saved with byte order marks can be joined" with scenarios {
  saved = "\u{feff}{pasted_page()}\n".replace("\n", "\r\n")
  with_tool(() => {
    expect_checked("{pasted_page()}\n\u{feff}lift A5-B5, lay B4-B5\n", 1, [
      "Puzzle 1: par 24",
      "Not across after move 1: 23 to go, next lift B4-B5, lay B3-B4",
    ])
    expect_checked(saved + saved, 0, ["Puzzle 1: par 24", "Puzzle 2: par 24"])
  })
}

test "a page may have a space for every ~, even the legend's" with scenarios {
  with_tool(() => expect_checked(pasted_page().replace("~", " "), 0, ["Puzzle 1: par 24"]))
}

test "check finds the same in a printed booklet, whichever ~ are spaces" (seed: u64)
    with scenarios {
  var rng = random.new(seed)
  with_tool(() => {
    printed = run_command("7x5 1 2 3 -t 200 -s --seed {seed}").stdout
    var blanked = ""
    for mark in printed.chars {
      blanked.push_char(if mark == '~' and rng.chance(0.5) { ' ' } else { mark })
    }

    expected = run_command("check - -s", input: printed)
    expect expected.exit_code == 0 and run_command("check - -s", input: blanked) == expected
  })
}

test "nothing is printed for a file that's unreadable, even of its good pages" with scenarios {
  with_tool(() => {
    slip = horseshoe.replace("O   ~   O   X", "O===~   O   X")
    write_file(
      "slip.txt",
      "Puzzle 1: par 5\n\n{horseshoe}\n\nPuzzle 2: par 5\n\n{slip}\n\n{horseshoe}",
    )
    stderr = "planks: line 17: a plank is broken, or has no pontoon at an end\n"
    expect run_command("check slip.txt") == CommandResult { exit_code: 2, stderr }
  })
}

test "a file that's missing, empty or not text is unreadable" with scenarios {
  with_tool(() => {
    write_file("empty.txt", "")
    write_file("binary.txt", [10, 255, 0])
    (name, reason) =
      each(("missing.txt", "no such file"), ("empty.txt", "no picture"), ("binary.txt", "line 2"))
    refused = run_command("check {name}")
    expect refused.exit_code == 2 and refused.stdout == "" and refused.stderr.contains(reason)
  })
}

test "a fault that's between two lines names both" with scenarios {
  input = "Puzzle 1: par 5\n\n{horseshoe.replace("1  ##", "1  #@")}\n"
  reason = "a bank has only #, and one @ in the west or one X in the east"
  with_tool(() => {
    expect run_command("-s check -", input: input)
      == CommandResult { exit_code: 2, stderr: "planks: line 8: {reason} (see also line 4)\n" }
  })
}

test "a move or a heading on the end of the Seed: line makes the file unreadable" with scenarios {
  added = each<Text>("lift A1-B1, lay B4-B5", pasted_page().replace("par 24", "par 23"))
  with_tool(() => {
    refused = run_command("check -", input: "{pasted_page()}{added}\n")
    expect refused.exit_code == 2 and refused.stdout == ""
    expect refused.stderr.starts_with("planks: line 15: the Seed: line ")
  })
}
