// Tests of the command line. These run the real main, and believe only what it prints. So do
// main_making.tests, main_bare.tests and main_check.tests, which share the helpers here.
import server/scenarios { CommandResult, run_command, write_file }
import ./helpers/reading
import ./helpers/samples { horseshoe, horseshoe_moves }
import ./puzzle { Puzzle }

pub fn with_tool(scene: fn()) { scenarios.run(main, autostart: false, scene) }

pub fn pars_in(pages: Str) -> List<Int> {
  pages.lines().filter_map(line => (try line.cut_text(": par ").1).to_int())
}

pub fn pictures_in(pages: Str) -> List<Puzzle> {
  pages.split_text("\n\n").filter(part => part.starts_with("      A")).map(reading.read_strictly)
}

test "a bad command line is refused" with scenarios {
  bad_lakes = ["7 1", "2x5 1", "7x0 1", "256x5 1", "7x5x1 1", "x 1"]
  bad_numbers = ["7x5", "7x5 0", "7x5 256", "7x5 1 -n 0", "7x5 1 -t 0", "7x5 1 --max-positions 0"]
  with_tool(() => {
    refused = run_command(each(each(bad_lakes, bad_numbers)))
    expect refused.exit_code == 2 and refused.stdout == ""
  })
}

test "a hopeless brief is refused, with the reason" with scenarios {
  (arguments, reason) = each(
    ("7x5 1 9", "a plank of length 9 is too long for this lake"),
    ("8x5 2 4", "the banks are 7 apart, but these planks go in steps of 2"),
    ("99x5 1", "these planks would need more than 64 spans to cross this lake"),
  )
  with_tool(() => {
    expect run_command(arguments) == CommandResult { exit_code: 2, stderr: "planks: {reason}\n" }
  })
}

test "--bare is in the help, takes no value or short form, and isn't for check" with scenarios {
  with_tool(() => {
    expect run_command("--help").stdout.contains("--bare")
    write_file("puzzle.txt", "Puzzle 1: par 5\n\n{horseshoe}\n")
    (arguments, named) = each(
      ("check puzzle.txt --bare", "--bare"),
      ("--bare check puzzle.txt", "--bare"),
      ("7x5 1 2 3 --bare=1", "--bare"),
      ("7x5 1 2 3 -b", "-b"),
    )
    refused = run_command(arguments)
    expect refused.exit_code == 2 and refused.stdout == "" and refused.stderr.contains(named)
  })
}

test "check takes one file, and none of the options for making puzzles" with scenarios {
  with_tool(() => {
    arguments = each("", "- -", "- -n 1", "- --seed 1", "- --max-positions 0")
    refused = run_command("check {arguments}", input: horseshoe)
    expect refused.exit_code == 2 and refused.stdout == ""
  })
}

test "check's options may come before it" with scenarios {
  with_tool(() => {
    expect run_command("-s check -", input: horseshoe).stdout
      == "Puzzle 1: par 5\n{horseshoe_moves}\n"
  })
}

test "the help describes check" with scenarios {
  with_tool(() => {
    expect run_command("--help").stdout.contains("planks check FILE")
    expect run_command("check --help").stdout.contains("(1000000 by default)")
  })
}
