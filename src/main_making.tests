// Runs the real main to make puzzles.
import server/scenarios { CommandResult, run_command }
import ./brief { Brief }
import ./helpers/expectations
import ./helpers/geometry
import ./helpers/reading
import ./helpers/samples
import ./main { pars_in, with_tool }
import ./model
import ./puzzle { Move, Puzzle }
import ./referee

fn read_move(line: Str) -> Move {
  [_, "lift", lift, "lay", lay] = line.words().list() else panic("that isn't a move")
  reading.move(lift.trim_suffix(","), lay)
}

// Expects every page that's printed to be right, and returns each one's puzzle and par.
fn expect_right_pages(brief: Brief, options: Str) -> List<(Puzzle, Int)> {
  stock = brief.stock.map(length => "{length}").join(" ")
  printed = run_command("{brief.lake} {stock} --solutions {options}")
  parts = printed.stdout.split_text("\n\n").list()
  expect printed.exit_code == 0 and parts.size % 3 == 1

  var pages = List<(Puzzle, Int)>()
  for first in 0..parts.size - 1 by 3 {
    (heading, drawing, lines) = (parts[first], parts[first + 1], parts[first + 2].lines())
    drawn = reading.read_strictly(drawing)
    expectations.expect_well_made(drawn, brief.lake, brief.stock)
    par = model.fewest_moves(drawn) else panic("a printed puzzle has no solution")
    expect heading == "Puzzle {pages.size + 1}: par {par}" and lines.size == par
    for index, line in lines { expect line.trim_start().starts_with("{index + 1}. lift ") }
    moves = lines.map(read_move)
    expect model.outcome(drawn, moves) == :across
    referee.check_solution(drawn, moves)
    pages.push((drawn, par))
  }

  pages
}

fn expect_right_page(brief: Brief, options: Str) -> (Puzzle, Int) {
  [page] = expect_right_pages(brief, "--count 1 {options}") else panic("that isn't one page")
  page
}

test "each printed picture has the stock, the printed par and the printed solution" with scenarios {
  brief = samples.brief_of(7, 5, [1, 2, 2, 3])
  with_tool(() => {
    pages = expect_right_pages(brief, "--tries 20000 --seed {each(1..4)}")
    expect pages.size == 3 and pages.all(((_, par)) => par >= 10)
  })
}

// The least par and spans are there so that each case stays as large as it's meant to be.
test "on an author's lakes, the plain model confirms the printed page" with scenarios {
  set_time_limit(120s)
  (brief, tries, least_par, least_spans) = each(
    (samples.brief_of(14, 10, [1, 2, 3, 4]), 200_000, 100, 60),
    (samples.brief_of(12, 8, [1, 1, 2, 2, 3, 3]), 20_000, 50, 40),
    (samples.brief_of(10, 6, [1, 1, 1, 2, 2, 2, 3, 3]), 3000, 10, 30),
    (samples.brief_of(30, 12, [1, 2, 3]), 200_000, 50, 60),
    (samples.brief_of(56, 4, [1, 1]), 10_000, 60, 64),
    (samples.brief_of(65, 1, [1]), 100, 63, 64),
    (samples.brief_of(255, 255, [5, 8, 13]), 10_000, 50, 64),
  )
  with_tool(() => {
    (drawn, par) = expect_right_page(brief, "--tries {tries} --seed 1")
    expect par >= least_par and geometry.span_count(drawn) >= least_spans
  })
}

test "the smallest lake has one puzzle" with scenarios {
  expected = """
    Puzzle 1: par 1

          A   B   C
      1  #@===O   X#

    @ walker   X goal   O pontoon   === and | planks   ~ water   # bank
    Seed: 7. Arrangements tested: 16.

    """
  with_tool(() => {
    expect run_command("3x1 1 -t 16 --seed 7") == CommandResult { stdout: expected }
  })
}

test "the printed seed repeats the run" with scenarios {
  with_tool(() => {
    first = run_command("7x5 1 2 3 -t 1000")
    (_, some(rest)) = first.stdout.cut_text("Seed: ") else panic("no seed was printed")
    expect run_command("7x5 1 2 3 -t 1000 --seed {rest.cut('.').0}") == first
  })
}

// This lake's best puzzle has two shortest solutions, and the solver gives the other one when the
// puzzle is upside down.
test "a puzzle isn't printed again upside down" with scenarios {
  with_tool(() => {
    parts = run_command("5x3 1 2 --seed 4").stdout.split_text("\n\n").list()
    (first, second) = (reading.read_picture(parts[1]), reading.read_picture(parts[3]))
    expect second.pontoons != geometry.upside_down(first).pontoons
  })
}

test "a puzzle isn't printed again in other rows" with scenarios {
  with_tool(() => {
    // The next in order takes the repeat's place, and each stays in the rows where it was found.
    lines = run_command("6x7 2 3 --seed 3 -s").stdout.lines()
    expect lines.filter(line => line.starts_with("  1. "))
      == ["  1. lift A1-D1, lay D1-D4", "  1. lift A2-C2, lay C2-C4", "  1. lift A6-D6, lay D1-D4"]
  })
}

test "a run that has only repeats left prints fewer puzzles" with scenarios {
  with_tool(() => {
    printed = run_command("9x7 4 --seed 1")
    expect printed.exit_code == 0 and pars_in(printed.stdout) == [2, 1]
  })
}

test "asking for more puzzles doesn't spoil them" with scenarios {
  set_time_limit(120s)
  with_tool(() => {
    printed = run_command("7x5 1 2 3 --min-par 20 --seed 1 -n 100").stdout
    expect pars_in(printed) == [29, 28, 26, 24, 24, 24, 24, 24, 23, 22, 21, 21, 20, 20, 20, 20, 20]
    expect printed.ends_with("Arrangements tested: 418,284.\n")
  })
}

test "a count above 16 adds searches, whose arrangements are counted" with scenarios {
  with_tool(() => {
    printed = run_command("9x7 1 2 2 3 --min-par 28 --seed 2 -n 32 -t 16000").stdout
    expect pars_in(printed) == [48, 30, 28, 28]
    expect printed.ends_with("Arrangements tested: 12,689.\n")

    // A sixteenth of these tries has to be rounded up.
    stderr = "planks: found no puzzle of par 99 or more. Seed: 1. Arrangements tested: 703.\n"
    expect run_command("7x5 1 2 3 --min-par 99 --seed 1 -n 40 -t 1000")
      == CommandResult { exit_code: 1, stderr }
  })
}

test "ordinary stocks of long planks get a puzzle" with scenarios {
  set_time_limit(120s)
  brief = each(
    samples.brief_of(12, 8, [4, 5]),
    samples.brief_of(12, 8, [4, 4, 5]),
    samples.brief_of(14, 10, [5, 6]),
    samples.brief_of(14, 10, [5, 5, 6]),
    samples.brief_of(10, 8, [4, 4, 7]),
    samples.brief_of(9, 7, [4, 5, 6]),
    samples.brief_of(8, 6, [3, 3, 5]),
  )
  with_tool(() => expect expect_right_page(brief, "--tries 20000 --seed 1").1 >= 1)
}

test "with under 10,000 tries, a run doesn't start again from sketches" with scenarios {
  stderr = "planks: found no puzzle of par 1 or more. Seed: 1. Arrangements tested: 0.\n"
  with_tool(() => {
    expect run_command("12x8 4 5 -t 9999 --seed 1") == CommandResult { exit_code: 1, stderr }
  })
}

test "finding nothing is a failure" with scenarios {
  stderr = "planks: found no puzzle of par 2 or more. Seed: 7. Arrangements tested: 16.\n"
  with_tool(() => {
    expect run_command("3x1 1 -t 16 --seed 7 --min-par 2") == CommandResult { exit_code: 1, stderr }
  })
}

test "a run uses all its tries, even if every draft is too big" with scenarios {
  with_tool(() => {
    printed = run_command("3x1 1 -t 1000 --max-positions 1 --seed 1")
    expect printed.exit_code == 1
    expect printed.stderr.ends_with("tested: 1,000. Too big to search: 1,000.\n")
  })
}
