// planks LAKE PLANK... [OPTIONS]
// planks check FILE [OPTIONS]
import cli
import io
import system
import ./approval
import ./bare
import ./brief { Brief, Stock }
import ./checker
import ./maker { Count, Plan }
import ./page_reader
import ./picture
import ./puzzle { Lake }
import ./referee
import ./report
import ./rules
import ./solver { PositionLimit, Solver }
import ./wording

// No puzzle is drawn until the referee has seen it solved.
claim before picture.draw(drawn) { referee.check_solution(drawn, _) returned _ }

// Each page is for the lake and the stock on the command line.
claim before wording.page(_, approved, _) {
  any cli.parse<Options>(_, _) returned options {
    approved.brief.lake == options.lake and approved.brief.stock == options.stock
  }
}

// With or without `--bare`, each page has the moves of the puzzle that was made for its number, and
// all of that puzzle but pontoons that those moves don't use.
claim before wording.page(number, approved, _) {
  last maker.make returned batch
    and batch.puzzles.get(number - 1) is some(made)
    and approved.moves == made.moves
    and rules.lacks_only_unused(made.puzzle, made.moves, approved.puzzle)
}

claim before cli.parse<Options>(_, words) {
  any Env.args() returned arguments {
    words.size == arguments.size and every i in 0..words.size { words[i] == arguments[i][..] }
  }
}

// Nothing is printed but those pages, the legend, the counts and the reports of `check`.
claim before Console.print(text) {
  (last wording.page returned latest and text == latest)
    or text == wording.legend
    or (last wording.seed_line returned effort and text == effort)
    or (last report.describe returned described and text == described)
}

// cli prints the help.
claim never uses Stdout except [Console.print, Stdout.flush, cli.read, cli.report]

// Makes puzzles in which a walker crosses a lake by carrying planks between pontoons.
// `planks check FILE` checks saved or edited puzzles, and a reader's moves. See `planks check -h`.
data Options {
  lake: Lake,          // columns by rows, including a bank on each side, as in 7x5
  stock: Stock,        // the length of each plank, as in 1 2 2 3
  count: Count = 3,    // print up to N puzzles; a count above 16 takes longer in proportion
  min_par: Count = 1,  // print only puzzles that take at least N moves
  solutions: Bool,     // print a shortest solution under each puzzle
  // leave out the pontoons that a puzzle's solution doesn't use, except any that are needed to
  // keep its par, to keep it small enough to search, or to tell it from another puzzle
  bare: Bool,
  // share N attempts to draft or change an arrangement among 16 searches; each puzzle above 16
  // adds a search with a sixteenth of N, rounded up; from 10000 up, searches that find no puzzle at
  // all may start again with as many
  tries: Count = 200_000,
  max_positions: PositionLimit = 20_000,  // give up on an arrangement after N positions
  seed: u64?,                             // repeat an earlier run
}

Options is cli.Cli {
  lake as "LAKE",
  stock as "PLANK",
  count as "-n --count",
  solutions as "-s --solutions",
  tries as "-t --tries"
}

// Checks saved or edited puzzles, and a reader's moves.
data CheckOptions {
  solutions: Bool,                           // print a shortest solution to each puzzle
  max_positions: PositionLimit = 1_000_000,  // give up on a search after N positions
  command: Command,
}

type Command =
  // Prints the par of each puzzle in FILE, or in standard input if that's -. A puzzle is a picture
  // as it's printed, and may have a heading before it and moves after it. The moves, such as
  // "lift A5-B5, lay B4-B5", are played from the start, and get a hint if they stop short.
  // Exits with 0 if each puzzle has a par that agrees with any heading and all moves get her
  // across, with 1 if not, and with 2 if the file is unreadable.
  | check(file: cli.FileOrDash)

CheckOptions is cli.Cli { solutions as "-s --solutions", command as "COMMAND" }

// The two commands share few options, so each has a type of its own. The limits allow just one
// type for `cli.read`, so the command that names no file is read by `cli.parse`.
fn main() -> u8 {
  arguments = Env.args()
  words = arguments.map(argument => argument[..])
  code = if words.has("check") { check_pages() } else { make_puzzles(words) }

  // The runtime says this by itself, but only in place of a 0.
  if code != 0 and Stdout.flush() is :failed(_) {
    return io.report(code, "The program couldn't write its standard output.")
  }

  code
}

fn check_pages() -> u8 {
  options = cli.read<CheckOptions>("planks") catch e { return cli.report(e) }
  :check(file) = options.command

  // The whole file is read first, since nothing may be printed if any of it is unreadable.
  pages = page_reader.read(io.reader_or_stdin(file.path()).read_all().utf8_lossy()) catch e {
    return io.report(2, "planks: {e}")
  }

  var exact = Solver.new(options.max_positions), all_pass = true
  for index, given in pages {
    findings = checker.examine(given, edit exact)
    Console.print(report.describe(index + 1, findings, options.solutions))
    if not findings.passes() { all_pass = false }
  }

  if all_pass { 0 } else { 1 }
}

fn make_puzzles(words: [Str]) -> u8 {
  options = cli.parse<Options>("planks", words) catch e { return cli.report(e) }
  brief = Brief { lake: options.lake, stock: options.stock }
  if brief.obstacle() is some(obstacle) {
    return io.report(2, "planks: {obstacle.explain(brief.lake)}")
  }

  plan = Plan {
    count: options.count,
    min_par: options.min_par,
    tries: options.tries,
    limit: options.max_positions,
    seed: options.seed else u64(Random.below(1_000_000_000)),
  }

  var batch = maker.make(brief, plan)
  effort = wording.seed_line(plan.seed, batch.tally)
  if batch.puzzles.is_empty() {
    return io.report(
      1,
      "planks: found no puzzle of par {plan.min_par} or more. {system.unquoted_line(effort)}",
    )
  }

  if options.bare { bare.strip(edit batch.puzzles, plan.limit) }

  var exact = Solver.new(plan.limit)
  for index, solved in batch.puzzles {
    approved = approval.approve(brief, solved.puzzle, solved.moves, edit exact) catch flaw {
      panic("the search broke a rule: {flaw}")
    }

    Console.print(wording.page(index + 1, approved, options.solutions))
  }

  Console.print(wording.legend)
  Console.print(effort)
  0
}
