// Words what `check` has found.
import ./checker { Answer, Findings, Prospect }
import ./wording

// Returns a puzzle's lines, with no newline after the last.
pub fn describe(number: Int, findings: Findings, shows_solution: Bool) -> Text {
  var text = "Puzzle {number}: {describe_par(findings.prospect)}"
  if findings.disputed_par is some(par) { text.add(" (heading says {par})") }
  text.add("\n")
  if findings.answer is some(answer) { text.add("{describe_answer(answer)}\n") }
  if shows_solution and findings.prospect is :solved(moves) {
    wording.add_solution(edit text, moves)
  }

  text.trim_suffix("\n")
}

fn describe_par(prospect: Prospect) -> Text {
  match prospect {
    :solved(moves) => "par {moves.size}"
    :unsolvable => "no solution"
    :too_big => "too big to search"
  }
}

fn describe_answer(answer: Answer) -> Text {
  match answer {
    :legal(count, :solved([])) => "Across after move {count}"
    :legal(count, :solved(moves)) =>
      "Not across after move {count}: {moves.size} to go, next {wording.move_name(moves[0])}"
    :legal(count, rest) => "Not across after move {count}: {describe_par(rest)}"
    :illegal(number, foul) => "Illegal move {number}: {foul.reason}"
  }
}
