// Words what `check` has found.
import ./checker { Findings, Prospect }
import ./picture

// Returns a puzzle's lines, with no newline after the last.
pub fn describe(number: Int, findings: Findings, shows_solution: Bool) -> Text {
  var text = "Puzzle {number}: {describe_par(findings.prospect)}"
  if findings.disputed_par is some(par) { text.add(" (heading says {par})") }
  text.add("\n")
  if shows_solution and findings.prospect is :solved(moves) {
    for index, move in moves { text.add(picture.move_line(index + 1, move)) }
  }

  text.trim_suffix("\n")
}

fn describe_par(prospect: Prospect) -> Text {
  match prospect {
    :solved(moves) => "par {moves.size}"
    :unsolvable => "no solution"
    :too_big => "too big to search"
  }
}
