// The words of a booklet: each page's heading and moves, the legend and the `Seed:` line.
// page_reader reads them back by these same constants, so `check` follows any rewording.
import ./approval { Approved }
import ./climb { Tally }
import ./picture { span_name }
import ./puzzle { Move }

pub const before_number = "Puzzle "
pub const before_par = ": par "

// These have to be in lower case, since a move is put in lower case before it's read.
pub const before_lift = "lift "
pub const before_lay = ", lay "

pub const legend = "@ walker   X goal   O pontoon   === and | planks   ~ water   # bank"

// The sentences of the `Seed:` line, in order. Each is its label, a number and a period.
pub table Figure | label: Str {
  seed           | "Seed: "
  tested         | " Arrangements tested: "
  too_big        | " Too big to search: "
}

pub fn page(number: Int, approved: Approved, shows_solution: Bool) -> Text {
  // The par, the picture and the moves are the approved ones, with every move in its turn.
  spec top = "Puzzle {number}: par {approved.moves.size}\n\n{picture.draw(approved.puzzle)}"
  claim result.bytes
    == top.bytes + if shows_solution { "\n".bytes + listing(approved.moves) } else { [] }

  var text = "{heading(number, approved.moves.size)}\n\n{picture.draw(approved.puzzle)}"
  if shows_solution {
    text.add("\n")
    add_solution(edit text, approved.moves)
  }

  text
}

fn heading(number: Int, par: Int) -> Text { "{before_number}{number}{before_par}{par}" }

// Adds a numbered line for each move.
pub fn add_solution(edit text: Text, moves: [Move]) {
  claim text.bytes == (old text).bytes + listing(moves)

  for index, move in moves { text.add(move_line(index + 1, move)) }
}

spec fn listing(moves: [Move]) -> [u8] {
  last = moves.last() else return []
  listing(moves[..moves.size - 1]) + move_line(moves.size, last).bytes
}

fn move_line(number: Int, move: Move) -> Text {
  step = "{number}.".pad_start(4)
  "{step} {move_name(move)}\n"
}

pub fn move_name(move: Move) -> Text {
  "{before_lift}{span_name(move.lift)}{before_lay}{span_name(move.lay)}"
}

pub fn seed_line(seed: u64, tally: Tally) -> Text {
  var text = "{Figure.seed.label}{seed}.{Figure.tested.label}{tally.tested.with_commas()}."
  if tally.too_big > 0 {
    text.add("{Figure.too_big.label}{tally.too_big.with_commas()}.")
  }

  text
}
