// Judges a page that has been read back. Its puzzle may be anything that a picture can show.
import ./page_reader { Page }
import ./puzzle { Move, Puzzle }
import ./referee { Foul }
import ./solver { Solver }

// `solved` has a shortest solution, which is empty if she can already walk across.
pub type Prospect = solved(List<Move>) | unsolvable | too_big

// How a reader's moves turn out. If they're legal, `rest` is her prospect from where they leave
// her.
pub type Answer = legal(count: Int, rest: Prospect) | illegal(number: Int, Foul)

// `disputed_par` is the heading's, if it isn't confirmed. A page with no moves has no answer.
pub data Findings { prospect: Prospect, disputed_par: Text?, answer: Answer? }

pub fn examine(page: Page, edit exact: Solver) -> Findings {
  prospect = search(page.puzzle, edit exact)
  is_confirmed = prospect is :solved(moves) and page.heading_par == "{moves.size}"
  Findings {
    prospect,
    disputed_par: if is_confirmed { none } else { page.heading_par },
    answer: if page.moves.is_empty() { none } else { play(page.puzzle, page.moves, edit exact) },
  }
}

pub fn Findings.passes(self) -> Bool {
  @prospect is :solved(_)
    and @disputed_par is none
    and @answer is none | some(:legal(_, :solved([])))
}

fn play(given: Puzzle, moves: [Move], edit exact: Solver) -> Answer {
  match referee.replay(given, moves) {
    :legal(rest) => :legal(moves.size, search(rest, edit exact))
    :illegal(turn, foul) => :illegal(turn + 1, foul)
  }
}

fn search(given: Puzzle, edit exact: Solver) -> Prospect {
  // This takes no search, so it doesn't matter how many spans there are.
  if referee.is_across(given) { return :solved([]) }

  verdict = exact.solve(given) catch reason {
    match reason {
      :too_many_spans => return :too_big
      :misplaced_plank => panic("a plank that was read or laid joins neighboring pontoons")
    }
  }

  :par(par) = verdict else return if verdict is :unsolvable { :unsolvable } else { :too_big }
  moves = exact.solution() else panic("a puzzle with a par has a solution")
  referee.check_solution(given, moves) catch foul { panic("the search broke a rule: {foul}") }
  if moves.size != par { panic("the search's solution isn't as long as its par") }
  :solved(moves)
}
