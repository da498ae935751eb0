// Judges a page that has been read back. Its puzzle may be anything that a picture can show.
import ./page_reader { Page }
import ./puzzle { Move, Puzzle }
import ./referee { Foul, is_first_foul }
import ./rules {
  are_legal, can_walk, has_goal_ahead, is_in_order, is_left_after, is_solution, is_well_made,
  takes_at_least,
}
import ./solver { Solver }

// `solved` has a shortest solution, which is empty if she can already walk across.
pub type Prospect = solved(List<Move>) | unsolvable | too_big

// How a reader's moves turn out. If they're legal, `rest` is her prospect from where they leave
// her.
pub type Answer = legal(count: Int, rest: Prospect) | illegal(number: Int, Foul)

// `disputed_par` is the heading's, if it isn't confirmed. A page with no moves has no answer.
pub data Findings { prospect: Prospect, disputed_par: Text?, answer: Answer? }

pub fn examine(page: Page, edit exact: Solver) -> Findings {
  proved require is_well_made(page.puzzle)
  claim is_prospect_of(page.puzzle, result.prospect)
  claim match result.answer {
    some(answer) => not page.moves.is_empty() and is_answer_to(page.puzzle, page.moves, answer)
    none => page.moves.is_empty()
  }

  // A page passes just when it has a par that any heading gives, and any moves are a solution.
  claim result.passes()
    == (result.prospect is :solved(shortest)
      and (page.heading_par is none or page.heading_par == "{shortest.size}")
      and (page.moves.is_empty() or is_solution(page.puzzle, page.moves)))

  prospect = search(page.puzzle, edit exact)
  is_confirmed = prospect is :solved(moves) and page.heading_par == "{moves.size}"
  Findings {
    prospect,
    disputed_par: if is_confirmed { none } else { page.heading_par },
    answer: if page.moves.is_empty() { none } else { play(page.puzzle, page.moves, edit exact) },
  }
}

pub fn Findings.passes(self) -> Bool {
  @prospect is :solved(_)
    and @disputed_par is none
    and @answer is none | some(:legal(_, :solved([])))
}

fn play(given: Puzzle, moves: [Move], edit exact: Solver) -> Answer {
  proved require is_well_made(given)
  claim is_answer_to(given, moves, result)
  claim (result is :legal(_, :solved([]))) == is_solution(given, moves)

  match referee.replay(given, moves) {
    :legal(rest) => :legal(moves.size, search(rest, edit exact))
    :illegal(turn, foul) => :illegal(turn + 1, foul)
  }
}

fn search(given: Puzzle, edit exact: Solver) -> Prospect {
  proved require is_in_order(given.pontoons) and has_goal_ahead(given)
  proved require rules.is_laid_out(given.pontoons, given.planks)
  claim is_prospect_of(given, result)

  // This takes no search, so it doesn't matter how many spans there are.
  if referee.is_across(given) { return :solved([]) }

  verdict = exact.solve(given) catch reason {
    match reason {
      :too_many_spans => return :too_big
      :misplaced_plank => panic("a plank that was read or laid joins neighboring pontoons")
    }
  }

  :par(par) = verdict else return if verdict is :unsolvable { :unsolvable } else { :too_big }
  moves = exact.solution() else panic("a puzzle with a par has a solution")
  referee.check_solution(given, moves) catch foul { panic("the search broke a rule: {foul}") }
  if moves.size != par { panic("the search's solution isn't as long as its par") }
  :solved(moves)
}

// Giving up says nothing of a puzzle, except that she isn't across already.
spec fn is_prospect_of(given: Puzzle, prospect: Prospect) -> Bool {
  (prospect is :solved([])) == can_walk(given.planks, given.start, given.goal) and match prospect {
    :solved(moves) => is_solution(given, moves) and takes_at_least(given, moves.size)
    :unsolvable => every moves: List<Move> { not is_solution(given, moves) }
    :too_big => true
  }
}

spec fn is_answer_to(given: Puzzle, moves: [Move], answer: Answer) -> Bool {
  match answer {
    :legal(count, prospect) => count == moves.size
      and are_legal(given, moves, count)
      and any rest: Puzzle {
        is_left_after(given, moves, rest) and is_prospect_of(rest, prospect)
      }
    :illegal(number, foul) => is_first_foul(given, moves, number - 1, foul)
  }
}
