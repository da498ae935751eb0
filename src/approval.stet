// The last word on a puzzle before it's printed. It believes nothing that the annealing says, so a
// slip in that code can cost a good puzzle or end the run, but can't print a wrong one.
import ./brief { Brief }
import ./puzzle { Move, Puzzle }
import ./referee
import ./rules { has_banks, is_in_order, is_solution, takes_at_least }
import ./solver { Solver }

pub type Flaw = wrong_lake | wrong_stock | out_of_order | stray_pontoon | wrong_par

pub type Approved {
  pub readonly brief: Brief,
  pub readonly puzzle: Puzzle,
  pub readonly moves: List<Move>,
}
  // It has the brief's lake, with one pontoon on each bank and none outside.
  claim @puzzle.lake == @brief.lake and has_banks(@puzzle)
  // It has just the brief's planks.
  claim is_permutation(@puzzle.planks.map(plank => plank.length()), @brief.stock)
  // The moves get her across by the rules, and no fewer would.
  claim is_solution(@puzzle, @moves) and takes_at_least(@puzzle, @moves.size)

// Fails with a flaw, or with the referee's foul. The solver's limit has to fit the puzzle.
pub fn approve(brief: Brief, made: Puzzle, moves: [Move], edit exact: Solver) -> Approved {
  claim if succeeds {
    result.brief == brief and result.puzzle == made and result.moves == moves
  }

  if made.lake != brief.lake { fail Flaw.wrong_lake }
  lengths = made.planks.map(plank => plank.length())
  if lengths.sorted() != brief.stock.sorted() { fail Flaw.wrong_stock }
  if not is_ascending(made) { fail Flaw.out_of_order }
  if not is_within_banks(made) { fail Flaw.stray_pontoon }
  referee.check_solution(made, moves)
  verdict = exact.solve(made) catch _ { fail Flaw.wrong_par }
  if verdict != :par(moves.size) { fail Flaw.wrong_par }
  Approved { brief, puzzle: made, moves }
}

fn is_ascending(made: Puzzle) -> Bool {
  claim result == is_in_order(made.pontoons)

  every i in 1..made.pontoons.size { made.pontoons[i - 1] < made.pontoons[i] }
}

fn is_within_banks(made: Puzzle) -> Bool {
  claim result == has_banks(made)

  east = made.lake.bank_to_bank()
  made.pontoons.all(point => point.row < made.lake.height and point.column <= east)
    and made.pontoons.has(made.start)
    and made.pontoons.has(made.goal)
    and made.start.column == 0
    and made.goal.column == east
    and made.pontoons.all(point => {
      0 < point.column < east or point == made.start or point == made.goal
    })
}
