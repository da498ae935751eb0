// What several modules' tests expect of the puzzles that are made.
import /src/model
import /src/puzzle { Lake, Move, Puzzle }
import ./geometry { gaps, lowered_moves, upside_down }

// Checks what every puzzle that's made has to satisfy, whether or not it can be solved.
pub fn expect_well_made(made: Puzzle, lake: Lake, stock: [puzzle.Length]) {
  expect made.lake == lake
  expect made.planks.map(plank => plank.length()).sorted() == stock.sorted()
  expect made.pontoons.is_sorted() and Set.of(made.pontoons).size == made.pontoons.size
  expect made.pontoons.all(pontoon => pontoon.row < lake.height and pontoon.column < lake.width)
  expect made.pontoons.filter(pontoon => pontoon.column == 0) == [made.start]
  expect made.pontoons.filter(pontoon => pontoon.column == lake.width - 1) == [made.goal]
  allowed = gaps(made.pontoons)
  for i, plank in made.planks {
    expect allowed.has(plank) and not made.planks[..i].any(other => other.collides_with(plank))
  }
}

// Expects no two puzzles to have the same shortest solutions, in any rows or either way up. They're
// compared a lake's height further down, where there's room to move them up as well. Returns each
// puzzle's shortest solutions in every place that was tried.
pub fn expect_no_repeats(puzzles: [Puzzle]) -> List<Set<List<Move>>> {
  var taken = List<Set<List<Move>>>()
  for given in puzzles {
    upright = model.shortest_solutions(given)
    flipped = model.shortest_solutions(upside_down(given))
    expect not taken.has(all_lowered(upright, given.lake.height))
    for rows in 0..2 * given.lake.height {
      taken.extend([all_lowered(upright, rows), all_lowered(flipped, rows)])
    }
  }

  taken
}

fn all_lowered(solutions: Set<List<Move>>, rows: u8) -> Set<List<Move>> {
  Set.of(solutions.map(moves => lowered_moves(moves, rows)))
}
