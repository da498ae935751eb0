// What several modules' tests expect of the puzzles that are made.
import /src/puzzle { Lake, Puzzle }
import ./geometry { gaps }

// Checks what every puzzle that's made has to satisfy, whether or not it can be solved.
pub fn expect_well_made(made: Puzzle, lake: Lake, stock: [puzzle.Length]) {
  expect made.lake == lake
  expect made.planks.map(plank => plank.length()).sorted() == stock.sorted()
  expect made.pontoons.is_sorted() and Set.of(made.pontoons).size == made.pontoons.size
  expect made.pontoons.all(pontoon => pontoon.row < lake.height and pontoon.column < lake.width)
  expect made.pontoons.filter(pontoon => pontoon.column == 0) == [made.start]
  expect made.pontoons.filter(pontoon => pontoon.column == lake.width - 1) == [made.goal]
  allowed = gaps(made.pontoons)
  for i, plank in made.planks {
    expect allowed.has(plank) and not made.planks[..i].any(other => other.collides_with(plank))
  }
}
