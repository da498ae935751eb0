import ./helpers/expectations { expect_well_made }
import ./helpers/samples { brief_of }
import ./model

fn sketches_for(brief: Brief, tries: Int, seed: u64) -> List<Puzzle> {
  var rng = random.new(seed), found = List<Puzzle>()
  for _ in 0..tries { found.push(draw(brief, edit rng) else continue) }
  found
}

type Width = u8 where 3 <= it <= 16
type Height = u8 where 1 <= it <= 12
type Lengths = List<ShortLength> where 1 <= it.size <= 6
type ShortLength = Int where 1 <= it <= 8

test "a sketch is well made" (width: Width, height: Height, lengths: Lengths, seed: u64) {
  brief = brief_of(width, height, lengths.map(length => Length(length)))
  for drawn in sketches_for(brief, 100, seed) { expect_well_made(drawn, brief.lake, brief.stock) }
}

test "some sketches are puzzles, where no draft is" {
  brief = each(
    brief_of(12, 8, [4, 5]),     // The route has to cross itself.
    brief_of(10, 8, [4, 4, 7]),  // So does this one, once she has fetched the long plank.
    brief_of(5, 2, [2, 2]),      // A plank has to be out of her reach.
  )
  sketches = sketches_for(brief, 2000, 1)
  for drawn in sketches { expect_well_made(drawn, brief.lake, brief.stock) }
  expect sketches.any(drawn => model.fewest_moves(drawn) is some(par) and par > 0)
}
