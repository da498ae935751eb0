import random

test "it keeps the first visit to each position, through growing and clearing" {
  var visited = Visited.new(100), rng = random.new(1)
  for additions in [20_000, 10, 10, 2000] {
    var model = Map<Position, Visit>()
    visited.clear()
    for parent in 0..additions {
      found = Position { layout: u64(rng.below(200)) << 56, reach: u64(rng.below(50)) }
      visit = Visit { position: found, parent: u32(parent) }
      visited.add(visit)
      if not model.has(found) { model[found] = visit }
    }

    expect visited.visits == model.values()
  }
}
