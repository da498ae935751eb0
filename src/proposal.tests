import ./helpers/reading
import ./helpers/samples

fn Arrangement.changed_by(self, change: Change) -> Puzzle {
  var changed = copy @puzzle
  @preview(change, edit changed)
  changed
}

test "changes reach every part of an arrangement" {
  original = reading.read_picture(samples.leapfrog)
  arrangement = Arrangement.of(original)
  var rng = random.new(3), results = List<Puzzle>()
  for _ in 0..500 {
    results.push(arrangement.changed_by(arrangement.propose(edit rng) else continue))
  }

  expect results.any(changed => changed.start != original.start)
  expect results.any(changed => changed.goal != original.goal)
  expect results.any(changed => changed.pontoons.size > original.pontoons.size)
  expect results.any(changed => changed.pontoons.size < original.pontoons.size)
  expect results.any(changed => not changed.planks.has(reading.span("B1-B3")))
}
