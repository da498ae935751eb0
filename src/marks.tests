import ./helpers/generators
import ./helpers/geometry { with_sorted_planks }
import ./helpers/samples

test "arrangements have the same marks only if they're the same" {
  var seen = Map<List<u64>, Puzzle>(), repeats = 0
  for seed in 0..20 {
    for sample in generators.wandering(samples.brief_of(5, 3, [1, 1, 2]), seed) {
      sorted = with_sorted_planks(sample)
      marks = Arrangement.of(sample).marks
      repeats += Int(seen.has(marks))
      expect seen.get_or_insert(marks, sorted) == sorted
    }
  }

  expect repeats > 100 and seen.size > 100
}
