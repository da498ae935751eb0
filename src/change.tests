import ./plain
import ./samples { briefs, drafts_for, expect_well_made }

fn Arrangement.changed_by(self, change: Change) -> Puzzle {
  var changed = copy @puzzle
  @preview(change, edit changed)
  changed
}

test "every change is the one that the plain code makes, and keeps the arrangement well made" {
  brief = each(briefs())
  var rng = random.new(2), plain_rng = random.new(2)
  for drafted in drafts_for(brief) {
    var current = Arrangement.of(drafted), changed = copy drafted
    for _ in 0..100 {
      var expected = copy current.puzzle
      proposed = current.propose(edit rng)
      expect plain.vary(edit expected, edit plain_rng) == (proposed is not none)
      change = proposed else continue
      current.preview(change, edit changed)
      expect changed == expected
      expect_well_made(changed, brief.lake, brief.stock)
      var marks = copy current.marks
      current.preview_marks(change, edit marks)
      current.accept(change, edit changed)
      expect current == Arrangement.of(expected) and current.marks == marks
    }
  }

  expect rng.next() == plain_rng.next()
}

test "changes reach every part of an arrangement" {
  original = samples.read_picture(samples.leapfrog)
  arrangement = Arrangement.of(original)
  var rng = random.new(3), results = List<Puzzle>()
  for _ in 0..500 {
    results.push(arrangement.changed_by(arrangement.propose(edit rng) else continue))
  }

  expect results.any(changed => changed.start != original.start)
  expect results.any(changed => changed.goal != original.goal)
  expect results.any(changed => changed.pontoons.size > original.pontoons.size)
  expect results.any(changed => changed.pontoons.size < original.pontoons.size)
  expect results.any(changed => not changed.planks.has(samples.span("B1-B3")))
}

test "arrangements have the same marks only if they're the same" {
  var seen = Map<List<u64>, Puzzle>(), repeats = 0
  for seed in 0..20 {
    for sample in samples.wandering(samples.brief_of(5, 3, [1, 1, 2]), seed) {
      sorted = Puzzle { ..sample, planks: sample.planks.sorted_by(plank => (plank.from, plank.to)) }
      marks = Arrangement.of(sample).marks
      repeats += Int(seen.has(marks))
      expect seen.get_or_insert(marks, sorted) == sorted
    }
  }

  expect repeats > 100 and seen.size > 100
}
