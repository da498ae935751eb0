import ./helpers/expectations { expect_well_made }
import ./helpers/generators { drafts_for }
import ./helpers/samples { briefs }
import ./plain

test "every change is the one that the plain code makes, and keeps the arrangement well made" {
  brief = each(briefs())
  var rng = random.new(2), plain_rng = random.new(2)
  for drafted in drafts_for(brief) {
    var current = Arrangement.of(drafted), changed = copy drafted
    for _ in 0..100 {
      var expected = copy current.puzzle
      proposed = current.propose(edit rng)
      expect plain.vary(edit expected, edit plain_rng) == (proposed is not none)
      change = proposed else continue
      current.preview(change, edit changed)
      expect changed == expected
      expect_well_made(changed, brief.lake, brief.stock)
      var marks = copy current.marks
      current.preview_marks(change, edit marks)
      current.accept(change, edit changed)
      expect current == Arrangement.of(expected) and current.marks == marks
    }
  }

  expect rng.next() == plain_rng.next()
}
