import ./samples { brief_of, expect_well_made }
import ./solver { Solver }

fn briefs() -> List<Brief> {
  [
    brief_of(7, 5, [1, 2, 3]),
    brief_of(3, 1, [1]),
    brief_of(3, 1, [2]),
    brief_of(8, 1, [1, 5]),
    brief_of(15, 1, [3, 5]),  // She can't keep both planks all the way.
    brief_of(8, 9, [3, 5]),   // Every route has to go west at some point.
    brief_of(4, 9, [1, 7]),   // The long plank only fits north to south.
    brief_of(5, 3, [1, 1, 1, 1, 1, 1, 2, 2]),
    brief_of(255, 255, [127, 254]),
  ]
}

// On the most awkward of those lakes, about one attempt in 700 works out.
fn drafts_for(brief: Brief) -> List<Puzzle> {
  var rng = random.new(1), drafts = List<Puzzle>()
  for _ in 0..100_000 {
    drafts.push(draft(brief, edit rng) else continue)
    if drafts.size == 50 { break }
  }

  expect drafts.size == 50
  drafts
}

test "a draft is well made, and can be solved" {
  brief = each(briefs())
  var searcher = Solver.new(1_000_000)
  for drafted in drafts_for(brief) {
    expect_well_made(drafted, brief.lake, brief.stock)
    expect searcher.solve(drafted) is :par(_)
  }
}

test "there's no draft if the planks can't add up to the lake" {
  var rng = random.new(1)
  for _ in 0..100 { expect draft(brief_of(6, 5, [2, 4]), edit rng) is none }
}

test "an arrangement stays well made through any run of changes" {
  brief = each(briefs())
  var rng = random.new(2), arrangements = drafts_for(brief)
  for edit current in arrangements {
    for _ in 0..100 {
      var changed = copy current
      if not vary(edit changed, edit rng) { continue }
      expect_well_made(changed, brief.lake, brief.stock)
      current = changed
    }
  }
}

test "changes reach every part of an arrangement" {
  original = samples.read_picture(samples.leapfrog)
  var rng = random.new(3), results = List<Puzzle>()
  for _ in 0..500 {
    var changed = original
    if vary(edit changed, edit rng) { results.push(changed) }
  }

  expect results.any(changed => changed.start != original.start)
  expect results.any(changed => changed.goal != original.goal)
  expect results.any(changed => changed.pontoons.size > original.pontoons.size)
  expect results.any(changed => changed.pontoons.size < original.pontoons.size)
  expect results.any(changed => not changed.planks.has(samples.span("B1-B3")))
}

test "each obstacle begins at its limit" {
  expect brief_of(7, 5, [1, 5]).obstacle() is none
  expect brief_of(7, 7, [1, 6]).obstacle() is none
  expect brief_of(7, 6, [1, 6]).obstacle() == :too_long(6)
  expect brief_of(7, 5, [2, 4]).obstacle() is none
  expect brief_of(8, 5, [2, 4]).obstacle() == :out_of_step(2)
  expect brief_of(129, 5, [1, 2]).obstacle() is none
  expect brief_of(130, 5, [1, 2]).obstacle() == :too_wide
  expect brief_of(20, 20, List.filled(64, 1)).obstacle() is none
  expect brief_of(20, 20, List.filled(65, 1)).obstacle() == :too_many_planks
}
