import ./samples { brief_of, briefs, drafts_for, expect_well_made }
import ./solver { Solver }

test "a draft is well made, and can be solved" {
  brief = each(briefs())
  var searcher = Solver.new(1_000_000)
  for drafted in drafts_for(brief) {
    expect_well_made(drafted, brief.lake, brief.stock)
    expect searcher.solve(drafted) is :par(_)
  }
}

test "there's no draft if the planks can't add up to the lake" {
  var rng = random.new(1)
  for _ in 0..100 { expect draft(brief_of(6, 5, [2, 4]), edit rng) is none }
}

test "each obstacle begins at its limit" {
  expect brief_of(7, 5, [1, 5]).obstacle() is none
  expect brief_of(7, 7, [1, 6]).obstacle() is none
  expect brief_of(7, 6, [1, 6]).obstacle() == :too_long(6)
  expect brief_of(7, 5, [2, 4]).obstacle() is none
  expect brief_of(8, 5, [2, 4]).obstacle() == :out_of_step(2)
  expect brief_of(129, 5, [1, 2]).obstacle() is none
  expect brief_of(130, 5, [1, 2]).obstacle() == :too_wide
  expect brief_of(20, 20, List.filled(64, 1)).obstacle() is none
  expect brief_of(20, 20, List.filled(65, 1)).obstacle() == :too_many_planks
}
