import ./helpers/expectations { expect_well_made }
import ./helpers/generators { drafts_for }
import ./helpers/samples { brief_of, briefs }
import ./solver { Solver }

test "a draft is well made, and can be solved" {
  brief = each(briefs())
  var exact = Solver.new(1_000_000)
  for drafted in drafts_for(brief) {
    expect_well_made(drafted, brief.lake, brief.stock)
    expect exact.solve(drafted) is :par(_)
  }
}

test "there's no draft if the planks can't add up to the lake" {
  var rng = random.new(1)
  for _ in 0..100 { expect draw(brief_of(6, 5, [2, 4]), edit rng) is none }
}
