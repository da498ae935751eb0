import random
import ./draft
import ./helpers/geometry
import ./helpers/samples { brief_of }

// Compares the verdict on each of that many tries with the solver's. It takes any change that keeps
// the par up, and some others, so the searches grow and the kept scout is often out of date.
// Returns the most spans that an accepted arrangement had.
fn expect_solver_verdicts(brief: Brief, limit: PositionLimit, tries: Int, seed: u64) -> Int {
  var rng = random.new(seed), judge = Judge.new(brief, limit, tries), exact = Solver.new(limit)
  var drafted: Puzzle? = none
  while drafted is none { drafted = draft.draw(brief, edit rng) }
  var current = Arrangement.of(drafted else panic("the loop ends on a draft"))
  var changed = copy current.puzzle, latest_par = 0, most_spans = 0
  for _ in 0..tries {
    proposed = current.propose(edit rng) else continue
    current.preview(proposed, edit changed)
    expected = exact.solve(changed) catch :too_many_spans { :too_big }
    expect judge.rate_change(current, proposed) == expected

    :par(par) = expected else continue
    if par < latest_par and not rng.chance(0.02) { continue }
    judge.accept(edit current, proposed)
    expect current.puzzle == changed
    latest_par = par
    most_spans = max(most_spans, geometry.span_count(changed))
  }

  most_spans
}

// A climb shows only its best puzzle and two counts, which most wrong verdicts wouldn't alter.
test "on an author's lakes, every verdict is the solver's" {
  set_time_limit(120s)
  (brief, limit, tries, least_spans) = each(
    (brief_of(7, 5, [1, 2, 3]), 20_000, 20_000, 20),
    (brief_of(14, 10, [1, 2, 3, 4]), 20_000, 10_000, 60),
    (brief_of(12, 8, [1, 1, 2, 2, 3, 3]), 20_000, 2000, 40),
    (brief_of(12, 8, [1, 1, 2, 2, 3, 3, 4]), 40_000, 2000, 33),  // Wider vectors begin at 33.
    (brief_of(40, 6, [1, 2, 3]), 2000, 4000, 64),
    (brief_of(56, 4, [1, 1]), 20_000, 4000, 64),
  )
  expect expect_solver_verdicts(brief, limit, tries, 1) >= least_spans
}

test "for any seed and limit, every verdict is the solver's" (seed: u64, limit: u8) {
  briefs = [
    brief_of(5, 5, [1, 2, 4]),
    brief_of(9, 7, [1, 2, 2, 3]),
    brief_of(6, 4, [1, 1, 1, 1, 2]),
  ]
  for brief in briefs {
    _ = expect_solver_verdicts(brief, 1 + 4 * Int(limit), 200, seed)
  }
}
