import random
import ./helpers/generators
import ./helpers/geometry
import ./helpers/samples { brief_of }
import ./solver { Solver }

fn Scout.rate_within(edit self, sample: Puzzle, limit: Int) -> Verdict? {
  @limit = limit
  @rate(sample)
}

// Tries the limits on each side of the solver's count, where one position makes the difference.
// Returns that count.
fn expect_solver_verdict(edit scout: Scout, edit exact: Solver, sample: Puzzle) -> Int {
  verdict = exact.solve(sample)
  positions = exact.positions()
  expect verdict != :too_big and scout.rate_within(sample, 4_000_000_000) == verdict

  at_limit = scout.rate_within(sample, positions)
  expect at_limit == verdict or (verdict is :par(_) and at_limit is none)
  if positions > 1 {
    over_limit = scout.rate_within(sample, positions - 1)
    expect over_limit == :too_big or (verdict is :par(_) and over_limit is none)
  }

  positions
}

test "it gives the solver's verdict on scattered pontoons" {
  var scout = Scout.new(1), exact = Solver.new(1_000_000)
  for seed in 0..2000 {
    _ = expect_solver_verdict(edit scout, edit exact, generators.scattered(seed))
  }
}

test "it gives the solver's verdict on drafts and their changes" {
  (brief, size) = each(
    (brief_of(3, 3, [1, 2]), 1),
    (brief_of(9, 7, [1, 2, 2, 3]), 100),
    (brief_of(14, 10, [1, 2, 3, 4]), 100),
    (brief_of(8, 5, [1, 1, 2, 2, 3, 3]), 2000),
    (brief_of(6, 3, [1, 1, 1, 1, 1, 1, 1]), 2000),  // Regions are large, and levels are wide.
  )
  var scout = Scout.new(1), exact = Solver.new(1_000_000), largest = 0
  for seed in 0..6 {
    for sample in generators.wandering(brief, seed) {
      largest = max(largest, expect_solver_verdict(edit scout, edit exact, sample))
    }
  }

  expect largest > size
}

test "it leaves a large stock to the solver" {
  var scout = Scout.new(1000)
  expect scout.rate(generators.wandering(brief_of(5, 5, List.filled(8, 1)), 1)[0]) is none
}

test "moving the goal gives the solver's verdict, in whatever order the rows are tried" {
  (brief, limit) =
    (each(brief_of(5, 5, [1, 2, 4]), brief_of(9, 7, [1, 2, 2, 3])), each(5, 60, 9999))
  var scout = Scout.new(limit), exact = Solver.new(limit), rng = random.new(1), pars = 0
  for seed in 0..4 {
    for sample in generators.wandering(brief, seed) {
      if sample.planks.any(plank => plank.ends_at(sample.goal)) { continue }
      _ = scout.rate(sample)
      for _ in 0..4 {
        moved = geometry.with_goal_in(sample, u8(rng.below(brief.lake.height)))
        verdict = scout.rate_goal(moved.goal.row) else continue
        expect verdict == exact.solve(moved)
        pars += Int(verdict is :par(_) and moved != sample)
      }
    }
  }

  expect pars > 0
}
