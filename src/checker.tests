import random
import ./helpers/generators
import ./helpers/geometry
import ./helpers/reading
import ./helpers/samples
import ./model

// She's put at the other end of the plank from where the referee puts her.
fn after(given: Puzzle, move: Move) -> Puzzle {
  planks = given.planks.filter(plank => plank != move.lift) + [move.lay]
  Puzzle { ..given, planks, start: move.lay.to }
}

fn moves_to_try(given: Puzzle) -> List<Move> {
  gaps = geometry.gaps(given.pontoons)
  given.planks.flat_map(lift => gaps.map(lay => Move { lift, lay }))
}

fn expect_model_prospect(given: Puzzle, prospect: Prospect) {
  fewest = model.fewest_moves(given) else {
    expect prospect == :unsolvable
    return
  }

  :solved(moves) = prospect else panic("the model found a solution")
  expect moves.size == fewest and model.outcome(given, moves) == :across
}

test "at each turn of a random game, the findings are the plain model's" (seed: u32) {
  sample = generators.scattered(seed)
  var exact = Solver.new(1_000_000), rng = random.new(seed)
  var rest = copy sample, moves = List<Move>()
  for turn in 1..=8 {
    tried = moves_to_try(rest)
    wild = rng.choice(tried) else break
    if model.objection(rest, wild) is some(reason) {
      :illegal(number, foul) = play(sample, moves + [wild, wild], edit exact) else {
        panic("an illegal move was accepted")
      }

      expect number == turn and foul.reason == reason
    }

    chosen = rng.choice(tried.filter(move => model.objection(rest, move) is none)) else break
    moves.push(chosen)
    rest = after(rest, chosen)
    findings = examine(Page { heading_par: none, puzzle: sample, moves }, edit exact)
    some(:legal(count, prospect)) = findings.answer else panic("a legal move was refused")
    expect count == turn
    expect_model_prospect(sample, findings.prospect)
    expect_model_prospect(rest, prospect)
    expect findings.passes() == (model.outcome(sample, moves) is :across)
  }
}

// So ties go the same way from anywhere, and a hint never leads to a search that's too big.
test "with no positions to spare, the hints follow the printed solution to its end" {
  var longest = 0
  winding = reading.read_picture(samples.winding)
  for sample in [winding] + List.filled_by(2000, generators.scattered) {
    var exact = Solver.new(1_000_000)
    _ = exact.solve(sample)
    solution = exact.solution() else continue
    for done in 0..=solution.size {
      exact = Solver.new(max(exact.positions(), 1))
      expect play(sample, solution[..done], edit exact) == :legal(done, :solved(solution[done..]))
    }

    longest = max(longest, solution.size)
  }

  expect longest == 24
}
