import random
import ./helpers/generators
import ./helpers/geometry
import ./helpers/reading { move, read_picture, span }
import ./helpers/samples { crossroads, leapfrog }
import ./model { Outcome }

test "a plank is carried over the others, to clear the way" {
  moves = [move("A2-B2", "B1-B2"), move("C1-C3", "B5-D5"), move("B2-B5", "B2-E2")]
  check_solution(read_picture(crossroads), moves)
  expect check_solution(read_picture(crossroads), moves[..each(0..3)]) fails :not_across
}

fn open_with(lift: Str, lay: Str) { check_solution(read_picture(crossroads), [move(lift, lay)]) }

test "each kind of foul is called" {
  expect open_with("B1-B2", "A2-B2") fails :no_such_plank
  expect open_with("B2-B5", "B1-B2") fails :wrong_length
  expect open_with("A2-B2", "B2-C2") fails :off_pontoons
  expect open_with("B2-B5", "B2-E2") fails :collision
  expect open_with("B1-C1", "B1-B2") fails :out_of_reach
  expect check_solution(read_picture(leapfrog), [move("B1-B3", "B1-D1")]) fails :over_pontoon
}

test "she can't lay a plank where she can't carry it, or on another" {
  expect check_solution(read_picture(leapfrog), [move("A3-B3", "D3-E3")]) fails :not_carried
  expect check_solution(read_picture(leapfrog), [move("A3-B3", "B1-C1")]) fails :collision
}

test "a plank that she has left behind is out of reach" {
  moves = [move("B1-B3", "B3-D3"), move("B1-C1", "C1-D1")]
  expect check_solution(read_picture(leapfrog), moves) fails :out_of_reach
}

test "a puzzle that's laid out illegally is refused" {
  legal = read_picture(crossroads)
  expect check_solution(Puzzle { ..legal, planks: [span("A2-E2")] }, []) fails :over_pontoon
  expect check_solution(Puzzle { ..legal, planks: [span("B2-C2")] }, []) fails :off_pontoons
  crossed = Puzzle { ..legal, planks: ["A2-B2", "B2-E2", "C1-C3"].map(span) }
  expect check_solution(crossed, []) fails :collision
}

fn outcome(sample: Puzzle, moves: [Move]) -> Outcome {
  check_solution(sample, moves) catch foul {
    return if foul is :not_across { :not_across } else { :foul }
  }

  :across
}

// The referee is proved to follow rules.stet, so this is a test of how the rules are worded there.
test "at each turn of a random game, it allows just the moves that the plain model does" {
  var seen = Set<Outcome>(), longest = 0
  for seed in 0..200 {
    sample = generators.scattered(seed)
    spans = geometry.gaps(sample.pontoons) + [span("A1-C1"), span("B1-B3")]
    var rng = random.new(seed), moves = List<Move>(), planks = copy sample.planks
    for _ in 0..5 {
      var allowed = List<Move>()
      for lift in planks + [spans[0]] {
        for lay in spans {
          tried = moves + [Move { lift, lay }]
          expected = model.outcome(sample, tried)
          expect outcome(sample, tried) == expected
          seen.add(expected)
          if expected is not :foul and lift != lay { allowed.push(Move { lift, lay }) }
        }
      }

      chosen = rng.choice(allowed) else break
      moves.push(chosen)
      planks = planks.filter(plank => plank != chosen.lift) + [chosen.lay]
    }

    longest = max(longest, moves.size)
  }

  expect seen.size == 3 and longest == 5
}

test "of several fouls in a move, it calls the one that the plain model does" {
  var seen = Set<Text>()
  for seed in 0..200 {
    sample = generators.scattered(seed)
    spans = geometry.all_spans(sample.lake)
    for lift in sample.planks + [spans[0]] {
      for lay in spans {
        game = Game { pontoons: sample.pontoons, planks: sample.planks, walker: sample.start }
        expected = model.objection(sample, Move { lift, lay }) else "legal"
        expect (game.foul_in(Move { lift, lay })?.reason else "legal") == expected
        seen.add(expected)
      }
    }
  }

  expect seen.size == 8
}
