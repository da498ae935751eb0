import ./helpers/generators
import ./helpers/reading { move, read_picture }
import ./helpers/samples { crossroads, leapfrog }
import ./model
import ./referee

fn verdict_on(drawing: Str, limit: PositionLimit = 1000) -> Verdict {
  var solver = Solver.new(limit)
  solver.solve(read_picture(drawing))
}

expect verdict_on(leapfrog) == :par(2)
expect verdict_on(crossroads) == :par(3)
expect verdict_on(crossroads.replace("O   ~   O", "O   ~   ~")) == :unsolvable
expect verdict_on(crossroads, 2) == :too_big

test "the solution names each move" {
  var solver = Solver.new(1000)
  _ = solver.solve(read_picture(crossroads))
  moves = solver.solution() else panic("it has a par")
  expect moves == [move("A2-B2", "B1-B2"), move("C1-C3", "B5-D5"), move("B2-B5", "B2-E2")]
}

test "the par is the plain model's, and the referee accepts the solution" {
  var solver = Solver.new(1_000_000), pars = Set<Int>()
  for seed in 0..2000 {
    sample = generators.scattered(seed)
    verdict = solver.solve(sample)
    par = model.fewest_moves(sample) else {
      expect verdict == :unsolvable and solver.solution() is none
      continue
    }

    expect verdict == :par(par)
    moves = solver.solution() else panic("it has a par")
    expect moves.size == par
    referee.check_solution(sample, moves)
    pars.add(par)
  }

  expect pars.has(0) and pars.size > 10
}

test "she can start from any pontoon, as in the middle of a game" {
  var solver = Solver.new(1_000_000), pars = Set<Int>()
  for seed in 0..2000 {
    sample = generators.scattered(seed)
    for start in sample.pontoons.filter(pontoon => pontoon != sample.goal) {
      rest = Puzzle { ..sample, start }
      verdict = solver.solve(rest)
      expect verdict == if model.fewest_moves(rest) is some(par) { :par(par) } else { :unsolvable }
      moves = solver.solution() else continue
      referee.check_solution(rest, moves)
      pars.add(moves.size)
    }
  }

  expect pars.has(0) and pars.size > 10
}
