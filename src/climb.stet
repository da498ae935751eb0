// Turns an easy puzzle into a hard one by simulated annealing: it keeps every small change that
// leaves the par no lower, and a few that lower it, so as not to be stuck on the first peak.
import random { Rng }
import ./arrange { Brief }
import ./change { Arrangement }
import ./judge { Judge }
import ./puzzle { Move, Puzzle }
import ./solver { PositionLimit, Verdict }

// The moves are a shortest solution. `positions` is how many the search found on the way.
pub data Solved { puzzle: Puzzle, moves: List<Move>, positions: Int }

// Counts of arrangements. Those that were too big to search are among the tested.
pub data Tally { tested: Int = 0, too_big: Int = 0 }

pub data Climb { best: Solved?, tally: Tally }

data Rated { puzzle: Puzzle, par: Int }

type Climber { judge: Judge, rng: Rng, tally: Tally = Tally {} }

// A try is one attempt at a draft or a change. Those that break a rule aren't tested.
pub fn run(brief: Brief, tries: Int, limit: PositionLimit, rng: Rng) -> Climb {
  var climber = Climber { judge: Judge.new(brief, limit, tries), rng }
  for tried in 1..=tries {
    drafted = arrange.draft(brief, edit climber.rng) else continue
    par = climber.tally.count(climber.judge.rate(drafted)) else continue
    peak = climber.anneal(Rated { puzzle: drafted, par }, tries - tried)
    return Climb { best: tidy(peak.puzzle, edit climber.judge), tally: climber.tally }
  }

  Climb { best: none, tally: climber.tally }
}

fn Climber.anneal(edit self, first: Rated, tries: Int) -> Rated {
  var current = Arrangement.of(first.puzzle), current_par = first.par
  var best = first
  for tried in 0..tries {
    proposed = current.propose(edit @rng) else continue
    par = @tally.count(@judge.rate_change(current, proposed)) else continue
    if par < current_par {
      heat = temperature(best.par, F64(tried) / F64(tries))
      if not @rng.chance((F64(par - current_par) / heat).exp()) { continue }
    }

    @judge.accept(edit current, proposed)
    current_par = par
    if par > best.par { best = Rated { puzzle: current.puzzle, par } }
  }

  best
}

// The loss of par that's accepted about one time in three. It grows with the par, since one change
// to a long puzzle costs more moves. The numbers come from trials on lakes from 7x5 to 14x10.
fn temperature(best_par: Int, progress: F64) -> F64 {
  (0.04 - 0.02 * progress) * F64(best_par + 25)
}

// Returns the par, if there is one.
inline fn Tally.count(edit self, verdict: Verdict) -> Int? {
  @tested += 1
  @too_big += Int(verdict is :too_big)
  if verdict is :par(par) { par } else { none }
}

// Sinks the pontoons that make no difference to the search of a solvable puzzle. False trails add
// positions, so they stay.
fn tidy(take peak: Puzzle, edit searcher: Judge) -> Solved {
  var kept = peak
  verdict = searcher.solve(kept)
  positions = searcher.solver.positions()
  for at in reverse 0..kept.pontoons.size {
    if kept.depends_on(kept.pontoons[at]) { continue }
    var fewer = copy kept
    _ = fewer.pontoons.remove(at)
    if searcher.rate(fewer) != verdict { continue }
    _ = searcher.solve(fewer)
    if searcher.solver.positions() == positions { kept = fewer }
  }

  _ = searcher.solve(kept)
  moves = searcher.solver.solution() else panic("tidying keeps the par")
  Solved { puzzle: kept, moves, positions }
}
