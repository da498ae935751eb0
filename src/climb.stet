// Turns an easy puzzle into a hard one by simulated annealing: it keeps every small change that
// leaves the par no lower, and a few that lower it, so as not to be stuck on the first peak.
import random { Rng }
import ./brief { Brief }
import ./change { Arrangement, lengths_in }
import ./draft
import ./judge { Judge }
import ./puzzle { Lake, Move, Puzzle }
import ./rules { is_well_made }
import ./sketch
import ./solver { Verdict }

// The moves are a shortest solution. `positions` is how many the search found on the way.
pub data Solved { puzzle: Puzzle, moves: List<Move>, positions: Int }

// Counts of arrangements. Those that were too big to search are among the tested.
pub data Tally { tested: Int = 0, too_big: Int = 0 }

pub data Climb { best: Solved?, tally: Tally }

// What a climb starts from, and the least par that it has to have. With a par of 0, the planks
// already join the banks. A climb takes such a draft, and leaves the changes to open a gap. Where
// sketches are needed, small changes seldom manage that, so it draws another sketch instead.
pub table Origin | least_par: Int {
  draft          | 0
  sketch         | 1
}

fn Origin.draw(self, brief: Brief, edit rng: Rng) -> Puzzle? {
  match self {
    :draft => draft.draw(brief, edit rng)
    :sketch => sketch.draw(brief, edit rng)
  }
}

data Rated { puzzle: Puzzle, par: Int }

// `first_try` is how many tries it took to get a draft or a sketch.
type Ascent { current: Arrangement, par: Int, best: Rated, first_try: Int }

// A climb that can be put down and taken up again. A try is one attempt at a draft, a sketch or a
// change. Those that break a rule aren't tested.
pub type Climber {
  tries: Int,
  tried: Int = 0,
  rng: Rng,
  origin: Origin,
  tally: Tally = Tally {},
  ascent: Ascent? = none,
}

pub fn Climber.new(tries: Int, rng: Rng, origin: Origin) -> Climber {
  Climber { tries, rng, origin }
}

pub fn Climber.is_done(self) -> Bool { @tried == @tries }

// Makes up to that many more tries. Any judge of this brief will do, whatever it was used for last.
pub fn Climber.advance(edit self, brief: Brief, edit judge: Judge, more: Int) {
  end = @tried + min(more, @tries - @tried)
  while @ascent is none and @tried < end {
    @tried += 1
    drawn = @origin.draw(brief, edit @rng) else continue
    par = @tally.count(judge.rate(drawn)) else continue
    if par < @origin.least_par { continue }
    best = Rated { puzzle: drawn, par }
    @ascent = Ascent { current: Arrangement.of(drawn), par, best, first_try: @tried }
  }

  @anneal(edit judge, end)
}

pub fn Climber.finish(self, edit judge: Judge) -> Climb {
  Climb { best: @ascent.map(ascent => confirm(ascent.best, edit judge)), tally: @tally }
}

fn Climber.anneal(edit self, edit judge: Judge, end: Int) {
  // No run of changes breaks a rule of the layout, or alters the lake or the stock.
  spec lake = (old judge).lake()
  claim if old @ascent is some(before) and before.keeps_to(lake, lengths_in(before.best.puzzle)) {
    @ascent is some(after) and after.keeps_to(lake, lengths_in(before.best.puzzle))
  }

  edit ascent = @ascent else return
  spec stock = lengths_in(ascent.best.puzzle)
  spec was_sound = ascent.keeps_to(lake, stock)
  judge.forget_current()
  var rng = @rng  // A local one can stay in registers.
  for tried in @tried..end {
    invariant if was_sound { ascent.keeps_to(lake, stock) and judge.lake() == lake }

    proposed = ascent.current.propose(edit rng) else continue
    par = @tally.count(judge.rate_change(ascent.current, proposed)) else continue
    if par < ascent.par {
      progress = F64(tried - ascent.first_try) / F64(@tries - ascent.first_try)
      heat = temperature(ascent.best.par, progress)
      if not rng.chance((F64(par - ascent.par) / heat).exp()) { continue }
    }

    judge.accept(edit ascent.current, proposed)
    ascent.par = par
    if par > ascent.best.par { ascent.best = Rated { puzzle: ascent.current.puzzle, par } }
  }

  (@rng, @tried) = (rng, end)
}

spec fn Ascent.keeps_to(self, lake: Lake, stock: [Int]) -> Bool {
  @current.is_sound()
    and is_made_of(@current.puzzle, lake, stock)
    and is_made_of(@best.puzzle, lake, stock)
}

spec fn is_made_of(made: Puzzle, lake: Lake, stock: [Int]) -> Bool {
  is_well_made(made) and made.lake == lake and is_permutation(lengths_in(made), stock)
}

// The loss of par that's accepted about one time in three. It grows with the par, since one change
// to a long puzzle costs more moves. The numbers come from trials on lakes from 7x5 to 14x10.
fn temperature(best_par: Int, progress: F64) -> F64 {
  (0.04 - 0.02 * progress) * F64(best_par + 25)
}

// Returns the par, if there is one.
inline fn Tally.count(edit self, verdict: Verdict) -> Int? {
  @tested += 1
  @too_big += Int(verdict is :too_big)
  if verdict is :par(par) { par } else { none }
}

// The scout's verdicts aren't proved, and a wrong one would otherwise only make for worse puzzles.
fn confirm(best: Rated, edit judge: Judge) -> Solved {
  solved = tidy(best.puzzle, edit judge)
  if solved.moves.size != best.par { panic("the judge gives the solver's par") }
  solved
}

// Sinks the pontoons that make no difference to the search of a solvable puzzle. False trails add
// positions, so they stay.
fn tidy(take peak: Puzzle, edit judge: Judge) -> Solved {
  var kept = peak, sank_any = false
  verdict = judge.solve(kept)
  positions = judge.solver.positions()
  for at in reverse 0..kept.pontoons.size {
    if kept.depends_on(kept.pontoons[at]) { continue }
    var fewer = copy kept
    _ = fewer.pontoons.remove(at)
    if judge.rate(fewer) != verdict { continue }
    _ = judge.solve(fewer)
    if judge.solver.positions() == positions { (kept, sank_any) = (fewer, true) }
  }

  // One that was kept may only have been in the way of one that has gone since.
  if sank_any { return tidy(kept, edit judge) }

  _ = judge.solve(kept)
  moves = judge.solver.solution() else panic("tidying keeps the par")
  Solved { puzzle: kept, moves, positions }
}
