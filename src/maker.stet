// Runs many climbs on all cores, and chooses the longest puzzles that they find.
import cores
import parallel
import random
import ./brief { Brief }
import ./climb { Climb, Climber, Origin, Solved, Tally }
import ./judge { Judge }
import ./repeats { Solutions }
import ./solver { PositionLimit }

// This many climbs share the tries. It doesn't depend on the number of cores, so that the puzzles
// don't either.
const min_climbs = 16

// With fewer tries, even an easy lake and stock may find nothing.
const min_tries_to_be_stuck = 10_000

// These affect only the time and the memory. A short climb is done in one turn, and a run of very
// many climbs doesn't begin them all at once.
const turns_per_climb = 32
const min_tries_per_turn = 256
const max_waiting = 32

pub type Count = Int where it >= 1

pub data Plan { count: Count, min_par: Count, tries: Count, limit: PositionLimit, seed: u64 }

// The puzzles are in order, longest first.
pub data Batch { puzzles: List<Solved>, tally: Tally }

// One climb can take several times as long as another, so they take turns and end together, which
// leaves no core idle. A judge has most of the memory, so there's only one for each core.
type Agenda {
  climb_count: Count,
  origin: Origin,
  waiting: Deque<(Int, Climber)> = Deque(),
  judges: List<Box<Judge>> = [],
  climbs: List<Climb> = [],  // There's one for each that has begun, which is empty until it ends.
}

type Turn { index: Int, climber: Climber, judge: Box<Judge>, finished: Climb? = none }

pub fn make(brief: Brief, plan: Plan) -> Batch {
  var climbs = run_climbs(brief, plan, :draft)

  // The count has no say in this, since it looks only at the climbs that every run has.
  if plan.tries >= min_tries_to_be_stuck and climbs[..min_climbs].all(is_stuck) {
    climbs.append(run_climbs(brief, plan, :sketch))
  }

  Batch {
    puzzles: choose(climbs.filter_map(climbed => climbed.best), plan.count, plan.min_par),
    tally: Tally {
      tested: climbs.sum(climbed => climbed.tally.tested),
      too_big: climbs.sum(climbed => climbed.tally.too_big),
    },
  }
}

// It found nothing to solve, and not because of a limit on searching.
fn is_stuck(climbed: Climb) -> Bool {
  climbed.tally.too_big == 0 and (climbed.best?.moves.is_empty() else true)
}

fn run_climbs(brief: Brief, plan: Plan, origin: Origin) -> List<Climb> {
  // A climb offers only its best puzzle, since its runners-up would be near copies of that one.
  climb_count = max(plan.count, min_climbs)
  tries_per_turn = max(plan.tries / min_climbs / turns_per_climb, min_tries_per_turn)
  done = parallel.work_through(
    Agenda { climb_count, origin },
    at_once: cores.count(),
    next: (edit agenda) => agenda.next_turn(brief, plan),
    run: (take turn) => play(turn, brief, tries_per_turn),
    finish: (edit agenda, take turn) => agenda.end_turn(turn),
  )

  done.climbs
}

fn Agenda.next_turn(edit self, brief: Brief, plan: Plan) -> Turn? {
  has_room = @climbs.size < @climb_count and @waiting.size < max_waiting
  (index, climber) = if has_room { @begin_climb(plan) } else { try @waiting.pop_front() }
  Turn {
    index,
    climber,
    judge: @judges.pop() else Box.of(Judge.new(brief, plan.limit, plan.tries)),
  }
}

fn Agenda.begin_climb(edit self, plan: Plan) -> (Int, Climber) {
  index = @climbs.size
  @climbs.push(Climb { best: none, tally: Tally {} })
  (index, Climber.new(tries_for(index, plan.tries), random.stream(plan.seed, index), @origin))
}

// The count has no say in this, so a larger one only adds climbs to those of a smaller one.
fn tries_for(index: Int, tries: Count) -> Int {
  if index >= min_climbs { return tries.ceil_div(min_climbs) }
  tries / min_climbs + Int(index < tries % min_climbs)
}

fn play(take turn: Turn, brief: Brief, tries: Int) -> Turn {
  turn.climber.advance(brief, edit turn.judge, tries)
  if turn.climber.is_done() { turn.finished = turn.climber.finish(edit turn.judge) }
  turn
}

fn Agenda.end_turn(edit self, take turn: Turn) {
  Turn { index, climber, judge, finished } = take turn
  @judges.push(judge)
  if finished is some(climbed) {
    @climbs[index] = climbed
  } else {
    @waiting.push_back((index, climber))
  }
}

// Takes the longest puzzles, and leaves out any that repeats one that it has taken.
fn choose(found: [Solved], count: Count, min_par: Count) -> List<Solved> {
  claim result.size <= count
  claim every solved in result { found.has(solved) and solved.moves.size >= min_par }
  claim every i in 1..result.size { result[i - 1].moves.size >= result[i].moves.size }

  // The longest is never left out, if it's long enough.
  claim every solved in found {
    if solved.moves.size >= min_par {
      result.size > 0 and result[0].moves.size >= solved.moves.size
    }
  }

  var chosen = List<Solved>(), solutions = Solutions.new()
  ranked = found.sorted_by(solved => (-solved.moves.size, -solved.positions))
  for at, solved in ranked {
    invariant if at == 0 {
      chosen.is_empty() and solutions.is_empty()
    } else {
      chosen.size > 0 and chosen[0] == ranked[0]
    }

    if chosen.size == count or solved.moves.size < min_par { break }
    if solutions.add_if_new(solved.puzzle, solved.moves) { chosen.push(solved) }
  }

  chosen
}
