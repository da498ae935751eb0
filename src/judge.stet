// Gives the solver's verdict on each arrangement of a climb, by the cheapest means that's exact.
import ./brief { Brief }
import ./change { Arrangement, Change, lengths_in }
import ./chart
import ./memo { Memo }
import ./puzzle { Puzzle }
import ./scout { Scout }
import ./solver { PositionLimit, Solver, Verdict }

// A larger memo is no faster, since what comes up again mostly does so soon.
const memo_words = 12 * 1024

// On a larger lake the keys are long, and arrangements seldom come up twice.
const max_key_words = 8

// One scout is kept on the current arrangement, so that moving the goal only has to resume its
// search. The other tries the rest of the changes, and they trade places if one is accepted.
pub type Judge {
  pub readonly solver: Solver,
  kept: Box<Scout>,
  is_kept_current: Bool = false,
  trial: Box<Scout>,
  memo: Memo?,
  key: List<u64>,
  changed: Puzzle,
  is_tried: Bool = false,  // Whether `changed` and `trial` both have the latest change.
}

pub spec fn Judge.lake(self) -> puzzle.Lake { @changed.lake }

// The change is a fair one, and if there's a preview on hand, it's of that change.
pub spec fn Judge.can_accept(self, current: Arrangement, proposed: Change) -> Bool {
  @can_rate(current, proposed) and (not @is_tried or proposed.turns(current.puzzle, @changed))
}

pub spec fn Judge.can_rate(self, current: Arrangement, proposed: Change) -> Bool {
  current.is_sound() and proposed.suits(current.puzzle) and @lake() == current.puzzle.lake
}

// `tries` only saves making a larger memo than a short run could fill.
pub fn Judge.new(brief: Brief, limit: PositionLimit, tries: Int) -> Judge {
  words = change.words_of_marks(brief.lake)
  rows = max(1, min(tries, memo_words / (words + 1)))
  corner = puzzle.Point { row: 0, column: 0 }
  Judge {
    solver: Solver.new(limit),
    kept: Box.of(Scout.new(limit)),
    trial: Box.of(Scout.new(limit)),
    memo: if words <= max_key_words { Memo.new(words, rows) } else { none },
    key: List.filled(min(words, max_key_words), u64(0)),
    changed: Puzzle { lake: brief.lake, start: corner, goal: corner, pontoons: [], planks: [] },
  }
}

pub fn Judge.rate(edit self, arrangement: Puzzle) -> Verdict {
  search(arrangement, edit @trial, edit @solver)
}

// Call this before rating changes to an arrangement that didn't come from `accept`.
pub fn Judge.forget_current(edit self) { @is_kept_current = false }

pub inline fn Judge.rate_change(edit self, current: Arrangement, proposed: Change) -> Verdict {
  claim @lake() == (old self).lake()
  claim if (old self).can_rate(current, proposed) { @can_accept(current, proposed) }

  @is_tried = false
  var place: memo.Place = 0
  if @memo is some(recent) {
    current.preview_marks(proposed, edit @key)
    place = recent.place_for(@key)
    if recent.get(place, @key) is some(verdict) { return verdict }
  }

  verdict = @search_change(current, proposed)
  if edit @memo is some(recent) { recent.put(place, @key, verdict) }
  verdict
}

inline fn Judge.search_change(edit self, current: Arrangement, proposed: Change) -> Verdict {
  goal_row = current.only_moves_goal(proposed)
  if goal_row is some(row) and @is_kept_current and @kept.can_move_goal() {
    if @kept.rate_goal(row) is some(verdict) { return verdict }
    current.preview(proposed, edit @changed)
    return solve_with(@changed, edit @solver)
  }

  current.preview(proposed, edit @changed)
  verdict = search(@changed, edit @trial, edit @solver)

  // If only the goal moved, this search serves for the current arrangement either way.
  if goal_row is none { @is_tried = true } else { @keep_trial() }
  verdict
}

inline fn Judge.keep_trial(edit self) {
  swap(edit @kept, edit @trial)
  @is_kept_current = true
}

// Makes the change that was last rated.
pub inline fn Judge.accept(edit self, edit current: Arrangement, proposed: Change) {
  claim if (old self).can_accept(old current, proposed) {
    proposed.turns(old current.puzzle, current.puzzle)
      and current.is_sound()
      and is_permutation(lengths_in(current.puzzle), lengths_in(old current.puzzle))
      and @lake() == (old self).lake()
  }

  if @is_tried {
    @keep_trial()
  } else {
    current.preview(proposed, edit @changed)
    if current.only_moves_goal(proposed) is none and not current.is_unchanged_by(proposed) {
      @forget_current()
    }
  }

  current.accept(proposed, edit @changed)
}

// Always uses the solver, which then has the solution and its count of positions.
pub fn Judge.solve(edit self, arrangement: Puzzle) -> Verdict {
  solve_with(arrangement, edit @solver)
}

// This isn't a method, so that a judge can pass its own `changed` without copying it.
inline fn solve_with(arrangement: Puzzle, edit exact: Solver) -> Verdict {
  exact.solve(arrangement) catch reason { uncharted(reason) }
}

inline fn search(arrangement: Puzzle, edit quick: Scout, edit exact: Solver) -> Verdict {
  (quick.rate(arrangement) else exact.solve(arrangement)) catch reason { uncharted(reason) }
}

fn uncharted(reason: chart.Unchartable) -> Verdict {
  match reason {
    :too_many_spans => :too_big
    :misplaced_plank => panic("every plank that a climb lays is between neighboring pontoons")
  }
}
