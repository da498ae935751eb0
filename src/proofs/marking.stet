// Why an arrangement's marks stay true, and stand for it alone.
part of change

spec fn are_marks_of(marks: [u64], puzzle: Puzzle) -> Bool {
  marks_just(marks, puzzle.lake, puzzle.pontoons, puzzle.planks)
}

spec fn marks_just(marks: [u64], lake: Lake, pontoons: [Point], planks: [Span]) -> Bool {
  every point: Point {
    if is_in(lake, point) {
      has_mark(marks, pontoon_mark(lake, point)) == pontoons.has(point)
        and has_mark(marks, pontoon_mark(lake, point) + 1) == runs_from(planks, point, false)
        and has_mark(marks, pontoon_mark(lake, point) + 2) == runs_from(planks, point, true)
    }
  }
}

spec fn has_mark(marks: [u64], mark: Int) -> Bool {
  mark >= 0 and marks.get(mark / 64) is some(word) and has_bit(word, mark % 64)
}

spec fn runs_from(planks: [Span], point: Point, runs_east: Bool) -> Bool {
  any plank in planks { plank.from == point and plank.runs_east() == runs_east }
}

spec fn is_flipped(before: [u64], after: [u64], flipped: Int) -> Bool {
  every mark: Size {
    has_mark(after, mark) == (has_mark(before, mark) != (mark == flipped))
  }
}

// Says whether the change flips that mark an odd number of times.
spec fn is_changed(before: Puzzle, change: Change, mark: Int) -> Bool {
  lake = before.lake
  is_sunk = change.sunk is some(point) and pontoon_mark(lake, point) == mark
  is_added = change.added is some(point) and pontoon_mark(lake, point) == mark
  is_support = change.support is some(point) and pontoon_mark(lake, point) == mark
  is_lifted = change.shifted is some(shift)
    and before.planks.get(shift.index) is some(plank)
    and plank_mark(lake, plank) == mark
  is_laid = change.shifted is some(shift) and plank_mark(lake, shift.to) == mark
  ((is_sunk != is_added) != is_support) != (is_lifted != is_laid)
}

proof fn marks_plank(before: [u64], after: [u64], given: Puzzle, at: Int) {
  require is_well_made(given), 0 <= at < given.planks.size
  require marks_just(before, given.lake, given.pontoons, given.planks[..at])
  require is_flipped(before, after, plank_mark(given.lake, given.planks[at]))
  claim marks_just(after, given.lake, given.pontoons, given.planks[..at + 1])

  prove not runs_from(given.planks[..at], given.planks[at].from, given.planks[at].runs_east())
}

proof fn is_apart_from_all(lake: Lake, a: Point) {
  require is_in(lake, a)
  claim every b: Point {
    if is_in(lake, b) and a != b {
      pontoon_mark(lake, a) + 3 <= pontoon_mark(lake, b)
        or pontoon_mark(lake, b) + 3 <= pontoon_mark(lake, a)
    }
  }
}

proof fn marks_change(was: [u64], now: [u64], before: Puzzle, change: Change, after: Puzzle) {
  require is_well_made(before), change.suits(before), change.turns(before, after)
  require are_marks_of(was, before)
  require every mark: Size {
    has_mark(now, mark) == (has_mark(was, mark) != is_changed(before, change, mark))
  }

  claim are_marks_of(now, after)

  spec lake = before.lake
  prove every point: Point {
    if is_in(lake, point) {
      has_mark(now, pontoon_mark(lake, point)) == after.pontoons.has(point)
        and has_mark(now, pontoon_mark(lake, point) + 1) == runs_from(after.planks, point, false)
        and has_mark(now, pontoon_mark(lake, point) + 2) == runs_from(after.planks, point, true)
    }
  } by {
    changes_pontoon(before, change, after, point)
    changes_plank(before, change, after, point, false)
    changes_plank(before, change, after, point, true)  // Each direction has its own mark.
  }
}

proof fn changes_pontoon(before: Puzzle, change: Change, after: Puzzle, point: Point) {
  require is_well_made(before), change.suits(before), change.turns(before, after)
  require is_in(before.lake, point)
  claim is_changed(before, change, pontoon_mark(before.lake, point))
    == (before.pontoons.has(point) != after.pontoons.has(point))
}

proof fn changes_plank(
  before: Puzzle,
  change: Change,
  after: Puzzle,
  point: Point,
  runs_east: Bool,
) {
  require is_well_made(before), change.suits(before), change.turns(before, after)
  require is_in(before.lake, point)
  claim is_changed(before, change, pontoon_mark(before.lake, point) + 1 + Int(runs_east))
    == (runs_from(before.planks, point, runs_east) != runs_from(after.planks, point, runs_east))

  is_apart_from_all(before.lake, point)
  if change.shifted is some(shift) {
    spec lifted = before.planks[shift.index]
    spec is_lifted = lifted.from == point and lifted.runs_east() == runs_east
    spec is_laid = shift.to.from == point and shift.to.runs_east() == runs_east
    spec is_kept = any i in 0..before.planks.size {
      i != shift.index
        and before.planks[i].from == point
        and before.planks[i].runs_east() == runs_east
    }

    prove not (is_kept and is_lifted) and not (is_kept and is_laid)
    prove runs_from(before.planks, point, runs_east) == (is_kept or is_lifted)

    prove runs_from(after.planks, point, runs_east) == (is_kept or is_laid)
  }
}

// A plank ends at the next pontoon, so its first end and its direction say which it is.
proof fn has_marked_plank(marks: [u64], a: Puzzle, b: Puzzle, plank: Span) {
  require is_well_made(a), is_well_made(b), a.lake == b.lake
  require are_marks_of(marks, a), are_marks_of(marks, b), a.planks.has(plank)
  require every point: Point { a.pontoons.has(point) == b.pontoons.has(point) }
  claim b.planks.has(plank)

  prove runs_from(b.planks, plank.from, plank.runs_east())
  prove every other in b.planks {
    if other.from == plank.from and other.runs_east() == plank.runs_east() { other == plank }
  } by {
    prove not other.passes_over(plank.to) and not plank.passes_over(other.to)
  }
}
