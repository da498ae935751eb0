// The marks are three bits for each point of the lake: whether it has a pontoon, whether a plank
// runs east from it, and whether one runs south. A plank ends at the next pontoon, so two
// arrangements of one lake are the same if their marks are.
part of change

pub fn words_of_marks(lake: Lake) -> Size { (3 * Int(lake.width) * lake.height).ceil_div(64) }

pub fn Arrangement.of(take given: Puzzle) -> Arrangement {
  claim result.puzzle == given
  claim if is_well_made(given) { result.is_sound() }

  lake = given.lake
  var marks = List.filled(words_of_marks(lake), u64(0))
  for at, point in given.pontoons {
    invariant if is_well_made(given) { marks_just(marks, lake, given.pontoons[..at], []) }

    flip(edit marks, pontoon_mark(lake, point))
  }

  for at, plank in given.planks {
    spec unmarked = marks
    flip(edit marks, plank_mark(lake, plank))
    proof if is_well_made(given) { marks_plank(unmarked, marks, given, at) }
  }

  Arrangement { puzzle: given, marks }
}

// Writes the marks that the changed puzzle would have.
pub inline fn Arrangement.preview_marks(self, change: Change, edit marks: [u64]) {
  claim every after: Puzzle {
    if @is_sound()
        and marks.size == @marks.size
        and change.suits(@puzzle)
        and change.turns(@puzzle, after) {
      are_marks_of(marks, after)
    }
  }

  for index, word in @marks { marks[index] = word }
  flip_changed(edit marks, @puzzle, change)
}

inline fn Arrangement.has_pontoon(self, point: Point) -> Bool {
  claim if @is_sound() and is_in(@puzzle.lake, point) { result == @puzzle.pontoons.has(point) }

  mark = pontoon_mark(@puzzle.lake, point)
  (@marks[mark / 64] >> (mark % 64)) & 1 != 0
}

inline fn pontoon_mark(lake: Lake, point: Point) -> Size {
  3 * (Int(point.row) * lake.width + point.column)
}

inline fn plank_mark(lake: Lake, plank: Span) -> Size {
  pontoon_mark(lake, plank.from) + 1 + Int(plank.runs_east())
}

inline fn flip(edit marks: [u64], mark: Size) {
  claim is_flipped(old marks, marks, mark)

  marks[mark / 64] ^= u64(1) << (mark % 64)
}

inline fn flip_changed(edit marks: [u64], before: Puzzle, change: Change) {
  spec is_fit = is_well_made(before) and are_marks_of(old marks, before) and change.suits(before)
  claim every after: Puzzle {
    if is_fit and change.turns(before, after) { are_marks_of(marks, after) }
  }

  if change.sunk is some(point) { flip(edit marks, pontoon_mark(before.lake, point)) }
  if change.added is some(point) { flip(edit marks, pontoon_mark(before.lake, point)) }
  if change.support is some(point) { flip(edit marks, pontoon_mark(before.lake, point)) }
  if change.shifted is some(shift) {
    flip(edit marks, plank_mark(before.lake, before.planks[shift.index]))
    flip(edit marks, plank_mark(before.lake, shift.to))
  }

  prove every after: Puzzle {
    if is_fit and change.turns(before, after) { are_marks_of(marks, after) }
  } by {
    marks_change(old marks, marks, before, change, after)
  }
}

// So the memo can't take one arrangement for another. The planks may be in a different order.
pub proof fn marks_tell_apart(marks: [u64], a: Puzzle, b: Puzzle) {
  require is_well_made(a), is_well_made(b), a.lake == b.lake
  require are_marks_of(marks, a), are_marks_of(marks, b)
  claim a.start == b.start and a.goal == b.goal
  claim every point: Point { a.pontoons.has(point) == b.pontoons.has(point) }
  claim every span: Span { a.planks.has(span) == b.planks.has(span) }

  prove every point: Point { a.pontoons.has(point) == b.pontoons.has(point) }

  // Each of one arrangement's planks is marked, so the other has it too.
  prove every plank in a.planks { b.planks.has(plank) } by { has_marked_plank(marks, a, b, plank) }

  // The same goes the other way around.
  prove every plank in b.planks { a.planks.has(plank) } by { has_marked_plank(marks, b, a, plank) }
}
