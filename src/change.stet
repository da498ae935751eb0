// Describes a small change to an arrangement, and applies it. Most changes are turned down, so one
// is only a description until it's wanted. Of this module's parts, proposal.stet chooses a change,
// and marks.stet keeps the bits that stand for an arrangement.
part proposal, marks, proofs/changing, proofs/marking

import random { Rng }
import ./building { Heading, pick }
import ./puzzle { Lake, Point, Puzzle, Span }
import ./rules { is_in_order, is_well_made }

// A change keeps the arrangement legal, but may leave it with no solution. A pontoon that's sunk
// or added on a bank is the start or the goal.
pub data Change {
  sunk: Point? = none,
  added: Point? = none,
  support: Point? = none,  // A new pontoon for the far end of the shifted plank.
  shifted: Shift? = none,
}

// `index` is the plank's place in the puzzle's list.
pub data Shift { index: Size, to: Span }

// A puzzle that's being changed, with the marks that stand for it.
pub type Arrangement { pub readonly puzzle: Puzzle, marks: List<u64> }

// The puzzle is well made, and the marks are its own.
pub spec fn Arrangement.is_sound(self) -> Bool {
  is_well_made(@puzzle) and are_marks_of(@marks, @puzzle)
}

// Returns the goal's row after the change, if everything else stays as it is.
pub inline fn Arrangement.only_moves_goal(self, change: Change) -> u8? {
  point = try change.added
  if point.column == @puzzle.goal.column { point.row } else { none }
}

// A pontoon may be put back where it was sunk, or a plank laid where it was lifted.
pub inline fn Arrangement.is_unchanged_by(self, change: Change) -> Bool {
  if change.shifted is some(shift) {
    shift.to == @puzzle.planks[shift.index]
  } else {
    change.sunk == change.added
  }
}

// Writes the changed puzzle over another one of the same lake.
pub inline fn Arrangement.preview(self, change: Change, edit changed: Puzzle) {
  spec is_fit = is_well_made(@puzzle) and change.suits(@puzzle) and old changed.lake == @puzzle.lake
  claim changed.lake == old changed.lake
  claim if is_fit { change.turns(@puzzle, changed) and is_well_made(changed) }

  // The stock of each length never changes.
  claim if is_fit { is_permutation(lengths_in(changed), lengths_in(@puzzle)) }

  merge_pontoons(@puzzle.pontoons, change, edit changed.pontoons)
  (changed.start, changed.goal) = (@puzzle.start, @puzzle.goal)
  if change.added is some(point) {
    if point.column == changed.start.column { changed.start = point }
    if point.column == changed.goal.column { changed.goal = point }
  }

  // Planks are picked by their place in the list, so a seed's puzzles depend on this order.
  changed.planks.clear()
  for plank in @puzzle.planks { changed.planks.push(plank) }
  if change.shifted is some(shift) {
    last = changed.planks.size - 1
    changed.planks[shift.index] = changed.planks[last]
    changed.planks[last] = shift.to
  }

  proof if is_fit {
    stays_well_made(change, @puzzle, changed)
    keeps_stock(change, @puzzle, changed)
  }
}

// Makes the change by trading puzzles with its preview.
pub inline fn Arrangement.accept(edit self, change: Change, edit changed: Puzzle) {
  spec is_preview = change.suits(old @puzzle) and change.turns(old @puzzle, old changed)
  claim @puzzle == old changed and changed == old @puzzle
  claim if (old self).is_sound() and is_preview {
    @is_sound() and is_permutation(lengths_in(@puzzle), lengths_in(old @puzzle))
  }

  proof if @is_sound() and is_preview {
    stays_well_made(change, @puzzle, changed)
    keeps_stock(change, @puzzle, changed)
  }

  flip_changed(edit @marks, @puzzle, change)
  swap(edit @puzzle, edit changed)
}

// Each pontoon's new index is its old one, give or take the changes that come before it. The sunk
// one is written too, and is then overwritten or cut off.
inline fn merge_pontoons(pontoons: [Point], change: Change, edit merged: List<Point>) {
  spec is_fit = is_in_order(pontoons) and change.fits_among(pontoons)
  claim if is_fit {
    is_in_order(merged)
      and every point: Point { merged.has(point) == change.keeps(pontoons, point) }
  }

  (sunk, added, support) = (rank(change.sunk), rank(change.added), rank(change.support))
  merged.grow_to(pontoons.size + 2, Point { row: 0, column: 0 })
  var before_added = Int(support < added) - Int(sunk < added)
  var before_support = Int(added < support) - Int(sunk < support)
  spec (added_base, support_base) = (before_added, before_support)
  for index, point in pontoons {
    invariant if is_fit {
      counts_below(pontoons, index, added, before_added - added_base)
        and counts_below(pontoons, index, support, before_support - support_base)
        and has_moved(pontoons, index, change, merged)
    }

    own = rank(point)
    merged[index + Int(added < own) + Int(support < own) - Int(sunk < own)] = point
    before_added += Int(own < added)
    before_support += Int(own < support)
  }

  if change.added is some(point) { merged[before_added] = point }
  if change.support is some(point) { merged[before_support] = point }
  gain =
    Int(change.added is not none) + Int(change.support is not none) - Int(change.sunk is not none)
  merged.truncate(pontoons.size + gain)
  proof if is_fit {
    is_merged(pontoons, change, before_added - added_base, before_support - support_base, merged)
  }
}

// Numbers points in reading order, with none after them all.
inline fn rank(point: Point?) -> Int {
  if point is some(given) { Int(given.row) * 256 + given.column } else { 256 * 256 }
}

// The change keeps the banks' pontoons on their banks, and every plank supported, clear of the
// others and of its own length.
pub spec fn Change.suits(self, puzzle: Puzzle) -> Bool {
  east = puzzle.lake.bank_to_bank()
  @fits_among(puzzle.pontoons)
    and (if @added is some(point) { is_in(puzzle.lake, point) })
    and (if @support is some(point) { is_in_water(puzzle.lake, point) })
    and (@sunk == puzzle.start) == (@added is some(point) and point.column == 0)
    and (@sunk == puzzle.goal) == (@added is some(point) and point.column == east)
    and (every i, plank in puzzle.planks {
      (@shifted is some(shift) and shift.index == i) or @supports(puzzle, plank)
    })
    and if @shifted is some(shift) { @supports(puzzle, shift.to) and shift.is_clear_in(puzzle) }
}

// It sinks a pontoon that's there, and adds them only where there's none.
spec fn Change.fits_among(self, pontoons: [Point]) -> Bool {
  (if @sunk is some(point) { pontoons.has(point) })
    and (if @added is some(point) { not pontoons.has(point) or @sunk == point })
    and if @support is some(point) { not pontoons.has(point) and @added != point }
}

spec fn Change.supports(self, puzzle: Puzzle, plank: Span) -> Bool {
  @keeps(puzzle.pontoons, plank.from) and @keeps(puzzle.pontoons, plank.to) and every point: Point {
    not (@keeps(puzzle.pontoons, point) and plank.passes_over(point))
  }
}

// Says whether there's a pontoon at that point after the change.
spec fn Change.keeps(self, pontoons: [Point], point: Point) -> Bool {
  (pontoons.has(point) and @sunk != point) or @added == point or @support == point
}

spec fn Shift.is_clear_in(self, puzzle: Puzzle) -> Bool {
  @index < puzzle.planks.size
    and @to.length() == puzzle.planks[@index].length()
    and every i, other in puzzle.planks { i == @index or not @to.collides_with(other) }
}

// The one puzzle is the other with just this change.
pub spec fn Change.turns(self, before: Puzzle, after: Puzzle) -> Bool {
  after.lake == before.lake
    and is_in_order(after.pontoons)
    and (every point: Point { after.pontoons.has(point) == @keeps(before.pontoons, point) })
    and after.start == (if @sunk == before.start { @added else before.start } else { before.start })
    and after.goal == (if @sunk == before.goal { @added else before.goal } else { before.goal })
    and after.planks.size == before.planks.size
    and every i, plank in after.planks {
      plank == match @shifted {
        some(shift) if i == before.planks.size - 1 => shift.to
        some(shift) if i == shift.index => before.planks[before.planks.size - 1]
        else => before.planks[i]
      }
    }
}

pub spec fn lengths_in(given: Puzzle) -> [Int] { given.planks.map(plank => Int(plank.length())) }
