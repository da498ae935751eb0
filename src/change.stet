// Proposes small random changes to an arrangement. Most break a rule, and most of the rest are
// turned down, so a change is only a description until it's wanted.
part proofs/changing, proofs/marking

import random { Rng }
import ./building { Heading, pick }
import ./puzzle { Lake, Point, Puzzle, Span }
import ./rules { is_in_order, is_well_made }

// A change keeps the arrangement legal, but may leave it with no solution. A pontoon that's sunk
// or added on a bank is the start or the goal.
pub data Change {
  sunk: Point? = none,
  added: Point? = none,
  support: Point? = none,  // A new pontoon for the far end of the shifted plank.
  shifted: Shift? = none,
}

// `index` is the plank's place in the puzzle's list.
pub data Shift { index: Size, to: Span }

// The marks are three bits for each point of the lake: whether it has a pontoon, whether a plank
// runs east from it, and whether one runs south. A plank ends at the next pontoon, so two
// arrangements of one lake are the same if their marks are.
pub type Arrangement { pub readonly puzzle: Puzzle, marks: List<u64> }

// The puzzle is well made, and the marks are its own.
pub spec fn Arrangement.is_sound(self) -> Bool {
  is_well_made(@puzzle) and are_marks_of(@marks, @puzzle)
}

pub fn words_of_marks(lake: Lake) -> Size { (3 * Int(lake.width) * lake.height).ceil_div(64) }

pub fn Arrangement.of(take given: Puzzle) -> Arrangement {
  claim result.puzzle == given
  claim if is_well_made(given) { result.is_sound() }

  lake = given.lake
  var marks = List.filled(words_of_marks(lake), u64(0))
  for at, point in given.pontoons {
    invariant if is_well_made(given) { marks_just(marks, lake, given.pontoons[..at], []) }

    flip(edit marks, pontoon_mark(lake, point))
  }

  for at, plank in given.planks {
    spec unmarked = marks
    flip(edit marks, plank_mark(lake, plank))
    proof if is_well_made(given) { marks_plank(unmarked, marks, given, at) }
  }

  Arrangement { puzzle: given, marks }
}

// So the memo can't take one arrangement for another. The planks may be in a different order.
pub proof fn marks_tell_apart(marks: [u64], a: Puzzle, b: Puzzle) {
  require is_well_made(a), is_well_made(b), a.lake == b.lake
  require are_marks_of(marks, a), are_marks_of(marks, b)
  claim a.start == b.start and a.goal == b.goal
  claim every point: Point { a.pontoons.has(point) == b.pontoons.has(point) }
  claim every span: Span { a.planks.has(span) == b.planks.has(span) }

  prove every point: Point { a.pontoons.has(point) == b.pontoons.has(point) }

  // Each of one arrangement's planks is marked, so the other has it too.
  prove every plank in a.planks { b.planks.has(plank) } by { has_marked_plank(marks, a, b, plank) }

  // The same goes the other way around.
  prove every plank in b.planks { a.planks.has(plank) } by { has_marked_plank(marks, b, a, plank) }
}

// Returns none if the change that it chose would break a rule.
pub inline fn Arrangement.propose(self, edit rng: Rng) -> Change? {
  claim if @is_sound() and result is some(change) { change.suits(@puzzle) }

  // A `match` would be a jump through a table, which is slower to recover from a wrong guess.
  kind = rng.below(20)
  if 3 <= kind <= 12 {
    index = try @spare_pontoon(edit rng)
    if kind <= 6 { return Change { sunk: @puzzle.pontoons[index] } }
    return Change { sunk: @puzzle.pontoons[index], added: try @new_neighbor(index, edit rng) }
  }

  if 13 <= kind <= 17 { return @shift_plank(edit rng) }
  if kind <= 2 {
    Change { added: try @new_neighbor(none, edit rng) }
  } else {
    @shift_goal(edit rng)
  }
}

// Returns the goal's row after the change, if everything else stays as it is.
pub inline fn Arrangement.only_moves_goal(self, change: Change) -> u8? {
  point = try change.added
  if point.column == @puzzle.goal.column { point.row } else { none }
}

// A pontoon may be put back where it was sunk, or a plank laid where it was lifted.
pub inline fn Arrangement.is_unchanged_by(self, change: Change) -> Bool {
  if change.shifted is some(shift) {
    shift.to == @puzzle.planks[shift.index]
  } else {
    change.sunk == change.added
  }
}

// Writes the changed puzzle over another one of the same lake.
pub inline fn Arrangement.preview(self, change: Change, edit changed: Puzzle) {
  spec is_fit = is_well_made(@puzzle) and change.suits(@puzzle) and old changed.lake == @puzzle.lake
  claim changed.lake == old changed.lake
  claim if is_fit { change.turns(@puzzle, changed) and is_well_made(changed) }

  // The stock of each length never changes.
  claim if is_fit { is_permutation(lengths_in(changed), lengths_in(@puzzle)) }

  merge_pontoons(@puzzle.pontoons, change, edit changed.pontoons)
  (changed.start, changed.goal) = (@puzzle.start, @puzzle.goal)
  if change.added is some(point) {
    if point.column == changed.start.column { changed.start = point }
    if point.column == changed.goal.column { changed.goal = point }
  }

  // Planks are picked by their place in the list, so a seed's puzzles depend on this order.
  changed.planks.clear()
  for plank in @puzzle.planks { changed.planks.push(plank) }
  if change.shifted is some(shift) {
    last = changed.planks.size - 1
    changed.planks[shift.index] = changed.planks[last]
    changed.planks[last] = shift.to
  }

  proof if is_fit {
    stays_well_made(change, @puzzle, changed)
    keeps_stock(change, @puzzle, changed)
  }
}

// Writes the marks that the changed puzzle would have.
pub inline fn Arrangement.preview_marks(self, change: Change, edit marks: [u64]) {
  claim every after: Puzzle {
    if @is_sound()
        and marks.size == @marks.size
        and change.suits(@puzzle)
        and change.turns(@puzzle, after) {
      are_marks_of(marks, after)
    }
  }

  for index, word in @marks { marks[index] = word }
  flip_changed(edit marks, @puzzle, change)
}

// Makes the change by trading puzzles with its preview.
pub inline fn Arrangement.accept(edit self, change: Change, edit changed: Puzzle) {
  spec is_preview = change.suits(old @puzzle) and change.turns(old @puzzle, old changed)
  claim @puzzle == old changed and changed == old @puzzle
  claim if (old self).is_sound() and is_preview {
    @is_sound() and is_permutation(lengths_in(@puzzle), lengths_in(old @puzzle))
  }

  proof if @is_sound() and is_preview {
    stays_well_made(change, @puzzle, changed)
    keeps_stock(change, @puzzle, changed)
  }

  flip_changed(edit @marks, @puzzle, change)
  swap(edit @puzzle, edit changed)
}

// Picks a pontoon, and returns its index if it isn't the start or the goal and holds up no plank.
inline fn Arrangement.spare_pontoon(self, edit rng: Rng) -> Int? {
  claim if result is some(at) {
    0 <= at < @puzzle.pontoons.size and is_clear(@puzzle, @puzzle.pontoons[at])
  }

  index = rng.below(@puzzle.pontoons.size)
  point = @puzzle.pontoons[index]
  if @is_water(Int(point.row), Int(point.column)) & (not @is_covered(point)) { index } else { none }
}

// Picks a place for a pontoon that's a plank's length from another, since elsewhere it could only
// be in the way. The pontoon at the index `sunk` is taken to be gone.
inline fn Arrangement.new_neighbor(self, sunk: Int?, edit rng: Rng) -> Point? {
  claim if @is_sound() and result is some(place) {
    is_clear(@puzzle, place)
      and (not @puzzle.pontoons.has(place) or (sunk is some(at) and @puzzle.pontoons[at] == place))
  }

  gone = sunk else @puzzle.pontoons.size
  index = rng.below(@puzzle.pontoons.size - Int(sunk is not none))
  from = @puzzle.pontoons[index + Int(index >= gone)]
  distance = pick(@puzzle.planks, edit rng).length()
  heading = pick(Heading.all, edit rng)
  (row, column) = (from.row + distance * heading.down, from.column + distance * heading.across)
  if not @is_water(row, column) { return none }

  point = Point { row: u8(row), column: u8(column) }
  is_taken = @has_pontoon(point) & (sunk is none or @puzzle.pontoons[gone] != point)
  if is_taken | @is_covered(point) { none } else { point }
}

// Lays a plank somewhere else. She can't begin without the one at the start, so the start goes
// along with that one.
inline fn Arrangement.shift_plank(self, edit rng: Rng) -> Change? {
  claim if @is_sound() and result is some(change) { change.suits(@puzzle) }

  index = rng.below(@puzzle.planks.size)
  if @puzzle.planks[index].from != @puzzle.start {
    from = pick(@puzzle.pontoons, edit rng)
    return @lay(index, from, pick(Heading.all, edit rng))
  }

  start = try @slide(@puzzle.start, edit rng)
  Change { ..try @lay(index, start, :east), sunk: @puzzle.start, added: start }
}

inline fn Arrangement.shift_goal(self, edit rng: Rng) -> Change? {
  claim if @is_sound() and result is some(change) { change.suits(@puzzle) }

  if @is_covered(@puzzle.goal) { return none }
  Change { sunk: @puzzle.goal, added: try @slide(@puzzle.goal, edit rng) }
}

// Picks another row for a bank's pontoon, or returns none if it picks the same one.
inline fn Arrangement.slide(self, from: Point, edit rng: Rng) -> Point? {
  row = u8(rng.below(@puzzle.lake.height))
  if row == from.row { none } else { Point { ..from, row } }
}

// Moves the plank at that index so that it runs from a pontoon, if the rules allow it.
inline fn Arrangement.lay(self, index: Size, from: Point, heading: Heading) -> Change? {
  spec is_on_bank = from.column == 0 and from.row < @puzzle.lake.height and heading is :east
  claim if @is_sound() and (@puzzle.pontoons.has(from) or is_on_bank) and result is some(change) {
    change.sunk is none
      and change.added is none
      and change.shifted is some(shift)
      and shift.index == index
      and is_laid_from(@puzzle, from, shift, change.support)
  }

  length = @puzzle.planks[index].length()
  (row, column) = (from.row + length * heading.down, from.column + length * heading.across)
  is_goal = (row == @puzzle.goal.row) & (column == @puzzle.goal.column)
  if not (@is_water(row, column) | is_goal) { return none }

  to = Point { row: u8(row), column: u8(column) }
  plank = Span {
    from: Point { row: min(from.row, to.row), column: min(from.column, to.column) },
    to: Point { row: max(from.row, to.row), column: max(from.column, to.column) },
  }

  // Two planks that overlap in a line either are the same or pass over one another's ends.
  is_supported = @has_pontoon(to)
  var is_blocked = false
  for other_index, other in @puzzle.planks {
    invariant is_blocked or every i in 0..other_index {
      i == index or is_out_of_way(plank, @puzzle.planks[i], to, is_supported)
    }

    is_in_the_way =
      crosses(plank, other) | (plank == other) | (covers(other, to) & (not is_supported))
    is_blocked |= is_in_the_way & (other_index != index)
  }

  spec is_crossed = is_blocked
  for step in 1..length {
    invariant is_blocked or not is_crossed
    invariant if @is_sound() and (@puzzle.pontoons.has(from) or is_on_bank) and not is_blocked {
      every point in @puzzle.pontoons {
        if plank.passes_over(point) { distance_between(from, point) >= step }
      }
    }

    is_blocked |= @has_pontoon(Point {
      row: u8(from.row + step * heading.down),
      column: u8(from.column + step * heading.across),
    })
  }

  if is_blocked { return none }
  Change { support: if is_supported { none } else { to }, shifted: Shift { index, to: plank } }
}

// The tests below use & and | since their answers are too random for a branch to predict.
inline fn Arrangement.is_water(self, row: Int, column: Int) -> Bool {
  (0 <= row) & (row < @puzzle.lake.height) & (0 < column) & (column < @puzzle.lake.bank_to_bank())
}

inline fn Arrangement.is_covered(self, point: Point) -> Bool {
  claim result == any plank in @puzzle.planks { covers(plank, point) }

  var found = false
  for plank in @puzzle.planks { found |= covers(plank, point) }
  found
}

// A plank covers its ends, as well as the points that it passes over.
inline fn covers(plank: Span, point: Point) -> Bool {
  in_rows = (plank.from.row <= point.row) & (point.row <= plank.to.row)
  in_rows & (plank.from.column <= point.column) & (point.column <= plank.to.column)
}

inline fn crosses(a: Span, b: Span) -> Bool {
  rows_overlap = (a.from.row < b.to.row) & (b.from.row < a.to.row)
  rows_overlap & (a.from.column < b.to.column) & (b.from.column < a.to.column)
}

inline fn Arrangement.has_pontoon(self, point: Point) -> Bool {
  claim if @is_sound() and is_in(@puzzle.lake, point) { result == @puzzle.pontoons.has(point) }

  mark = pontoon_mark(@puzzle.lake, point)
  (@marks[mark / 64] >> (mark % 64)) & 1 != 0
}

inline fn pontoon_mark(lake: Lake, point: Point) -> Size {
  3 * (Int(point.row) * lake.width + point.column)
}

inline fn plank_mark(lake: Lake, plank: Span) -> Size {
  pontoon_mark(lake, plank.from) + 1 + Int(plank.runs_east())
}

inline fn flip(edit marks: [u64], mark: Size) {
  claim is_flipped(old marks, marks, mark)

  marks[mark / 64] ^= u64(1) << (mark % 64)
}

inline fn flip_changed(edit marks: [u64], before: Puzzle, change: Change) {
  spec is_fit = is_well_made(before) and are_marks_of(old marks, before) and change.suits(before)
  claim every after: Puzzle {
    if is_fit and change.turns(before, after) { are_marks_of(marks, after) }
  }

  if change.sunk is some(point) { flip(edit marks, pontoon_mark(before.lake, point)) }
  if change.added is some(point) { flip(edit marks, pontoon_mark(before.lake, point)) }
  if change.support is some(point) { flip(edit marks, pontoon_mark(before.lake, point)) }
  if change.shifted is some(shift) {
    flip(edit marks, plank_mark(before.lake, before.planks[shift.index]))
    flip(edit marks, plank_mark(before.lake, shift.to))
  }

  prove every after: Puzzle {
    if is_fit and change.turns(before, after) { are_marks_of(marks, after) }
  } by {
    marks_change(old marks, marks, before, change, after)
  }
}

// Each pontoon's new index is its old one, give or take the changes that come before it. The sunk
// one is written too, and is then overwritten or cut off.
inline fn merge_pontoons(pontoons: [Point], change: Change, edit merged: List<Point>) {
  spec is_fit = is_in_order(pontoons) and change.fits_among(pontoons)
  claim if is_fit {
    is_in_order(merged)
      and every point: Point { merged.has(point) == change.keeps(pontoons, point) }
  }

  (sunk, added, support) = (rank(change.sunk), rank(change.added), rank(change.support))
  merged.grow_to(pontoons.size + 2, Point { row: 0, column: 0 })
  var before_added = Int(support < added) - Int(sunk < added)
  var before_support = Int(added < support) - Int(sunk < support)
  spec (added_base, support_base) = (before_added, before_support)
  for index, point in pontoons {
    invariant if is_fit {
      counts_below(pontoons, index, added, before_added - added_base)
        and counts_below(pontoons, index, support, before_support - support_base)
        and has_moved(pontoons, index, change, merged)
    }

    own = rank(point)
    merged[index + Int(added < own) + Int(support < own) - Int(sunk < own)] = point
    before_added += Int(own < added)
    before_support += Int(own < support)
  }

  if change.added is some(point) { merged[before_added] = point }
  if change.support is some(point) { merged[before_support] = point }
  gain =
    Int(change.added is not none) + Int(change.support is not none) - Int(change.sunk is not none)
  merged.truncate(pontoons.size + gain)
  proof if is_fit {
    is_merged(pontoons, change, before_added - added_base, before_support - support_base, merged)
  }
}

// Numbers points in reading order, with none after them all.
inline fn rank(point: Point?) -> Int {
  if point is some(given) { Int(given.row) * 256 + given.column } else { 256 * 256 }
}

// The change keeps the banks' pontoons on their banks, and every plank supported, clear of the
// others and of its own length.
pub spec fn Change.suits(self, puzzle: Puzzle) -> Bool {
  east = puzzle.lake.bank_to_bank()
  @fits_among(puzzle.pontoons)
    and (if @added is some(point) { is_in(puzzle.lake, point) })
    and (if @support is some(point) { is_in_water(puzzle.lake, point) })
    and (@sunk == puzzle.start) == (@added is some(point) and point.column == 0)
    and (@sunk == puzzle.goal) == (@added is some(point) and point.column == east)
    and (every i, plank in puzzle.planks {
      (@shifted is some(shift) and shift.index == i) or @supports(puzzle, plank)
    })
    and if @shifted is some(shift) { @supports(puzzle, shift.to) and shift.is_clear_in(puzzle) }
}

// It sinks a pontoon that's there, and adds them only where there's none.
spec fn Change.fits_among(self, pontoons: [Point]) -> Bool {
  (if @sunk is some(point) { pontoons.has(point) })
    and (if @added is some(point) { not pontoons.has(point) or @sunk == point })
    and if @support is some(point) { not pontoons.has(point) and @added != point }
}

spec fn Change.supports(self, puzzle: Puzzle, plank: Span) -> Bool {
  @keeps(puzzle.pontoons, plank.from) and @keeps(puzzle.pontoons, plank.to) and every point: Point {
    not (@keeps(puzzle.pontoons, point) and plank.passes_over(point))
  }
}

// Says whether there's a pontoon at that point after the change.
spec fn Change.keeps(self, pontoons: [Point], point: Point) -> Bool {
  (pontoons.has(point) and @sunk != point) or @added == point or @support == point
}

spec fn Shift.is_clear_in(self, puzzle: Puzzle) -> Bool {
  @index < puzzle.planks.size
    and @to.length() == puzzle.planks[@index].length()
    and every i, other in puzzle.planks { i == @index or not @to.collides_with(other) }
}

// The one puzzle is the other with just this change.
pub spec fn Change.turns(self, before: Puzzle, after: Puzzle) -> Bool {
  after.lake == before.lake
    and is_in_order(after.pontoons)
    and (every point: Point { after.pontoons.has(point) == @keeps(before.pontoons, point) })
    and after.start == (if @sunk == before.start { @added else before.start } else { before.start })
    and after.goal == (if @sunk == before.goal { @added else before.goal } else { before.goal })
    and after.planks.size == before.planks.size
    and every i, plank in after.planks {
      plank == match @shifted {
        some(shift) if i == before.planks.size - 1 => shift.to
        some(shift) if i == shift.index => before.planks[before.planks.size - 1]
        else => before.planks[i]
      }
    }
}

pub spec fn lengths_in(given: Puzzle) -> [Int] { given.planks.map(plank => Int(plank.length())) }
