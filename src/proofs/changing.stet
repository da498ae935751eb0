// Why a change keeps an arrangement well made.
part of change

spec fn is_in(lake: Lake, point: Point) -> Bool {
  point.row < lake.height and point.column < lake.width
}

spec fn is_in_water(lake: Lake, point: Point) -> Bool {
  point.row < lake.height and 0 < point.column < lake.width - 1
}

spec fn is_clear(puzzle: Puzzle, point: Point) -> Bool {
  is_in_water(puzzle.lake, point) and every plank in puzzle.planks { not covers(plank, point) }
}

spec fn is_out_of_way(plank: Span, other: Span, to: Point, is_supported: Bool) -> Bool {
  not crosses(plank, other) and plank != other and (is_supported or not covers(other, to))
}

spec fn distance_between(a: Point, b: Point) -> Int {
  max(a.row - b.row, b.row - a.row) + max(a.column - b.column, b.column - a.column)
}

// The plank runs from that point to a pontoon or a new support, and nothing is in its way.
spec fn is_laid_from(puzzle: Puzzle, from: Point, shift: Shift, support: Point?) -> Bool {
  far = if shift.to.from == from { shift.to.to } else { shift.to.from }
  shift.to.ends_at(from)
    and shift.is_clear_in(puzzle)
    and (every point in puzzle.pontoons { not shift.to.passes_over(point) })
    and far.column > 0
    and if puzzle.pontoons.has(far) {
      support is none
    } else {
      support == far
        and is_in_water(puzzle.lake, far)
        and every i, other in puzzle.planks { i == shift.index or not covers(other, far) }
    }
}

// Of the first `end` pontoons, just the first `count` have a lower rank.
spec fn counts_below(pontoons: [Point], end: Int, limit: Int, count: Int) -> Bool {
  0 <= count <= end <= pontoons.size
    and every i in 0..end { (rank(pontoons[i]) < limit) == (i < count) }
}

spec fn shift_of(change: Change, point: Point?) -> Int {
  own = rank(point)
  Int(rank(change.added) < own) + Int(rank(change.support) < own) - Int(rank(change.sunk) < own)
}

spec fn has_moved(pontoons: [Point], end: Int, change: Change, merged: [Point]) -> Bool {
  end <= pontoons.size and every i in 0..end {
    change.sunk == pontoons[i] or merged.get(i + shift_of(change, pontoons[i])) == pontoons[i]
  }
}

// `added` and `support` are how many of the old pontoons come before each of those.
proof fn is_merged(pontoons: [Point], change: Change, added: Int, support: Int, merged: [Point]) {
  require is_in_order(pontoons), change.fits_among(pontoons)
  require counts_below(pontoons, pontoons.size, rank(change.added), added)
  require counts_below(pontoons, pontoons.size, rank(change.support), support)
  require has_moved(pontoons, pontoons.size, change, merged)

  spec added_at = added + shift_of(change, change.added)
  spec support_at = support + shift_of(change, change.support)

  require change.added is none or merged.get(added_at) == change.added
  require change.support is none or merged.get(support_at) == change.support
  require merged.size == pontoons.size + shift_of(change, none)

  claim is_in_order(merged)
  claim every point: Point { merged.has(point) == change.keeps(pontoons, point) }

  spec sunk = pontoons.find_where(point => change.sunk == point) else pontoons.size
  prove counts_below(pontoons, pontoons.size, rank(change.sunk), sunk)
  prove every j in 0..merged.size {
    is_new = (change.added is not none and j == added_at)
      or (change.support is not none and j == support_at)
    is_new or any i in 0..pontoons.size { i != sunk and j == i + shift_of(change, pontoons[i]) }
  } by {
    spec old_before = j - Int(added_at < j) - Int(support_at < j)
    spec i = old_before + Int(sunk <= old_before)
    prove 0 <= i < pontoons.size and i != sunk and j == i + shift_of(change, pontoons[i])
  }
}

proof fn stays_well_made(change: Change, before: Puzzle, after: Puzzle) {
  require is_well_made(before), change.suits(before), change.turns(before, after)
  claim is_well_made(after)
}

proof fn keeps_stock(change: Change, before: Puzzle, after: Puzzle) {
  require change.suits(before), change.turns(before, after)
  claim is_permutation(lengths_in(after), lengths_in(before))

  spec (lengths, last) = (lengths_in(before), before.planks.size - 1)
  if change.shifted is some(shift) {
    prove lengths_in(after)
      == lengths.with_item_at(shift.index, lengths[last]).with_item_at(last, lengths[shift.index])
  }
}
