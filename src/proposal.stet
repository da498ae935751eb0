// Chooses a small random change to an arrangement. Most of those that it tries break a rule.
part of change

// How often each kind of change is tried. Every seed's puzzles depend on these numbers and their
// order, and on the order of the random choices below. If any of that changed, authors could no
// longer reprint their booklets (NOTES.md).
table Kind     | odds: Int {
  add_pontoon  | 3
  sink_pontoon | 4
  move_pontoon | 6
  shift_plank  | 5
  shift_goal   | 2
}

const total_odds = Kind.all.sum(kind => kind.odds)

// The kinds share out the rolls in order, and each gets as many as its odds.
inline fn Kind.first_roll(self) -> Int { Kind.all[..Int(self)].sum(kind => kind.odds) }
inline fn Kind.last_roll(self) -> Int { @first_roll() + @odds - 1 }

// Returns none if the change that it chose would break a rule.
pub inline fn Arrangement.propose(self, edit rng: Rng) -> Change? {
  claim if @is_sound() and result is some(change) { change.suits(@puzzle) }

  // A `match` would be a jump through a table, which is slower to recover from a wrong guess.
  roll = rng.below(total_odds)
  if Kind.sink_pontoon.first_roll() <= roll <= Kind.move_pontoon.last_roll() {
    index = try @spare_pontoon(edit rng)
    if roll <= Kind.sink_pontoon.last_roll() { return Change { sunk: @puzzle.pontoons[index] } }
    return Change { sunk: @puzzle.pontoons[index], added: try @new_neighbor(index, edit rng) }
  }

  if Kind.shift_plank.first_roll() <= roll <= Kind.shift_plank.last_roll() {
    return @shift_plank(edit rng)
  }

  if roll <= Kind.add_pontoon.last_roll() {
    Change { added: try @new_neighbor(none, edit rng) }
  } else {
    @shift_goal(edit rng)
  }
}

// Picks a pontoon, and returns its index if it isn't the start or the goal and holds up no plank.
inline fn Arrangement.spare_pontoon(self, edit rng: Rng) -> Int? {
  claim if result is some(at) {
    0 <= at < @puzzle.pontoons.size and is_clear(@puzzle, @puzzle.pontoons[at])
  }

  index = rng.below(@puzzle.pontoons.size)
  point = @puzzle.pontoons[index]
  if @is_water(Int(point.row), Int(point.column)) & (not @is_covered(point)) { index } else { none }
}

// Picks a place for a pontoon that's a plank's length from another, since elsewhere it could only
// be in the way. The pontoon at the index `sunk` is taken to be gone.
inline fn Arrangement.new_neighbor(self, sunk: Int?, edit rng: Rng) -> Point? {
  claim if @is_sound() and result is some(place) {
    is_clear(@puzzle, place)
      and (not @puzzle.pontoons.has(place) or (sunk is some(at) and @puzzle.pontoons[at] == place))
  }

  gone = sunk else @puzzle.pontoons.size
  index = rng.below(@puzzle.pontoons.size - Int(sunk is not none))
  from = @puzzle.pontoons[index + Int(index >= gone)]
  distance = pick(@puzzle.planks, edit rng).length()
  heading = pick(Heading.all, edit rng)
  (row, column) = (from.row + distance * heading.down, from.column + distance * heading.across)
  if not @is_water(row, column) { return none }

  point = Point { row: u8(row), column: u8(column) }
  is_taken = @has_pontoon(point) & (sunk is none or @puzzle.pontoons[gone] != point)
  if is_taken | @is_covered(point) { none } else { point }
}

// Lays a plank somewhere else. She can't begin without the one at the start, so the start goes
// along with that one.
inline fn Arrangement.shift_plank(self, edit rng: Rng) -> Change? {
  claim if @is_sound() and result is some(change) { change.suits(@puzzle) }

  index = rng.below(@puzzle.planks.size)
  if @puzzle.planks[index].from != @puzzle.start {
    from = pick(@puzzle.pontoons, edit rng)
    return @lay(index, from, pick(Heading.all, edit rng))
  }

  start = try @slide(@puzzle.start, edit rng)
  Change { ..try @lay(index, start, :east), sunk: @puzzle.start, added: start }
}

inline fn Arrangement.shift_goal(self, edit rng: Rng) -> Change? {
  claim if @is_sound() and result is some(change) { change.suits(@puzzle) }

  if @is_covered(@puzzle.goal) { return none }
  Change { sunk: @puzzle.goal, added: try @slide(@puzzle.goal, edit rng) }
}

// Picks another row for a bank's pontoon, or returns none if it picks the same one.
inline fn Arrangement.slide(self, from: Point, edit rng: Rng) -> Point? {
  row = u8(rng.below(@puzzle.lake.height))
  if row == from.row { none } else { Point { ..from, row } }
}

// Moves the plank at that index so that it runs from a pontoon, if the rules allow it.
inline fn Arrangement.lay(self, index: Size, from: Point, heading: Heading) -> Change? {
  spec is_on_bank = from.column == 0 and from.row < @puzzle.lake.height and heading is :east
  claim if @is_sound() and (@puzzle.pontoons.has(from) or is_on_bank) and result is some(change) {
    change.sunk is none
      and change.added is none
      and change.shifted is some(shift)
      and shift.index == index
      and is_laid_from(@puzzle, from, shift, change.support)
  }

  length = @puzzle.planks[index].length()
  (row, column) = (from.row + length * heading.down, from.column + length * heading.across)
  is_goal = (row == @puzzle.goal.row) & (column == @puzzle.goal.column)
  if not (@is_water(row, column) | is_goal) { return none }

  to = Point { row: u8(row), column: u8(column) }
  plank = Span {
    from: Point { row: min(from.row, to.row), column: min(from.column, to.column) },
    to: Point { row: max(from.row, to.row), column: max(from.column, to.column) },
  }

  // Two planks that overlap in a line either are the same or pass over one another's ends.
  is_supported = @has_pontoon(to)
  var is_blocked = false
  for other_index, other in @puzzle.planks {
    invariant is_blocked or every i in 0..other_index {
      i == index or is_out_of_way(plank, @puzzle.planks[i], to, is_supported)
    }

    is_in_the_way =
      crosses(plank, other) | (plank == other) | (covers(other, to) & (not is_supported))
    is_blocked |= is_in_the_way & (other_index != index)
  }

  spec is_crossed = is_blocked
  for step in 1..length {
    invariant is_blocked or not is_crossed
    invariant if @is_sound() and (@puzzle.pontoons.has(from) or is_on_bank) and not is_blocked {
      every point in @puzzle.pontoons {
        if plank.passes_over(point) { distance_between(from, point) >= step }
      }
    }

    is_blocked |= @has_pontoon(Point {
      row: u8(from.row + step * heading.down),
      column: u8(from.column + step * heading.across),
    })
  }

  if is_blocked { return none }
  Change { support: if is_supported { none } else { to }, shifted: Shift { index, to: plank } }
}

// The tests below use & and | since their answers are too random for a branch to predict.
inline fn Arrangement.is_water(self, row: Int, column: Int) -> Bool {
  (0 <= row) & (row < @puzzle.lake.height) & (0 < column) & (column < @puzzle.lake.bank_to_bank())
}

inline fn Arrangement.is_covered(self, point: Point) -> Bool {
  claim result == any plank in @puzzle.planks { covers(plank, point) }

  var found = false
  for plank in @puzzle.planks { found |= covers(plank, point) }
  found
}

// A plank covers its ends, as well as the points that it passes over.
inline fn covers(plank: Span, point: Point) -> Bool {
  in_rows = (plank.from.row <= point.row) & (point.row <= plank.to.row)
  in_rows & (plank.from.column <= point.column) & (point.column <= plank.to.column)
}

inline fn crosses(a: Span, b: Span) -> Bool {
  rows_overlap = (a.from.row < b.to.row) & (b.from.row < a.to.row)
  rows_overlap & (a.from.column < b.to.column) & (b.from.column < a.to.column)
}
