// Numbers the spans between an arrangement's pontoons, and works out once how they touch and cross,
// so that the search needs no geometry.
part proofs/numbering, proofs/relating

import ./puzzle { Point, Puzzle, Span }
import ./rules { has_goal_ahead, is_in_order, is_place }

pub const max_spans = 64

pub type SpanNumber = Int where 0 <= it < max_spans

// A set of spans, in which span n is bit n.
pub type Spans = u64

// `misplaced_plank` means that a plank doesn't join two neighboring pontoons.
pub type Unchartable = too_many_spans | misplaced_plank

// Only spans that are as long as some plank get a number. The arrays are indexed by it, and hold
// leftovers from `size` on. One chart serves for many arrangements.
//
// `touching` and `crossing` have one more entry, which is always empty. An empty set's trailing
// zeros lead there, so a search can look up a set's first span without asking if it has one.
pub type Chart {
  pub readonly size: SpanCount = 0,
  // A span touches itself.
  pub readonly touching: [Spans; max_spans + 1] = [0; max_spans + 1],
  pub readonly crossing: [Spans; max_spans + 1] = [0; max_spans + 1],
  pub readonly same_length: [Spans; max_spans] = [0; max_spans],
  pub readonly at_start: Spans = 0,
  pub readonly at_goal: Spans = 0,
  pub readonly exits: Spans = 0,  // All the spans that end on the east bank.
  pub readonly has_every_exit: Bool = false,
  pub readonly first_layout: Spans = 0,
  ends: [Ends; max_spans + 2] = [0; max_spans + 2],  // One pontoon can bring two spans too many.
}
  claim @touching[max_spans] == 0 and @crossing[max_spans] == 0

type SpanCount = Int where 0 <= it <= max_spans

// A span's four coordinates, a byte each.
type Ends = u32

// The first n spans, with a vector for each coordinate.
data Sides<n> { north: [u8; n], west: [u8; n], south: [u8; n], east: [u8; n], length: [u8; n] }

// No plank is this long.
const too_far = 256

pub inline fn only(span: SpanNumber) -> Spans { u64(1) << span }

// Both of these leave an empty set empty.
pub inline fn first_of(spans: Spans) -> Spans { spans & (0 -% spans) }
pub inline fn rest_of(spans: Spans) -> Spans { spans & (spans -% 1) }

pub proof fn takes_first(spans: Spans) {
  require spans != 0
  claim spans.trailing_zeros() < max_spans and has_bit(spans, spans.trailing_zeros())
  claim first_of(spans) == only(spans.trailing_zeros())
  claim every n in 0..max_spans {
    has_bit(rest_of(spans), n) == (has_bit(spans, n) and n != spans.trailing_zeros())
  }
}

pub inline fn each_span(spans: Spans, visit: fn(SpanNumber)) {
  var left = spans
  while left != 0 {
    visit(left.trailing_zeros())
    left &= left - 1
  }
}

pub fn Chart.new() -> Chart { Chart {} }

// The spans that have numbers, in order.
pub spec fn Chart.spans(self) -> [Span] { @ends[..@size].map(ends => span_of(ends)) }

// The numbers and the masks say just what the puzzle's geometry does.
pub spec fn Chart.describes(self, puzzle: Puzzle) -> Bool {
  numbers_every_place(@spans(), puzzle)
    and (every n in 0..@size {
      are_relations(@touching[n], @crossing[n], @same_length[n], @spans(), n)
    })
    and is_set_of(@at_start, @spans(), span => span.ends_at(puzzle.start))
    and is_set_of(@at_goal, @spans(), span => span.ends_at(puzzle.goal))
    and is_set_of(@first_layout, @spans(), span => puzzle.planks.has(span))
    and every plank in puzzle.planks { @spans().has(plank) }
}

pub spec fn are_relations(
  touching: Spans,
  crossing: Spans,
  same_length: Spans,
  spans: [Span],
  number: Int,
) -> Bool {
  own = spans.get(number) else return false
  is_set_of(touching, spans, span => span.ends_at(own.from) or span.ends_at(own.to))
    and is_set_of(crossing, spans, span => span != own and span.collides_with(own))
    and is_set_of(same_length, spans, span => span.length() == own.length())
}

pub spec fn is_set_of(set: Spans, spans: [Span], is_member: fn(Span) -> Bool) -> Bool {
  every n in 0..max_spans { has_bit(set, n) == (n < spans.size and is_member(spans[n])) }
}

// Each place where a plank could lie has just one number, and nothing else has any.
pub spec fn numbers_every_place(spans: [Span], puzzle: Puzzle) -> Bool {
  (every span: Span { spans.has(span) == is_place(puzzle, span) }) and every n in 0..spans.size {
    every m in 0..n { spans[m] != spans[n] }
  }
}

pub fn Chart.span(self, number: SpanNumber) -> Span {
  require number < @size

  [north, west, south, east] = @ends[number].le_bytes()
  Span { from: Point { row: north, column: west }, to: Point { row: south, column: east } }
}

// Returns the span that a goal in that row would have, which may be none at all.
pub fn Chart.exit_in(self, row: u8) -> Spans {
  require @has_every_exit

  var found: Spans = 0
  each_span(@exits, number => { found |= u64(@ends[number].le_bytes()[0] == row) << number })
  found
}

// Makes this the puzzle's chart. After a failure it's of no use until the next survey.
// With `spare_exits`, it also numbers the span that the goal would have in each other row, if
// there's room for them all.
pub simd fn Chart.survey(edit self, puzzle: Puzzle, spare_exits: Bool = false) {
  claim if succeeds
      and is_in_order(puzzle.pontoons)
      and has_goal_ahead(puzzle)
      and not spare_exits {
    @describes(puzzle)
  }

  var is_stocked = [false; 2 * too_far]
  for plank in puzzle.planks { is_stocked[plank.length()] = true }
  @number_spans(puzzle, is_stocked)
  @has_every_exit = spare_exits and @number_exits(puzzle, is_stocked)
  if @size <= 32 { @relate_spans<32>(puzzle) } else { @relate_spans<64>(puzzle) }
}

// Pontoons come in reading order, so each one completes at most two spans: from its nearest
// neighbor to the west, and from its nearest to the north. That's why none passes over a pontoon.
// To save a branch, both are written even if they're nonsense, and are counted if they fit a plank.
inline fn Chart.number_spans(edit self, puzzle: Puzzle, is_stocked: [Bool; 2 * too_far]) {
  proved require lists_lengths(is_stocked, puzzle.planks)
  claim if succeeds and is_in_order(puzzle.pontoons) {
    are_spans(@ends[..@size]) and numbers_every_place(@spans(), puzzle)
  }

  var size: SpanCount = 0, previous = -too_far, latest_row = [i16(-too_far); 256]
  for at, point in puzzle.pontoons {
    invariant if is_in_order(puzzle.pontoons) {
      has_latest_rows(latest_row, puzzle.pontoons, previous)
        and is_swept(@ends[..size], puzzle, previous)
    }

    spec earlier = @ends[..size]
    here = ends_of(point, point)
    place = Int(point.row) * 2 * too_far + point.column
    across = min(place - previous, too_far)
    @ends[size] = here -% u32(across << 8)
    var counted = size + Int(is_stocked[across])

    down = Int(point.row) - latest_row[point.column]
    @ends[counted] = here -% u32(down)
    counted += Int(is_stocked[down])

    size = SpanCount.of(counted) else fail Unchartable.too_many_spans
    proof if is_in_order(puzzle.pontoons) {
      finds_western_span(puzzle, at, previous, is_stocked)
      finds_northern_span(puzzle, at, previous, latest_row, is_stocked)
      spec west = found_span(is_stocked[across], here -% u32(across << 8))
      spec north = found_span(is_stocked[down], here -% u32(down))
      sweeps_on(earlier, west, north, puzzle, at, previous)
    }

    previous = place
    latest_row[point.column] = point.row
  }

  @size = size
  proof if is_in_order(puzzle.pontoons) { ends_sweep(@ends[..size], puzzle, previous) }
}

// Adds a span from each row's last pontoon to the bank, or adds none and returns false.
inline fn Chart.number_exits(edit self, puzzle: Puzzle, is_stocked: [Bool; 2 * too_far]) -> Bool {
  var size = @size, later_row = -1
  for point in reverse puzzle.pontoons {
    bank = Point { ..point, column: puzzle.goal.column }
    @ends[size] = ends_of(point, bank)
    is_exit = (point.row != later_row) & is_stocked[bank.column - point.column]
    size = SpanCount.of(size + Int(is_exit)) else return false
    later_row = point.row
  }

  @size = size
  true
}

// Compares each span with all the others at once, in vectors of n lanes. No span passes over a
// pontoon, so two that meet either cross or share an end.
inline fn Chart.relate_spans<n>(edit self, puzzle: Puzzle) {
  proved require @size <= n
  spec is_numbered =
    are_spans(old @ends[..@size]) and numbers_every_place((old self).spans(), puzzle)
  claim if succeeds and is_numbered and has_goal_ahead(puzzle) { @describes(puzzle) }

  spec spans = @spans()
  sides = sides_of<n>(@ends)
  all = if @size == 0 { 0 } else { u64.max_value() >> (max_spans - @size) }
  proof if is_numbered { has_sides(@ends[..@size]) }
  prove if is_numbered { are_sides(sides, spans) }
  for number in 0..@size {
    invariant if is_numbered {
      every earlier in 0..number {
        are_relations(@touching[earlier], @crossing[earlier], @same_length[earlier], spans, earlier)
      }
    }

    [north, west, south, east] = @ends[number].le_bytes()
    crossing = all & those<n>(k => {
      rows_overlap = (sides.north[k] < south) & (north < sides.south[k])
      rows_overlap & (sides.west[k] < east) & (west < sides.east[k])
    })

    meeting = all & those<n>(k => {
      rows_meet = (sides.north[k] <= south) & (north <= sides.south[k])
      rows_meet & (sides.west[k] <= east) & (west <= sides.east[k])
    })

    length = length_of(north, west, south, east)
    @crossing[number] = crossing
    @touching[number] = meeting ^ crossing
    @same_length[number] = all & those<n>(k => sides.length[k] == length)
    proof if is_numbered {
      prove is_set_of(crossing, spans, span => overlaps(span, spans[number]))
      prove is_set_of(@same_length[number], spans, span => span.length() == spans[number].length())
      cross_or_touch(meeting, crossing, spans, puzzle, number)
    }
  }

  // She may start from any pontoon, but the goal is the only one on its bank.
  @at_start = all & those<n>(k => {
    begins_there = (sides.north[k] == puzzle.start.row) & (sides.west[k] == puzzle.start.column)
    begins_there | ((sides.south[k] == puzzle.start.row) & (sides.east[k] == puzzle.start.column))
  })

  @exits = all & those<n>(k => sides.east[k] == puzzle.goal.column)
  @at_goal = @exits & those<n>(k => sides.south[k] == puzzle.goal.row)
  proof if is_numbered and has_goal_ahead(puzzle) {
    prove every k in 0..spans.size { is_place(puzzle, spans[k]) }
    prove is_set_of(@at_start, spans, span => span.ends_at(puzzle.start))
    prove is_set_of(@at_goal, spans, span => span.ends_at(puzzle.goal))
  }

  @first_layout = 0
  for at, plank in puzzle.planks {
    invariant if is_numbered {
      is_set_of(@first_layout, spans, span => puzzle.planks[..at].has(span))
        and every laid in puzzle.planks[..at] { spans.has(laid) }
    }

    wanted = ends_of(plank.from, plank.to)
    found = all & those<n>(k => @ends[k] == wanted)
    if found == 0 { fail Unchartable.misplaced_plank }
    proof if is_numbered {
      unpacks(plank)
      prove is_set_of(found, spans, span => span == plank)
      prove has_bit(found, found.trailing_zeros())
    }

    @first_layout |= found
  }
}

inline fn sides_of<n>(ends: [Ends; max_spans + 2]) -> Sides<n> {
  claim every k in 0..n {
    result.north[k] == from_of(ends[k]).row
      and result.west[k] == from_of(ends[k]).column
      and result.south[k] == to_of(ends[k]).row
      and result.east[k] == to_of(ends[k]).column
      and result.length[k] == length_between(ends[k])
  }

  var sides = Sides<n> { north: [0; n], west: [0; n], south: [0; n], east: [0; n], length: [0; n] }
  for k in 0..n { sides.north[k] = u8.wrap(ends[k]) }
  for k in 0..n { sides.west[k] = u8.wrap(ends[k] >> 8) }
  for k in 0..n { sides.south[k] = u8.wrap(ends[k] >> 16) }
  for k in 0..n { sides.east[k] = u8.wrap(ends[k] >> 24) }
  for k in 0..n {
    sides.length[k] = length_of(sides.north[k], sides.west[k], sides.south[k], sides.east[k])
  }

  sides
}

// This wraps only for the leftovers in lanes that aren't in use.
inline fn length_of(north: u8, west: u8, south: u8, east: u8) -> u8 {
  (south -% north) | (east -% west)
}

inline fn ends_of(from: Point, to: Point) -> Ends {
  u32(from.row) | u32(from.column) << 8 | u32(to.row) << 16 | u32(to.column) << 24
}

inline fn those<n>(is_wanted: fn(SpanNumber) -> Bool) -> Spans {
  claim every k in 0..max_spans { has_bit(result, k) == (k < n and is_wanted(k)) }

  var found: Spans = 0
  for k in 0..n {
    found |= if is_wanted(k) { only(k) } else { 0 }
  }

  found
}
