// Numbers the spans between an arrangement's pontoons, and works out once how they touch and cross,
// so that the search needs no geometry.
import ./puzzle { Point, Puzzle, Span }

pub const max_spans = 64

pub type SpanNumber = Int where 0 <= it < max_spans

// A set of spans, in which span n is bit n.
pub type Spans = u64

// `misplaced_plank` means that a plank doesn't join two neighboring pontoons.
pub type Unchartable = too_many_spans | misplaced_plank

// Only spans that are as long as some plank get a number. The arrays are indexed by it, and hold
// leftovers from `size` on. One chart serves for many arrangements, to save allocating.
//
// The tables of masks have one more entry, which is always empty. That's where the trailing zeros
// of an empty set lead, so a search can look up a set's first span without asking if it has one.
pub type Chart {
  pub readonly size: Size = 0,
  // A span touches itself.
  pub readonly touching: [Spans; max_spans + 1] = [0; max_spans + 1],
  pub readonly crossing: [Spans; max_spans + 1] = [0; max_spans + 1],
  pub readonly same_length: [Spans; max_spans] = [0; max_spans],
  pub readonly at_start: Spans = 0,
  pub readonly at_goal: Spans = 0,
  pub readonly first_layout: Spans = 0,
  ends: [Ends; max_spans] = [Ends { from: 0, to: 0 }; max_spans],
  pontoons: List<Pontoon> = [],
  columns: List<Column> = [],
  lengths: List<LengthClass> = [],
}

// These are indexes of pontoons.
data Ends { from: u16, to: u16 }
data Pontoon { point: Point, spans: Spans }
data LengthClass { is_stocked: Bool, spans: Spans }

// A column's latest pontoon, and the spans that have passed over the column since.
data Column { latest: u16?, passed_over_by: Spans }

pub inline fn only(span: SpanNumber) -> Spans { u64(1) << span }

// Both of these leave an empty set empty.
pub inline fn first_of(spans: Spans) -> Spans { spans & (0 -% spans) }
pub inline fn rest_of(spans: Spans) -> Spans { spans & (spans -% 1) }

pub inline fn each_span(spans: Spans, visit: fn(SpanNumber)) {
  var left = spans
  while left != 0 {
    visit(left.trailing_zeros())
    left &= left - 1
  }
}

pub fn Chart.new() -> Chart { Chart {} }

pub fn Chart.span(self, number: SpanNumber) -> Span {
  require number < @size

  Span { from: @pontoons[@ends[number].from].point, to: @pontoons[@ends[number].to].point }
}

// Makes this the puzzle's chart. After a failure it's of no use until the next survey.
pub fn Chart.survey(edit self, puzzle: Puzzle) {
  @reset(puzzle)
  for point in puzzle.pontoons { @add_pontoon(point) }
  for number in 0..@size {
    @touching[number] = @pontoons[@ends[number].from].spans | @pontoons[@ends[number].to].spans
    @same_length[number] = @lengths[@span(number).length()].spans
  }

  @at_start = @spans_at(puzzle.start)
  @at_goal = @spans_at(puzzle.goal)
  for plank in puzzle.planks {
    found = @spans_at(plank.from) & @spans_at(plank.to)
    if found == 0 { fail Unchartable.misplaced_plank }
    @first_layout |= found
  }
}

fn Chart.reset(edit self, puzzle: Puzzle) {
  @size = 0
  @first_layout = 0
  @pontoons.clear()
  @columns.clear()
  @columns.grow_to(puzzle.lake.width, Column { latest: none, passed_over_by: 0 })
  @lengths.clear()
  for plank in puzzle.planks {
    @lengths.grow_to(plank.length() + 1, LengthClass { is_stocked: false, spans: 0 })
    @lengths[plank.length()].is_stocked = true
  }
}

// Pontoons come in reading order, so each one completes at most two spans: from its nearest
// neighbor to the west, and from its nearest to the north. That's why none passes over a pontoon.
fn Chart.add_pontoon(edit self, point: Point) {
  here = u16(@pontoons.size)
  @pontoons.push(Pontoon { point, spans: 0 })

  if here > 0 and @pontoons[here - 1].point.row == point.row {
    west = @pontoons[here - 1].point.column
    if @add_span(here - 1, here, point.column - west) is some(span) {
      for edit column in @columns[Int(west) + 1..point.column] {
        column.passed_over_by |= only(span)
      }
    }
  }

  column = replace(edit @columns[point.column], Column { latest: here, passed_over_by: 0 })
  north = column.latest else return
  if @add_span(north, here, point.row - @pontoons[north].point.row) is some(span) {
    @crossing[span] = column.passed_over_by
    each_span(column.passed_over_by, other => { @crossing[other] |= only(span) })
  }
}

// Returns none if no plank is that long.
inline fn Chart.add_span(edit self, from: u16, to: u16, length: u8) -> SpanNumber? {
  if length >= @lengths.size or not @lengths[length].is_stocked { return none }
  span = SpanNumber.of(@size) else fail Unchartable.too_many_spans
  @size += 1
  @ends[span] = Ends { from, to }
  @crossing[span] = 0
  @lengths[length].spans |= only(span)
  @pontoons[from].spans |= only(span)
  @pontoons[to].spans |= only(span)
  span
}

// No span ends at a point that has no pontoon.
fn Chart.spans_at(self, point: Point) -> Spans {
  at = @pontoons.partition_point(pontoon => pontoon.point < point)
  if @pontoons.get(at) is some(found) and found.point == point { found.spans } else { 0 }
}
