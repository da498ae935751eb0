import ./helpers/generators
import ./helpers/geometry
import ./helpers/reading { point, read_picture, span }
import ./helpers/samples { brief_of, causeway }

fn matching(spans: [Span], is_wanted: fn(Span) -> Bool) -> Spans {
  var found: Spans = 0
  for number, candidate in spans {
    if is_wanted(candidate) { found |= u64(1) << number }
  }

  found
}

fn surveyed_samples() -> List<Puzzle> {
  List.filled_by(500, generators.scattered)
    + generators.wandering(brief_of(9, 7, [1, 2, 3]), 1)
    + generators.wandering(brief_of(255, 255, [1, 127, 253, 254]), 1)
}

test "a chart agrees with the geometry, whatever it held before" {
  var chart = Chart.new(), crossings = 0, largest = 0
  for sample in surveyed_samples() {
    chart.survey(sample)
    spans = List.filled_by(chart.size, number => chart.span(number))
    lengths = sample.planks.map(plank => plank.length())
    expected = geometry.gaps(sample.pontoons).filter(gap => lengths.has(gap.length()))

    // The numbering decides which of several shortest solutions is printed.
    expect spans == expected.sorted_by(gap => (gap.to, not gap.runs_east()))
    largest = max(largest, spans.size)
    expect chart.at_start == matching(spans, other => other.ends_at(sample.start))
    expect chart.at_goal == matching(spans, other => other.ends_at(sample.goal))
    expect chart.first_layout == matching(spans, other => sample.planks.has(other))
    for number, own in spans {
      expect chart.touching[number]
        == matching(spans, other => other.ends_at(own.from) or other.ends_at(own.to))
      expect chart.crossing[number]
        == matching(spans, other => other != own and other.collides_with(own))
      expect chart.same_length[number] == matching(spans, other => other.length() == own.length())
      crossings += chart.crossing[number].count_ones()
    }
  }

  expect crossings > 50 and largest > 32
}

test "64 spans fit, and 65 don't" {
  var chart = Chart.new()
  expect chart.survey(causeway(65)) fails :too_many_spans
  chart.survey(causeway(64))
  expect chart.at_goal == 1 << 63 and chart.same_length[63] == u64.max_value()
}

test "a plank can't pass over a pontoon, or end in the water" {
  sample = Puzzle { ..read_picture(samples.crossroads), planks: [span(each("A2-E2", "B2-B3"))] }
  var chart = Chart.new()
  expect chart.survey(sample) fails :misplaced_plank
}

test "a spare exit is the span that the goal would have in that row" {
  var spare = Chart.new(), moved = Chart.new()
  for sample in surveyed_samples() {
    if sample.planks.any(plank => plank.ends_at(sample.goal)) { continue }
    spare.survey(sample, spare_exits: true)
    for row in sample.pontoons.map(pontoon => pontoon.row) + [0] {
      moved.survey(geometry.with_goal_in(sample, row))
      expect spans_in(spare, spare.exit_in(row)) == spans_in(moved, moved.at_goal)
    }
  }
}

test "spare exits are left out if there's no room for them all" {
  for (spans, has_room) in [(62, true), (63, false)] {
    // The pontoon in the second row has one span to the north, and one to the bank.
    single = causeway(u8(spans))
    pontoons = single.pontoons + [Point { row: 1, column: u8(spans - 1) }]
    var chart = Chart.new()
    chart.survey(
      Puzzle { ..single, pontoons, lake: puzzle.Lake { ..single.lake, height: 2 } },
      spare_exits: true,
    )
    expect chart.size == 64 and chart.has_every_exit == has_room
  }
}

fn spans_in(chart: Chart, spans: Spans) -> List<Span> {
  var found = List<Span>()
  each_span(spans, number => found.push(chart.span(number)))
  found
}
