import ./samples { point, read_picture, span }

fn those(spans: [Span], is_wanted: fn(Span) -> Bool) -> Spans {
  var found: Spans = 0
  for number, candidate in spans {
    if is_wanted(candidate) { found |= u64(1) << number }
  }

  found
}

test "a chart agrees with the geometry, whatever it held before" {
  var chart = Chart.new(), crossings = 0
  for seed in 0..500 {
    sample = samples.scattered(seed)
    chart.survey(sample)
    spans = List.filled_by(chart.size, number => chart.span(number))
    lengths = sample.planks.map(plank => plank.length())
    expected = samples.gaps(sample.pontoons).filter(gap => lengths.has(gap.length()))
    expect spans.size == expected.size and Set.of(spans) == Set.of(expected)
    expect chart.at_start == those(spans, other => other.ends_at(sample.start))
    expect chart.at_goal == those(spans, other => other.ends_at(sample.goal))
    expect chart.first_layout == those(spans, other => sample.planks.has(other))
    for number, own in spans {
      expect chart.touching[number]
        == those(spans, other => other.ends_at(own.from) or other.ends_at(own.to))
      expect chart.crossing[number]
        == those(spans, other => other != own and other.collides_with(own))
      expect chart.same_length[number] == those(spans, other => other.length() == own.length())
      crossings += chart.crossing[number].count_ones()
    }
  }

  expect crossings > 50
}

fn causeway(width: u8) -> Puzzle {
  pontoons = List.filled_by(width, column => Point { row: 0, column: u8(column) })
  lake = puzzle.Lake { width, height: 1 }
  Puzzle { lake, start: pontoons[0], goal: pontoons[width - 1], pontoons, planks: [span("A1-B1")] }
}

test "64 spans fit, and 65 don't" {
  var chart = Chart.new()
  expect chart.survey(causeway(66)) fails :too_many_spans
  chart.survey(causeway(65))
  expect chart.at_goal == 1 << 63 and chart.same_length[63] == u64.max_value()
}

test "a plank can't pass over a pontoon, or end in the water" {
  sample = Puzzle { ..read_picture(samples.crossroads), planks: [span(each("A2-E2", "B2-B3"))] }
  var chart = Chart.new()
  expect chart.survey(sample) fails :misplaced_plank
}
