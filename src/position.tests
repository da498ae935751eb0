import ./picture
import ./samples

fn chart_of(drawing: Str) -> Chart {
  var surveyed = Chart.new()
  surveyed.survey(samples.read_picture(drawing))
  surveyed
}

fn names(surveyed: Chart, spans: Spans) -> Text {
  var found = List<Text>()
  each_span(spans, number => found.push(picture.span_name(surveyed.span(number))))
  found.sorted().join(" ")
}

// Describes each opening move as "lifted > laid: her region afterward".
fn openings(drawing: Str) -> List<Text> {
  surveyed = chart_of(drawing)
  first = Position.first(surveyed)
  var found = List<Text>()
  first.each_next(surveyed, first, next => {
    lifted = names(surveyed, first.layout & ~next.layout)
    laid = names(surveyed, next.layout & ~first.layout)
    found.push("{lifted} > {laid}: {names(surveyed, next.region())}")
  })

  found.sorted()
}

test "a plank can't cross another, and a bridge adds the planks beyond it to her region" {
  expect openings(samples.crossroads) == ["A2-B2 > B1-B2: B1-B2 B1-C1 B2-B5 C1-C3"]
}

test "lifting a plank can leave others behind" {
  expect openings(samples.leapfrog)
    == ["A3-B3 > C1-D1: B1-B3 B1-C1 C1-D1", "B1-B3 > B3-D3: A3-B3 B3-D3", "B1-C1 > C1-D1: C1-D1"]
}

test "with no plank at the start, there's no move" {
  expect openings(samples.leapfrog.replace("@===", "@   ")).is_empty()
}

test "the moves that are skipped lead only to positions that took fewer moves" {
  var surveyed = Chart.new(), skipped = 0
  for seed in 0..300 {
    surveyed.survey(samples.scattered(seed))
    first = Position.first(surveyed)
    var near = Set.of([first])
    first.each_next(surveyed, first, second => { near.add(second) })
    first.each_next(surveyed, first, second => {
      var all = Set<Position>(), kept = Set<Position>()
      second.each_next(surveyed, second, third => { all.add(third) })
      second.each_next(surveyed, first, third => { kept.add(third) })
      expect all.has_all(kept) and near.has_all(all.difference(kept))
      skipped += all.size - kept.size
    })
  }

  expect skipped > 100
}
