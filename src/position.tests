import ./chart { each_span }
import ./helpers/generators
import ./helpers/reading
import ./helpers/samples
import ./picture

fn chart_of(drawing: Str) -> Chart {
  var surveyed = Chart.new()
  surveyed.survey(reading.read_picture(drawing))
  surveyed
}

fn names(surveyed: Chart, spans: Spans) -> Text {
  var found = List<Text>()
  each_span(spans, number => found.push(picture.span_name(surveyed.span(number))))
  found.sorted().join(" ")
}

fn Position.next(self, surveyed: Chart, before: Position) -> List<Position> {
  var found = Visited.new(0)
  @add_next(surveyed, before, 0, edit found)
  found.visits.map(visit => visit.position)
}

// Describes each opening move as "lifted > laid: her region afterward".
fn openings(drawing: Str) -> List<Text> {
  surveyed = chart_of(drawing)
  first = Position.first(surveyed)
  var found = List<Text>()
  for next in first.next(surveyed, first) {
    lifted = names(surveyed, first.layout & ~next.layout)
    laid = names(surveyed, next.layout & ~first.layout)
    found.push("{lifted} > {laid}: {names(surveyed, next.region())}")
  }

  found.sorted()
}

test "a plank can't cross another, and a bridge adds the planks beyond it to her region" {
  expect openings(samples.crossroads) == ["A2-B2 > B1-B2: B1-B2 B1-C1 B2-B5 C1-C3"]
}

test "lifting a plank can leave others behind" {
  expect openings(samples.leapfrog)
    == ["A3-B3 > C1-D1: B1-B3 B1-C1 C1-D1", "B1-B3 > B3-D3: A3-B3 B3-D3", "B1-C1 > C1-D1: C1-D1"]
}

test "with no plank at the start, there's no move" {
  expect openings(samples.leapfrog.replace("@===", "@   ")).is_empty()
}

test "the moves that are skipped lead only to positions that took fewer moves" {
  var surveyed = Chart.new(), skipped = 0
  for seed in 0..300 {
    surveyed.survey(generators.scattered(seed))
    first = Position.first(surveyed)
    seconds = first.next(surveyed, first)
    near = Set.of(seconds + [first])
    for second in seconds {
      (all, kept) = (Set.of(second.next(surveyed, second)), Set.of(second.next(surveyed, first)))
      expect all.has_all(kept) and near.has_all(all.difference(kept))
      skipped += all.size - kept.size
    }
  }

  expect skipped > 100
}
