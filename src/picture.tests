import ./helpers/generators
import ./helpers/geometry { with_sorted_planks }
import ./helpers/reading { point, read_picture, span }
import ./helpers/samples

test "a picture shows every pontoon and plank where it is" {
  drawn = Puzzle {
    lake: puzzle.Lake { width: 5, height: 3 },
    start: point("A3"),
    goal: point("E3"),
    pontoons: ["B1", "C1", "D1", "A3", "B3", "D3", "E3"].map(point),
    planks: ["B1-C1", "B1-B3", "A3-B3"].map(span),
  }

  expect draw(drawn) == samples.leapfrog + "\n"
  expect read_picture(samples.leapfrog) == drawn
}

expect draw(read_picture(samples.crossroads)) == samples.crossroads + "\n"
expect span_name(span("B9-B12")) == "B9-B12"
expect [0, 25, 26, 51, 52, 254].map(column_name) == ["A", "Z", "AA", "AZ", "BA", "IU"]

test "a large picture reads back as the puzzle that was drawn" {
  brief = each(
    samples.brief_of(14, 10, [1, 2, 3, 4]),
    samples.brief_of(30, 12, [1, 1, 2, 2, 3, 3]),
    samples.brief_of(65, 1, [1]),
    samples.brief_of(4, 120, [1, 7, 100]),
    samples.brief_of(255, 255, [5, 8, 13]),
  )
  for drawn in generators.drafts_for(brief).first_items(3) {
    expect reading.read_strictly(draw(drawn)) == with_sorted_planks(drawn)
  }
}

test "every point's name reads back" {
  for row in 0..255 {
    for column in 0..255 {
      named = Point { row: u8(row), column: u8(column) }
      expect point(point_name(named)) == named
    }
  }
}
