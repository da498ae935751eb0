import ./samples { point, read_picture, span }

test "a picture shows every pontoon and plank where it is" {
  drawn = Puzzle {
    lake: puzzle.Lake { width: 5, height: 3 },
    start: point("A3"),
    goal: point("E3"),
    pontoons: ["B1", "C1", "D1", "A3", "B3", "D3", "E3"].map(point),
    planks: ["B1-C1", "B1-B3", "A3-B3"].map(span),
  }

  expect draw(drawn) == samples.leapfrog + "\n"
  expect read_picture(samples.leapfrog) == drawn
}

expect draw(read_picture(samples.crossroads)) == samples.crossroads + "\n"
expect span_name(span("B9-B12")) == "B9-B12"
expect [0, 25, 26, 51, 52, 254].map(column_name) == ["A", "Z", "AA", "AZ", "BA", "IU"]
