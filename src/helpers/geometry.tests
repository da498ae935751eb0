// Lists a lake's spans, and makes variations of a puzzle, in plain coordinates. It turns and moves
// puzzles without symmetry.stet, so that one slip can't change both.
import /src/puzzle { Lake, Move, Point, Puzzle, Span }

// Every span from a pontoon to another, with none in between.
pub fn gaps(pontoons: [Point]) -> List<Span> {
  var found = List<Span>()
  for from in pontoons {
    for to in pontoons {
      if from < to and (from.row == to.row or from.column == to.column) {
        found.push(Span { from, to })
      }
    }
  }

  found.filter(gap => not pontoons.any(pontoon => gap.passes_over(pontoon)))
}

// Every stretch of a row or a column, whatever is at its ends or in between.
pub fn all_spans(lake: Lake) -> List<Span> {
  var found = List<Span>()
  for row in 0..lake.height {
    for column in 0..lake.width {
      from = Point { row: u8(row), column: u8(column) }
      for east in column + 1..lake.width {
        found.push(Span { from, to: Point { ..from, column: u8(east) } })
      }

      for south in row + 1..lake.height {
        found.push(Span { from, to: Point { ..from, row: u8(south) } })
      }
    }
  }

  found
}

// How many spans the puzzle's planks could lie on.
pub fn span_count(given: Puzzle) -> Int {
  gaps(given.pontoons).count(gap => given.planks.any(plank => plank.length() == gap.length()))
}

// It doesn't ask whether they belong there, or are there already.
pub fn with_pontoons(given: Puzzle, added: [Point]) -> Puzzle {
  Puzzle { ..given, pontoons: (given.pontoons + added).sorted() }
}

// This is the order in which a picture's planks are read.
pub fn with_sorted_planks(given: Puzzle) -> Puzzle {
  Puzzle { ..given, planks: given.planks.sorted_by(plank => (plank.from, not plank.runs_east())) }
}

pub fn with_goal_in(given: Puzzle, row: u8) -> Puzzle {
  goal = Point { ..given.goal, row }
  pontoons = given.pontoons.filter(pontoon => pontoon != given.goal) + [goal]
  Puzzle { ..given, goal, pontoons: pontoons.sorted() }
}

pub fn upside_down(given: Puzzle) -> Puzzle {
  lake = given.lake
  Puzzle {
    lake,
    start: reflect(given.start, lake),
    goal: reflect(given.goal, lake),
    pontoons: given.pontoons.map(pontoon => reflect(pontoon, lake)).sorted(),
    planks: given.planks.map(plank => {
      Span.between(reflect(plank.from, lake), reflect(plank.to, lake))
    }),
  }
}

fn reflect(given: Point, lake: Lake) -> Point {
  Point { ..given, row: lake.height - 1 - given.row }
}

// The lake stays as it is, so it has to have room.
pub fn lowered(given: Puzzle, rows: u8) -> Puzzle {
  Puzzle {
    lake: given.lake,
    start: point_below(given.start, rows),
    goal: point_below(given.goal, rows),
    pontoons: given.pontoons.map(pontoon => point_below(pontoon, rows)),
    planks: given.planks.map(plank => span_below(plank, rows)),
  }
}

pub fn lowered_moves(moves: [Move], rows: u8) -> List<Move> {
  moves.map(made => Move { lift: span_below(made.lift, rows), lay: span_below(made.lay, rows) })
}

fn span_below(given: Span, rows: u8) -> Span {
  Span { from: point_below(given.from, rows), to: point_below(given.to, rows) }
}

fn point_below(given: Point, rows: u8) -> Point { Point { ..given, row: given.row + rows } }
