// Why a file of puzzles can't be read, and where.

// Lines are numbered from 1, counting those that are ignored.
pub data Line { number: Int, text: Str }

pub table Problem | message: LogLine {
  unknown_line    | "this isn't a heading, a move or a line that a picture could have here"
  bad_heading     | "a heading has to be like \"Puzzle 1: par 24\""
  lone_heading    | "this heading has no picture after it"
  bad_move        | "a move has to be like \"lift A5-B5, lay B4-B5\""
  lone_move       | "this move has no picture before it"
  bad_span        | "a move's spans have to be along rows or columns of the lake"
  bad_seed_line   | "the Seed: line has to be as it was printed, with nothing after it"
  wrong_margin    | "the picture's margin is wrong"
  wrong_width     | "this line doesn't end below the last of the column letters"
  wrong_size      | "a lake's size has to be from 3x1 to 255x255"
  missing_row     | "the picture ends between two rows"
  stray_mark      | "there's a mark in the water that doesn't belong there"
  wrong_bank      | "a bank has only #, and one @ in the west or one X in the east"
  no_walker       | "this picture has no @ on its west bank"
  no_goal         | "this picture has no X on its east bank"
  crossed_planks  | "two planks cross"
  loose_plank     | "a plank is broken, or has no pontoon at an end"
}

// When two lines disagree, either may be the one that was mistyped.
pub data Unreadable { problem: Problem, line: Int, other_line: Int? = none }

pub Unreadable is Shown {
  fn text(self) -> LogLine {
    other = @other_line else return "line {@line}: {@problem.message}"
    "line {@line}: {@problem.message} (see also line {other})"
  }
}

pub data NoPicture {}

pub NoPicture is Shown {
  fn text(self) -> LogLine { "there's no picture to check" }
}

pub fn Line.fault(self, problem: Problem) -> Unreadable { Unreadable { problem, line: @number } }

pub fn Line.clash(self, other: Line, problem: Problem) -> Unreadable {
  Unreadable { problem, line: @number, other_line: other.number }
}
