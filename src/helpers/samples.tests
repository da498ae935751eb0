// Puzzles and briefs that several modules' tests are written with.
import /src/brief { Brief, Stock }
import /src/puzzle { Lake, Point, Puzzle, Span }

// Its par is 2.
pub const leapfrog = """
        A   B   C   D   E
    1  ##   O===O   O   ##
       ##   |           ##
    2  ##   |   ~   ~   ##
       ##   |           ##
    3  #@===O   ~   O   X#
  """

// Its par is 3, since the long plank can't go from B2 to E2 until C1-C3 is out of the way.
pub const crossroads = """
        A   B   C   D   E
    1  ##   O===O   ~   ##
       ##       |       ##
    2  #@===O   |   ~   X#
       ##   |   |       ##
    3  ##   |   O   ~   ##
       ##   |           ##
    4  ##   |   ~   ~   ##
       ##   |           ##
    5  ##   O   ~   O   ##
  """

// README.md's puzzle, whose par is 24, and its printed solution.
pub const winding = """
        A   B   C   D   E   F   G
    1  ##   ~   O   O   O   O   ##
       ##       |           |   ##
    2  ##   O   |   O   ~   |   ##
       ##       |           |   ##
    3  ##   O   O   O   O   |   X#
       ##                   |   ##
    4  ##   O   ~   O   ~   O   ##
       ##                       ##
    5  #@===O   O   ~   ~   O   ##
  """

pub const winding_moves = """
    1. lift A5-B5, lay B4-B5
    2. lift B4-B5, lay B3-B4
    3. lift B3-B4, lay B3-C3
    4. lift B3-C3, lay C3-D3
    5. lift C1-C3, lay C3-C5
    6. lift C3-D3, lay D2-D3
    7. lift D2-D3, lay D1-D2
    8. lift D1-D2, lay D1-E1
    9. lift D1-E1, lay E1-F1
   10. lift E1-F1, lay F4-F5
   11. lift F1-F4, lay C5-F5
   12. lift C3-C5, lay D4-F4
   13. lift C5-F5, lay F1-F4
   14. lift F4-F5, lay E1-F1
   15. lift D4-F4, lay E1-E3
   16. lift E1-F1, lay F4-F5
   17. lift F1-F4, lay C5-F5
   18. lift F4-F5, lay B5-C5
   19. lift B5-C5, lay B4-B5
   20. lift B4-B5, lay B3-B4
   21. lift B3-B4, lay B3-C3
   22. lift B3-C3, lay C3-D3
   23. lift C3-D3, lay D3-E3
   24. lift E1-E3, lay E3-G3
  """

// Its par is 5.
pub const horseshoe = """
        A   B   C   D   E
    1  ##   O=======O   ##
       ##               ##
    2  ##   O   ~   O   ##
       ##               ##
    3  #@===O   ~   O   X#
  """

pub const horseshoe_moves = """
    1. lift A3-B3, lay B2-B3
    2. lift B2-B3, lay B1-B2
    3. lift B1-D1, lay B2-D2
    4. lift B1-B2, lay D2-D3
    5. lift D2-D3, lay D3-E3
  """

// A single row of pontoons, with one plank at the start.
pub fn causeway(spans: u8) -> Puzzle {
  pontoons = List.filled_by(spans + 1, column => Point { row: 0, column: u8(column) })
  Puzzle {
    lake: Lake { width: spans + 1, height: 1 },
    start: pontoons[0],
    goal: pontoons[spans],
    pontoons,
    planks: [Span { from: pontoons[0], to: pontoons[1] }],
  }
}

pub fn brief_of(width: u8, height: u8, take stock: Stock) -> Brief {
  Brief { lake: Lake { width, height }, stock }
}

pub fn briefs() -> List<Brief> {
  [
    brief_of(7, 5, [1, 2, 3]),
    brief_of(3, 1, [1]),
    brief_of(3, 1, [2]),
    brief_of(8, 1, [1, 5]),
    brief_of(15, 1, [3, 5]),  // She can't keep both planks all the way.
    brief_of(8, 9, [3, 5]),   // Every route has to go west at some point.
    brief_of(4, 9, [1, 7]),   // The long plank only fits north to south.
    brief_of(5, 3, [1, 1, 1, 1, 1, 1, 2, 2]),
    brief_of(255, 255, [127, 254]),
  ]
}
