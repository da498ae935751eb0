import ./helpers/expectations
import ./helpers/generators
import ./helpers/geometry { with_sorted_planks }
import ./helpers/samples { crossroads, leapfrog }

fn read_text(drawing: Str) -> Puzzle {
  texts = drawing.lines()
  lines = List.filled_by(texts.size, at => Line { number: at + 1, text: texts[at].trim_end() })
  read(lines[0], lines[1..])
}

// A problem, and the lines that are named.
type Fault = (Problem, Int, Int?)

fn fault_in(drawing: Str) -> Fault {
  _ = read_text(drawing) catch e { return (e.problem, e.line, e.other_line) }
  panic("that picture was read")
}

test "a picture reads back as the puzzle that was drawn, with either kind of water" {
  drafts = samples.briefs().flat_map(brief => generators.drafts_for(brief).first_items(2))
  for drawn in drafts + List.filled_by(500, generators.scattered) {
    expect read_text(picture.draw(drawn)) == with_sorted_planks(drawn)
    expect read_text(picture.draw(drawn).replace("~", " ")) == with_sorted_planks(drawn)
  }
}

expect read_text(leapfrog.replace("O   ~   O", "O~~~~~~~O")) == read_text(leapfrog)
expect read_text("      A   B   C\n  1  #@   ~   X#").planks == []

test "each kind of slip is found, on its line" {
  (before, after, fault) = each<(Str, Str, Fault)>(
    ("D   E", "E   D", (:wrong_margin, 1, none)),
    ("      A", "     A", (:wrong_margin, 1, none)),
    ("  3  ##", "  4  ##", (:wrong_margin, 6, none)),
    ("D   E", "D", (:wrong_width, 2, 1)),
    ("~   X#", "~  X#", (:wrong_width, 4, 1)),
    ("O   ~   O   ##", "O   ~   O   ##\nThe end", (:unknown_line, 11, none)),
    ("\n  5  ##   O   ~   O   ##", "", (:missing_row, 9, none)),
    ("O   ~   O", "O  O    O", (:stray_mark, 10, none)),
    ("O   ~   O", "O   @   O", (:stray_mark, 10, none)),
    ("O   ~   O", "O   o   O", (:stray_mark, 10, none)),
    ("  4  ##", "  4  #O", (:wrong_bank, 8, none)),
    ("  4  ##", "  4  #X", (:wrong_bank, 8, none)),
    ("  4  ##", "  4  #@", (:wrong_bank, 8, 4)),
    ("~   O   ##", "~   O   X#", (:wrong_bank, 10, 4)),
    ("#@===O", "##   O", (:no_walker, 1, none)),
    ("X#", "##", (:no_goal, 1, none)),
    ("O   |   ~   X", "O===========X", (:crossed_planks, 4, 3)),
    ("O   |   ~   X", "O===|=======X", (:crossed_planks, 4, none)),
    ("#@===O", "#@= =O", (:loose_plank, 4, none)),
    ("#@===O", "##===O", (:loose_plank, 4, none)),
    ("O===O   ~", "~===O   ~", (:loose_plank, 2, none)),
    ("  4  ##   |", "  4  ##   ~", (:loose_plank, 8, 7)),
    ("O   ~   O", "|   ~   O", (:loose_plank, 10, none)),
  )
  expect fault_in(crossroads.replace(before, after)) == fault
}

test "a lake has to be one of the sizes that can be made" {
  expect fault_in("      A   B\n  1  #@===X#") == (:wrong_size, 1, none)
  expect fault_in("      A   B   C") == (:wrong_size, 1, none)
  expect fault_in("{picture.top_margin(256)}\n  1  #@{"   O".repeat(254)}   X#")
    == (:wrong_size, 1, none)

  var tall = "      A   B   C\n  1  #@===O   X#\n"
  for y in 1..509 { tall.add("{picture.side_margin(y)}##       ##\n") }
  expect read_text(tall).lake == Lake { width: 3, height: 255 }
  expect fault_in("{tall}     ##       ##\n256  ##       ##") == (:wrong_size, 512, 1)
}

test "whatever one mark is changed to, a picture is refused or else read as what it shows" {
  var read_count = 0
  for sample in [leapfrog, crossroads]
      + List.filled_by(10, n => picture.draw(generators.scattered(n))) {
    for at in 0..sample.size {
      for mark in "#@XO=|~ A1".chars {
        edited = "{sample[..at]}{mark}{sample[at + 1..]}"
        found = read_text(edited) catch _ { continue }
        expectations.expect_well_made(found, found.lake, found.planks.map(plank => plank.length()))
        expect picture.draw(found).replace("~", " ").trim_end()
          == edited.replace("~", " ").trim_end()
        read_count += 1
      }
    }
  }

  expect read_count > 1000
}
