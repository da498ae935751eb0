// Runs the real main with `--bare`.
import server/scenarios { CommandResult, run_command }
import ./helpers/expectations
import ./helpers/reading
import ./main { pictures_in, with_tool }
import ./model
import ./puzzle { Point }
import ./wording

test "--bare shows water in place of the pontoons that a solution doesn't use" with scenarios {
  stdout = """
    Puzzle 1: par 4

          A   B   C   D   E   F
      1  ##   O   ~   ~   O   ##
         ##   |           |   ##
      2  ##   O   ~   ~   |   ##
         ##   |           |   ##
      3  ##   |   ~   ~   |   ##
         ##   |           |   ##
      4  #@===O   O   O   O   X#

      1. lift B1-B2, lay B4-C4
      2. lift A4-B4, lay C4-D4
      3. lift B4-C4, lay D4-E4
      4. lift C4-D4, lay E4-F4

    Puzzle 2: par 2

          A   B   C   D   E   F
      1  ##   O===========O   ##
         ##   |               ##
      2  ##   |   ~   ~   ~   ##
         ##   |               ##
      3  #@===O===O   ~   O   X#
         ##                   ##
      4  ##   ~   ~   ~   ~   ##

      1. lift B1-B3, lay C3-E3
      2. lift A3-B3, lay E3-F3

    @ walker   X goal   O pontoon   === and | planks   ~ water   # bank
    Seed: 5. Arrangements tested: 26.

    """
  with_tool(() => {
    expect run_command("6x4 1 1 2 3 -n 2 -t 100 --seed 5 --bare -s") == CommandResult { stdout }
  })
}

// Expects --bare only to turn pontoons into water, and lists those that each puzzle loses.
fn lost_to_bare(arguments: Str) -> List<List<Point>> {
  (full, plainer) = (run_command(arguments), run_command("--bare {arguments}"))
  expect full.exit_code == 0 and plainer == CommandResult { stdout: plainer.stdout }
  expect plainer.stdout.size == full.stdout.size
  for at, byte in full.stdout.bytes {
    expect plainer.stdout[at] == byte or (byte == 'O' and plainer.stdout[at] == '~')
  }

  expect plainer.stdout.contains(wording.legend)
  kept = pictures_in(plainer.stdout)
  List.filled_by(kept.size, at => {
    pictures_in(full.stdout)[at].pontoons.filter(pontoon => not kept[at].pontoons.has(pontoon))
  })
}

fn expect_lost(arguments: Str, names: [Str]) {
  expect lost_to_bare(arguments) == names.map(line => line.words().map(reading.point))
}

test "--bare changes only the pictures, and in the same way with or without -s" with scenarios {
  solutions = each("", "-s")
  with_tool(() => {
    expect_lost("7x5 1 2 3 --count 1 --seed 1 {solutions}", ["B2"])
    expect_lost("7x5 1 2 3 --seed 2 {solutions}", ["", "F5", ""])
    expect_lost("9x7 4 --seed 1 {solutions}", ["", ""])
  })
}

test "--bare works on an author's lake" with scenarios {
  set_time_limit(120s)
  with_tool(() => expect_lost("14x10 1 2 3 4 -n 1 --seed 4", ["B1 J6 J8"]))
}

test "--bare keeps a pontoon that the par depends on" with scenarios {
  with_tool(() => {
    third = pictures_in(run_command("7x5 1 2 3 --seed 6 --bare").stdout)[2]
    expect third.pontoons.has(reading.point("C3")) and model.fewest_moves(third) == 18
  })
}

test "--bare keeps a pontoon that holds the search within --max-positions" with scenarios {
  with_tool(() => {
    lost = lost_to_bare("8x6 1 2 3 -t 5000 -n 2 --seed 5 --max-positions 60")
    expect lost[1] == ["C1", "C2"].map(reading.point)
  })
}

test "--bare keeps a pontoon that's all that tells two puzzles apart" with scenarios {
  with_tool(() => expect_lost("5x3 1 2 --seed 1", ["", "", ""]))
}

// Without their spare pontoons, some of each run's puzzles would be the same.
test "--bare prints no two puzzles with the same solutions, in any rows or either way up"
    with scenarios {
  set_time_limit(120s)
  arguments = each(
    "5x3 1 1 2 -t 500 -n 100 --seed 1",
    "5x3 1 1 2 -t 500 -n 300 --seed 30",
    "5x4 1 2 -t 2000 -n 100 --seed 2",
  )
  with_tool(() => {
    printed = pictures_in(run_command("{arguments} --bare").stdout)
    _ = expectations.expect_no_repeats(printed)
    expect printed.size >= 30
  })
}

test "finding nothing is the same failure with --bare" with scenarios {
  stderr = "planks: found no puzzle of par 99 or more. Seed: 1. Arrangements tested: 703.\n"
  with_tool(() => {
    expect run_command("7x5 1 2 3 --min-par 99 --seed 1 -n 40 -t 1000 --bare")
      == CommandResult { exit_code: 1, stderr }
  })
}
