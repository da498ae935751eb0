// maker.tests and bare.tests try each comparison in its place. This shows where the two differ.
import ./helpers/geometry { upside_down }
import ./helpers/reading { read_picture }
import ./helpers/samples { horseshoe }
import ./model

// Says whether the later puzzle is a repeat by `Solutions`, and whether it is by `Signatures`.
fn judgments(earlier: Puzzle, later: Puzzle) -> (Bool, Bool) {
  var solutions = Solutions.new(), signatures = Signatures.new(), exact = unlimited_solver()
  expect solutions.add_if_new(earlier, raised_solution(earlier, edit exact))
  signatures.add(earlier)
  (not solutions.add_if_new(later, raised_solution(later, edit exact)), signatures.is_repeat(later))
}

test "a puzzle with just the same shortest solutions is a repeat by both comparisons" {
  earlier = read_picture(horseshoe)
  expect judgments(earlier, each(earlier, upside_down(earlier))) == (true, true)
}

// The earlier has two shortest solutions, one over the top row and one by way of C2. The later has
// only the second, which is the one that the solver gives when the earlier is upside down.
test "sharing one solution can make a repeat for choosing, but not for --bare" {
  drawn = horseshoe.replace("~   O   ##", "O   O   ##")
  (earlier, later) = (read_picture(drawn), read_picture(drawn.replace("O=======O", "~   ~   ~")))
  expect [earlier, later].map(given => model.shortest_solutions(given).size) == [2, 1]
  expect judgments(earlier, upside_down(later)) == (true, false)
  expect judgments(earlier, later) == (false, false)
}
