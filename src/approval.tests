import ./brief { Stock }
import ./helpers/geometry { with_pontoons }
import ./helpers/reading { move, point, read_picture }
import ./helpers/samples { brief_of, leapfrog }

fn asked() -> Brief { brief_of(5, 3, [2, 1, 1]) }
fn shortest() -> List<Move> { [move("B1-B3", "B3-D3"), move("A3-B3", "D3-E3")] }

fn submit(brief: Brief, made: Puzzle, moves: [Move], limit: solver.PositionLimit = 1000) {
  var exact = Solver.new(limit)
  _ = approve(brief, made, moves, edit exact)
}

expect submit(asked(), read_picture(leapfrog), shortest()) succeeds

test "a puzzle for another lake or stock is refused" {
  made = read_picture(leapfrog)
  lake = each(brief_of(6, 3, [1, 1, 2]), brief_of(5, 4, [1, 1, 2]))
  expect submit(lake, made, shortest()) fails :wrong_lake
  stocks: List<Stock> = [[1, 2], [1, 2, 2], [1, 1, 1, 2], [1, 1, 3]]
  expect submit(brief_of(5, 3, each(stocks)), made, shortest()) fails :wrong_stock
}

test "a pontoon that's on a bank, outside the lake or there twice is refused" {
  (made, stray) = (read_picture(leapfrog), point(each("A1", "E1", "F2", "C4")))
  expect submit(asked(), with_pontoons(made, [stray]), shortest()) fails :stray_pontoon
  expect submit(asked(), with_pontoons(made, [point("B1")]), shortest()) fails :out_of_order
}

test "a solution that's legal but too long is refused, and so is one that stops short" {
  made = read_picture(leapfrog)
  detour = [move("A3-B3", "C1-D1"), move("C1-D1", "A3-B3")] + shortest()
  referee.check_solution(made, detour)
  expect submit(asked(), made, detour) fails :wrong_par
  expect submit(asked(), made, shortest()[..1]) fails :not_across
}

// A par that the solver can't confirm isn't approved.
expect submit(asked(), read_picture(leapfrog), shortest(), limit: 2) fails :wrong_par
