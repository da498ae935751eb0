// What the author asks for, and the reasons why that may be hopeless.
import ./chart { max_spans }
import ./puzzle { Lake, Length }

pub type Stock = List<Length> where it.size > 0

pub data Brief { lake: Lake, stock: Stock }

// A reason why no number of tries would meet a brief.
pub type Obstacle = too_long(Length) | out_of_step(Int) | too_wide | too_many_planks

// Finds the plain obstacles. A brief that has none may still have no puzzle.
pub fn Brief.obstacle(self) -> Obstacle? {
  distance = @lake.bank_to_bank()

  // A plank that fits only from bank to bank would leave nothing to solve.
  if @stock.first_where(length => length >= distance and length >= @lake.height) is some(length) {
    return :too_long(length)
  }

  var step = 0
  for length in @stock { step = step.gcd(length) }
  if distance % step != 0 { return :out_of_step(step) }
  if @stock.all(length => length * max_spans < distance) { return :too_wide }
  if @stock.size > max_spans { return :too_many_planks }
  none
}

pub fn Obstacle.explain(self, lake: Lake) -> LogLine {
  match self {
    :too_long(length) => "a plank of length {length} is too long for this lake"
    :out_of_step(step) =>
      "the banks are {lake.bank_to_bank()} apart, but these planks go in steps of {step}"
    :too_wide => "these planks would need more than {max_spans} spans to cross this lake"
    :too_many_planks => "a puzzle has room for at most {max_spans} planks"
  }
}
