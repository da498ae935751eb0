// A plain solver, written from the words of SPEC.md. It has no masks and no regions: the walker
// stands on one pontoon, and walks, lifts and lays a step at a time. It calls none of the program.
import ./puzzle { Move, Point, Puzzle, Span }

type Spot = (Int, Int)

// A plank is all the spots under it, in order.
type Plank = List<Spot>

data State { walker: Spot, planks: List<Plank>, carried_length: Int? }

pub type Outcome = across | not_across | foul

pub fn fewest_moves(given: Puzzle) -> Int? {
  pontoons = Set.of(given.pontoons.map(spot))
  var seen = Set<State>(), queue = Deque<(State, Int)>()
  queue.push_back((first_state(given), 0))
  while queue.pop_front() is some((state, moves)) {
    if state.walker == spot(given.goal) { return moves }
    if seen.has(state) { continue }
    seen.add(state)

    // Only laying a plank counts, so the other steps go to the front of the queue.
    for next in walks_and_lifts(state) { queue.push_front((next, moves)) }
    for next in lays(state, pontoons) { queue.push_back((next, moves + 1)) }
  }

  none
}

// Returns all of them, or none if she can't get across. There can be very many on a large lake.
pub fn shortest_solutions(given: Puzzle) -> Set<List<Move>> {
  pontoons = Set.of(given.pontoons.map(spot))
  var solutions = Set<List<Move>>(), seen = Set<State>()
  var ways_to = Map<State, Set<List<Move>>>()  // For the states that take the same number of moves.
  ways_to.get_or_insert(first_state(given), Set()).add([])
  while solutions.is_empty() and not ways_to.is_empty() {
    seen.extend(ways_to.keys())
    for state, ways in replace(edit ways_to, Map()) {
      for step in before_next_lay([state]) {
        if step.walker == spot(given.goal) { solutions.add_all(ways) }
        for next in lays(step, pontoons).filter(laid => not seen.has(laid)) {
          move = Move { lift: extra_plank(state, step), lay: extra_plank(next, step) }
          for way in ways { ways_to.get_or_insert(next, Set()).add(way + [move]) }
        }
      }
    }
  }

  solutions
}

fn extra_plank(state: State, carrying: State) -> Span {
  [plank] = state.planks.filter(other => not carrying.planks.has(other)) else {
    panic("she carries one plank")
  }

  Span { from: point_at(plank[0]), to: point_at(plank[plank.size - 1]) }
}

// Follows every way in which she could make those moves.
pub fn outcome(given: Puzzle, moves: [Move]) -> Outcome {
  pontoons = Set.of(given.pontoons.map(spot))
  var states = before_next_lay([first_state(given)])
  for move in moves {
    (lifted, laid) = (plank_on(move.lift), plank_on(move.lay))
    if not states[0].planks.has(lifted) { return :foul }
    carrying = states.filter(state => not state.planks.has(lifted))
    ends = carrying.flat_map(state => lays(state, pontoons))
    wanted = (states[0].planks.filter(plank => plank != lifted) + [laid]).sorted()
    states = before_next_lay(ends.filter(state => state.planks == wanted))
    if states.is_empty() { return :foul }
  }

  if states.any(state => state.walker == spot(given.goal)) { :across } else { :not_across }
}

// The pontoons that a plank rests on at the start, or after any of those moves.
pub fn used_pontoons(given: Puzzle, moves: [Move]) -> Set<Point> {
  var planks = copy given.planks, used = Set<Point>()
  for done in 0..=moves.size {
    for plank in planks { used.extend([plank.from, plank.to]) }
    move = moves.get(done) else break
    planks = planks.filter(plank => plank != move.lift) + [move.lay]
  }

  used
}

// Says what's wrong with an opening move, in the words and the order that `check` has to use.
pub fn objection(given: Puzzle, move: Move) -> Text? {
  pontoons = Set.of(given.pontoons.map(spot))
  (first, lifted, laid) = (first_state(given), plank_on(move.lift), plank_on(move.lay))
  if not first.planks.has(lifted) { return "no plank there" }
  carrying = before_next_lay([first]).filter(state => not state.planks.has(lifted))
  if carrying.is_empty() { return "out of reach" }
  if laid.size != lifted.size { return "wrong length" }
  (ends, middle) = ([laid[0], laid[laid.size - 1]], laid[1..laid.size - 1])
  if not ends.all(end => pontoons.has(end)) { return "no pontoon at an end" }
  if middle.any(under => pontoons.has(under)) { return "passes over a pontoon" }
  if carrying[0].planks.any(other => other == laid or middle.any(under => other.has(under))) {
    return "another plank is in the way"
  }

  if carrying.any(state => ends.has(state.walker)) { none } else { "can't be carried there" }
}

// Returns those states, and then all that she can get to without laying a plank.
fn before_next_lay(first: [State]) -> List<State> {
  var states = copy first, next = 0
  while next < states.size {
    for found in walks_and_lifts(states[next]) { states.push_unique(found) }
    next += 1
  }

  states
}

fn first_state(given: Puzzle) -> State {
  planks = given.planks.map(plank_on).sorted()
  State { walker: spot(given.start), planks, carried_length: none }
}

fn walks_and_lifts(state: State) -> List<State> {
  var found = List<State>()
  for plank in state.planks {
    ends = [plank[0], plank[plank.size - 1]]
    if not ends.has(state.walker) { continue }
    found.push(State { ..state, walker: if ends[0] == state.walker { ends[1] } else { ends[0] } })
    if state.carried_length is none {
      planks = state.planks.filter(other => other != plank)
      found.push(State { ..state, planks, carried_length: plank.size - 1 })
    }
  }

  found
}

fn lays(state: State, pontoons: Set<Spot>) -> List<State> {
  length = state.carried_length else return []
  var found = List<State>()
  for (down, across) in [(length, 0), (-length, 0), (0, length), (0, -length)] {
    far = (state.walker.0 + down, state.walker.1 + across)
    if not pontoons.has(far) { continue }
    plank = spots_under(state.walker, far)
    is_blocked = plank[1..length].any(
      under => pontoons.has(under) or state.planks.any(other => other.has(under))
    )
    if is_blocked or state.planks.has(plank) { continue }
    found.push(State { ..state, planks: (state.planks + [plank]).sorted(), carried_length: none })
  }

  found
}

fn plank_on(span: Span) -> Plank { spots_under(spot(span.from), spot(span.to)) }

fn spots_under(a: Spot, b: Spot) -> Plank {
  var spots = List<Spot>()
  for row in min(a.0, b.0)..=max(a.0, b.0) {
    for column in min(a.1, b.1)..=max(a.1, b.1) { spots.push((row, column)) }
  }

  spots
}

fn spot(point: Point) -> Spot { (Int(point.row), Int(point.column)) }
fn point_at(place: Spot) -> Point { Point { row: u8(place.0), column: u8(place.1) } }
