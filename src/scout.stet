// Gives the solver's verdict in less time, by a breadth-first search that takes a whole level at
// once, in no particular order, and doesn't record how it got anywhere.
//
// A wrong guess at a branch costs about as much as a position does. So a level is three loops
// (lay, join and lift) that hardly branch: each always stores its result, and then adds 1 or 0 to
// the size of its list.
//
// She has won as soon as she's on the east bank, so the search never goes on from there. That makes
// it the same search wherever the goal is, and one that can be resumed if the goal moves.
import ./carries { Carries }
import ./chart { Chart, SpanNumber, Spans, each_span, first_of, only, rest_of }
import ./position { Position, absorb }
import ./puzzle { Puzzle }
import ./solver { PositionLimit, Verdict }

// Every plank of a region costs a lookup here, even in the positions that the solver would list
// and never get to. With more planks than this, that makes the solver the faster of the two.
const max_planks = 7

// Joins and lifts go in batches, which stay in the cache however wide the level is.
const batch_size = 256

// An index into the carries, and spans that its plank can be taken to.
data Errand { carry: u32, spans: Spans }

// An index into the junctions, which are positions with several planks in their region, and a plank
// to lift there.
data Lift { junction: u8, plank: u8 }

// What the search knew when it had found the positions that take some number of moves.
data Level {
  found: Int,     // How many positions there are so far, leaving out lays on an exit.
  walked: Spans,  // The spans that have been in her region so far.
  exit_lays: Int,
  errands: Size,
}

const no_errand = Errand { carry: 0, spans: 0 }

// The lists of errands only grow, and the counts say how much of them is in use.
pub type Scout {
  limit: PositionLimit,
  chart: Chart = Chart.new(),
  is_charted: Bool = false,
  carries: Carries,
  levels: List<Level> = [],
  found: Int = 0,  // These three become the next Level's.
  walked: Spans = 0,
  exit_lays: Int = 0,
  errands: List<Errand> = [],  // The moves from this level.
  errand_count: Size = 0,
  joins: List<Errand> = [],  // The moves that lay a plank against another.
  join_count: Size = 0,
  junctions: [Position; batch_size] = [Position { layout: 0, reach: 0 }; batch_size],
  lifts: [Lift; batch_size * max_planks] =
    [Lift { junction: 0, plank: 0 }; batch_size * max_planks],
}

pub fn Scout.new(limit: PositionLimit) -> Scout {
  room = solver.room_for(limit)
  var scout = Scout { limit, carries: Carries.new(room) }
  scout.errands.reserve(room)
  scout.joins.reserve(room)
  scout
}

// Returns none if it takes the solver to decide. That's so if there are many planks, or if the
// limit falls in the level after the par's, since the solver's count then depends on its order.
pub fn Scout.rate(edit self, puzzle: Puzzle) -> Verdict? {
  @levels.clear()
  @is_charted = false
  if puzzle.planks.size > max_planks { return none }
  @chart.survey(puzzle, spare_exits: true)
  @is_charted = true
  @search(@chart.at_goal)
}

// Rates the latest puzzle again, with its goal moved to that row. No plank may rest on the old one.
pub fn Scout.rate_goal(edit self, row: u8) -> Verdict? {
  require @can_move_goal()

  @search(@chart.exit_in(row))
}

pub fn Scout.can_move_goal(self) -> Bool { @is_charted and @chart.has_every_exit }

simd fn Scout.search(edit self, at_goal: Spans) -> Verdict? {
  if at_goal == 0 and @most_positions() <= @limit { return :unsolvable }

  if @levels.is_empty() { @start() }
  var depth = 0
  loop {
    level = @level(depth)
    if level.found > @limit { return :too_big }
    if level.walked & at_goal != 0 {
      return if @is_within_limit(depth) { :par(depth) } else { none }
    }

    if level.errands == 0 { return :unsolvable }
    depth += 1
  }
}

// The solver counts all of the par's level, and some of the next. The first sum is a rough bound on
// that, which usually saves finding the next level.
inline fn Scout.is_within_limit(edit self, par: Size) -> Bool {
  last = copy @levels[par]
  if last.found + last.exit_lays + last.errands * @chart.size <= @limit { return true }
  next = @level(par + 1)
  next.found + last.exit_lays + next.exit_lays <= @limit
}

inline fn Scout.level(edit self, depth: Size) -> Level {
  if depth == @levels.size { @advance() }
  @levels[depth]
}

// She's on one of the planks, and those of each length are on some of the spans of that length.
inline fn Scout.most_positions(self) -> Int {
  layout = @chart.first_layout
  var most = max(layout.count_ones(), 1)
  each_span(layout, plank => {
    places = @chart.same_length[plank]
    taken = (places & layout & (only(plank) - 1)).count_ones()
    most = most * (places.count_ones() - taken) / (taken + 1)
  })

  most
}

inline fn Scout.start(edit self) {
  @junctions[0] = Position.first(@chart)
  @carries.clear()
  @errand_count = 0
  @walked = @junctions[0].region()
  @found = Int(@walked == 0)  // Otherwise her first lift counts the first position.
  var lifts = 0
  each_span(@walked, plank => {
    @lifts[lifts] = Lift { junction: 0, plank: u8(plank) }
    lifts += 1
  })

  @errands.grow_to(lifts, no_errand)
  @carries.reserve(lifts)
  @lift(lifts)
  @levels.push(Level { found: @found, walked: @walked, exit_lays: 0, errands: @errand_count })
}

// Finds the next level, or as much of it as takes the count past the limit.
inline fn Scout.advance(edit self) {
  planks = @chart.first_layout.count_ones()
  @joins.grow_to(@errand_count, no_errand)
  joins = @lay()
  @joins.grow_to(joins + 1, no_errand)

  var from = 0
  while from < joins and @found <= @limit {
    size = min(batch_size, joins - from)
    @errands.grow_to(@errand_count + size * planks, no_errand)
    lifts = if planks <= 4 { @join<2>(from, size) } else { @join<4>(from, size) }
    @carries.reserve(lifts)
    @lift(lifts)
    from += size
  }

  @levels.push(Level {
    found: @found,
    walked: @walked,
    exit_lays: @exit_lays,
    errands: @errand_count,
  })
}

// Lays each errand's plank wherever that's new. Where it touches no other plank, it's all that she
// can lift, so those positions together make one errand for the next level. The others are left
// in `joins`, and this returns how many there are.
simd fn Scout.lay(edit self) -> Size {
  edit errands = @errands[..@errand_count]
  edit joins = @joins[..errands.size]
  edit entries = @carries.entries[..]
  var kept = 0, listed = 0, lays = 0, joined = 0, found = 0, walked = @walked
  for at in 0..errands.size {
    errand = copy errands[at]
    edit carry = entries[errand.carry]
    new = carry.open & errand.spans
    carry.open ^= new
    walked |= new
    lays += new.count_ones()
    laid = new & ~@chart.exits

    near = laid & carry.near
    joins[listed] = Errand { carry: errand.carry, spans: near }
    listed += Int(near != 0)
    joined += near.count_ones()

    alone = laid ^ near
    found += alone.count_ones()
    reach = reach_of(@chart, alone)
    errands[kept] = Errand { carry: errand.carry, spans: reach }
    kept += Int(reach & carry.open != 0)
  }

  @errand_count = kept
  @join_count = listed
  @found += found
  @walked = walked
  @exit_lays = lays - joined - found
  joined
}

// Works out the region for a batch of joins, one span at a time, with an errand for the plank that
// was laid and a lift for each of the others. It returns the number of lifts. Few regions have more
// than `usual` other planks, so that many steps are taken without looking.
//
// Any plank of a region could be the last one laid, so a level can come to a junction several
// times. It's counted for its lowest-numbered plank, either here or when that one is lifted.
simd fn Scout.join<usual>(edit self, from: Size, size: Size) -> Size {
  require size <= batch_size

  edit joins = @joins[from..]
  edit errands = @errands[@errand_count..@errand_count + size]
  entries = @carries.entries[..]
  var listed = @join_count - from, kept = 0, lifts = 0, found = 0, walked = @walked
  for at in 0..size {
    // Any further spans go to the back of the queue.
    join = copy joins[at]
    joins[listed] = Errand { carry: join.carry, spans: rest_of(join.spans) }
    listed += Int(rest_of(join.spans) != 0)

    carry = entries[join.carry]
    var reach = @chart.touching[join.spans.trailing_zeros()], rest = carry.others
    for step in 0..usual {
      @lifts[lifts + step] = Lift { junction: u8(at), plank: absorb(@chart, edit reach, edit rest) }
    }

    while reach & rest != 0 {
      step = (carry.others ^ rest).count_ones()
      @lifts[lifts + step] = Lift { junction: u8(at), plank: absorb(@chart, edit reach, edit rest) }
    }

    (laid, joined) = (first_of(join.spans), carry.others ^ rest)
    lifts += joined.count_ones()
    walked |= joined
    found += Int(laid < first_of(joined))
    @junctions[at] = Position { layout: carry.others | laid, reach }
    errands[kept] = Errand { carry: join.carry, spans: reach }
    kept += Int(reach & carry.open != 0)
  }

  @errand_count += kept
  @join_count = from + listed
  @found += found
  @walked = walked
  lifts
}

// Makes an errand of each lift, and marks its position as found for that plank's carry. Lifting a
// plank may split her region, but she can lift it from either end, so it can go anywhere in reach.
simd fn Scout.lift(edit self, count: Size) {
  edit errands = @errands[@errand_count..@errand_count + count]
  var kept = 0, found = 0
  for lift in @lifts[..count] {
    (junction, plank) = (@junctions[lift.junction], SpanNumber(lift.plank))
    index = @carries.find_or_add(@chart, junction.layout ^ only(plank), plank)
    edit carry = @carries.entries[index]
    found += Int(carry.open & only(plank) & first_of(junction.region()) != 0)
    carry.open &= ~only(plank)
    errands[kept] = Errand { carry: index, spans: junction.reach }
    kept += Int(carry.open & junction.reach != 0)
  }

  @errand_count += kept
  @found += found
}

// Returns all that the spans touch. There are seldom more than two.
inline fn reach_of(chart: Chart, spans: Spans) -> Spans {
  var reach: Spans = 0, left = spans
  for _ in 0..2 {
    reach |= chart.touching[left.trailing_zeros()]
    left = rest_of(left)
  }

  while left != 0 {
    reach |= chart.touching[left.trailing_zeros()]
    left = rest_of(left)
  }

  reach
}
