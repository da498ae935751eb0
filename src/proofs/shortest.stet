// Why no solution is shorter than the solver's. Every stage of a real game is mirrored by a visit,
// in a level that's no deeper than the number of moves so far.
part of solver

import /src/chart { SpanNumber, is_set_of, max_spans, only }
import /src/position { has_visit, includes }
import /src/puzzle { Point }
import /src/rules { can_reach, can_walk, is_legal, left_lying, planks_after, walker_after }
import /src/walks

// The visits before `next` aren't across, and every move from them leads to a visit.
spec fn is_searched(chart: Chart, visits: [Visit], next: Int) -> Bool {
  opaque
  0 <= next <= visits.size
    and visits.size > 0
    and visits[0].parent == 0
    and visits[0].position.covers(chart.first_layout, chart.at_start)
    and (every visit in visits { visit.position.is_flooded(chart) })
    and (every visit in visits { is_numbered(chart, visit.position.layout) })
    and (every i in 1..visits.size {
      visits[i].parent < next
        and visits[i].position.follows(chart, visits[visits[i].parent].position)
    })
    and every i in 0..next {
      is_expanded(chart, visits, visits[i].position) and not visits[i].position.is_across(chart)
    }
}

// The chart has leftovers from its size on, which no plank may lead to.
spec fn is_numbered(chart: Chart, layout: Spans) -> Bool {
  every n in 0..max_spans { n < chart.size or not has_bit(layout, n) }
}

spec fn is_expanded(chart: Chart, visits: [Visit], position: Position) -> Bool {
  every lifted in 0..max_spans {
    every laid in 0..max_spans {
      if position.allows(chart, lifted, laid) {
        has_visit(visits, position.moved(lifted, laid), chart.touching[laid])
      }
    }
  }
}

// The first `end` visits mirror the first `depth` moves of every solution.
spec fn has_games(chart: Chart, puzzle: Puzzle, visits: [Visit], end: Int, depth: Int) -> Bool {
  opaque
  every moves: List<Move> {
    if is_solution(puzzle, moves) and depth <= moves.size {
      has_stage(chart, puzzle, visits, end, moves, depth)
    }
  }
}

spec fn has_stage(
  chart: Chart,
  puzzle: Puzzle,
  visits: [Visit],
  end: Int,
  moves: [Move],
  count: Int,
) -> Bool {
  (planks, walker) = (planks_after(puzzle, moves, count), walker_after(puzzle, moves, count))
  0 <= end <= visits.size and any i in 0..end { mirrors(chart, visits[i].position, planks, walker) }
}

// The position has those planks, and a reach that's at least the walker's.
spec fn mirrors(chart: Chart, position: Position, planks: [Span], walker: Point) -> Bool {
  opaque
  is_set_of(position.layout, chart.spans(), span => planks.has(span))
    and (every plank in planks { chart.spans().has(plank) })
    and position.is_flooded(chart)
    and has_point(chart, position.reach, walker)
}

spec fn has_point(chart: Chart, reach: Spans, point: Point) -> Bool {
  every n in 0..chart.size {
    if chart.spans()[n].ends_at(point) { has_bit(reach, n) }
  }
}

// Wherever she can walk or carry a plank is in the position's reach.
proof fn mirrors_walk(
  chart: Chart,
  puzzle: Puzzle,
  position: Position,
  planks: [Span],
  from: Point,
  to: Point,
) {
  require chart.describes(puzzle), position.is_flooded(chart)
  require every plank in planks {
    any n in 0..chart.size { chart.spans()[n] == plank and has_bit(position.layout, n) }
  }

  require has_point(chart, position.reach, from), can_walk(planks, from, to)
  claim has_point(chart, position.reach, to)

  walks.stays_on_side(planks, from, to, point => has_point(chart, position.reach, point))
}

proof fn has_ends(chart: Chart, puzzle: Puzzle, reach: Spans, n: Int) {
  require chart.describes(puzzle), 0 <= n < chart.size, includes(reach, chart.touching[n])
  claim has_point(chart, reach, chart.spans()[n].from)
  claim has_point(chart, reach, chart.spans()[n].to)
}

// A real move either puts the plank back, or is one that the masks allow.
proof fn mirrors_move(
  chart: Chart,
  puzzle: Puzzle,
  position: Position,
  planks: [Span],
  walker: Point,
  move: Move,
  lifted: Int,
  laid: Int,
) {
  require chart.describes(puzzle), mirrors(chart, position, planks, walker)
  require is_legal(puzzle.pontoons, planks, walker, move)
  require 0 <= lifted < chart.size, chart.spans()[lifted] == move.lift
  require 0 <= laid < chart.size, chart.spans()[laid] == move.lay
  claim has_bit(position.layout, lifted) and has_bit(position.reach, lifted)
  claim lifted == laid or position.allows(chart, lifted, laid)

  unfold mirrors(chart, position, planks, walker)
  spec others = left_lying(planks, move.lift)
  spec end = if can_walk(planks, walker, move.lift.from) { move.lift.from } else { move.lift.to }
  mirrors_walk(chart, puzzle, position, planks, walker, end)
  has_ends(chart, puzzle, position.reach, lifted)

  spec from = if can_reach(others, move.lift.from, move.lay) {
    move.lift.from
  } else {
    move.lift.to
  }

  spec to = if can_walk(others, from, move.lay.from) { move.lay.from } else { move.lay.to }
  mirrors_walk(chart, puzzle, position, others, from, to)

  prove every n in 0..chart.size {
    if has_bit(position.layout, n) and n != lifted { others.has(chart.spans()[n]) }
  }

  spec in_the_way = chart.crossing[laid] & position.layout & ~only(lifted)
  prove every n in 0..max_spans { not has_bit(in_the_way, n) }
  prove in_the_way == 0 or has_bit(in_the_way, in_the_way.trailing_zeros())
}

proof fn mirrors_result(
  chart: Chart,
  puzzle: Puzzle,
  position: Position,
  planks: [Span],
  walker: Point,
  lifted: Int,
  laid: Int,
  after: Position,
) {
  require chart.describes(puzzle), mirrors(chart, position, planks, walker)
  require 0 <= lifted < chart.size, 0 <= laid < chart.size
  require after.covers(position.moved(lifted, laid), chart.touching[laid]), after.is_flooded(chart)

  spec (lift, lay) = (chart.spans()[lifted], chart.spans()[laid])
  claim mirrors(chart, after, left_lying(planks, lift) + [lay], lay.from)

  unfold mirrors(chart, position, planks, walker)
  unfold mirrors(chart, after, left_lying(planks, lift) + [lay], lay.from)
  has_ends(chart, puzzle, after.reach, laid)
  prove every n in 0..max_spans {
    has_bit(after.layout, n) == (n == laid or (n != lifted and has_bit(position.layout, n)))
  }
}

// If the first `next` visits mirror a solution so far, then it isn't over, and the visits as a
// whole mirror its next move.
proof fn mirrors_turn(
  chart: Chart,
  puzzle: Puzzle,
  visits: [Visit],
  next: Int,
  moves: [Move],
  turn: Int,
) {
  require chart.describes(puzzle), has_goal_ahead(puzzle), is_searched(chart, visits, next)
  require is_solution(puzzle, moves), 0 <= turn <= moves.size
  require has_stage(chart, puzzle, visits, next, moves, turn)
  claim turn < moves.size and has_stage(chart, puzzle, visits, visits.size, moves, turn + 1)

  spec (planks, walker) = (planks_after(puzzle, moves, turn), walker_after(puzzle, moves, turn))
  spec at =
    visits[..next].find_where(visit => mirrors(chart, visit.position, planks, walker)) else 0
  spec position = visits[at].position
  if turn == moves.size {
    // No span begins at the goal, so she has to walk there along a plank.
    prove walker != puzzle.goal
    mirrors_goal(chart, puzzle, position, planks, walker)
  } else {
    finds_move(chart, puzzle, visits, at, planks, walker, moves[turn])
  }
}

proof fn finds_move(
  chart: Chart,
  puzzle: Puzzle,
  visits: [Visit],
  at: Int,
  planks: [Span],
  walker: Point,
  move: Move,
) {
  require chart.describes(puzzle), is_legal(puzzle.pontoons, planks, walker, move)
  require 0 <= at < visits.size, mirrors(chart, visits[at].position, planks, walker)
  require is_expanded(chart, visits, visits[at].position)
  require every visit in visits { visit.position.is_flooded(chart) }
  claim any i in 0..visits.size {
    mirrors(chart, visits[i].position, left_lying(planks, move.lift) + [move.lay], move.lay.from)
  }

  spec position = visits[at].position
  prove chart.spans().has(move.lift)
  spec lifted = chart.spans().find(move.lift) else 0
  spec laid = chart.spans().find(move.lay) else 0
  mirrors_move(chart, puzzle, position, planks, walker, move, lifted, laid)
  spec layout = position.moved(lifted, laid)
  prove if lifted == laid { position.covers(layout, chart.touching[laid]) }
  spec found =
    visits.find_where(visit => visit.position.covers(layout, chart.touching[laid])) else 0
  mirrors_result(chart, puzzle, position, planks, walker, lifted, laid, visits[found].position)
}

proof fn mirrors_goal(
  chart: Chart,
  puzzle: Puzzle,
  position: Position,
  planks: [Span],
  walker: Point,
) {
  require chart.describes(puzzle), mirrors(chart, position, planks, walker)
  require walker != puzzle.goal, can_walk(planks, walker, puzzle.goal)
  claim position.is_across(chart)

  mirrors_walk(chart, puzzle, position, planks, walker, puzzle.goal)
}

proof fn goes_deeper(chart: Chart, puzzle: Puzzle, visits: [Visit], next: Int, depth: Int) {
  require chart.describes(puzzle),
    has_goal_ahead(puzzle),
    is_searched(chart, visits, next),
    depth >= 0
  require has_games(chart, puzzle, visits, next, depth), takes_at_least(puzzle, depth)
  claim has_games(chart, puzzle, visits, visits.size, depth + 1)
  claim takes_at_least(puzzle, depth + 1)

  prove every moves: List<Move> {
    if is_solution(puzzle, moves) {
      depth < moves.size and has_stage(chart, puzzle, visits, visits.size, moves, depth + 1)
    }
  } by {
    mirrors_turn(chart, puzzle, visits, next, moves, depth)
  }
}

proof fn runs_out(chart: Chart, puzzle: Puzzle, visits: [Visit]) {
  require chart.describes(puzzle), has_goal_ahead(puzzle), is_searched(chart, visits, visits.size)
  claim every moves: List<Move> { not is_solution(puzzle, moves) } by {
    mirrors_turns(chart, puzzle, visits, moves, moves.size)
    mirrors_turn(chart, puzzle, visits, visits.size, moves, moves.size)
  }
}

proof fn mirrors_turns(chart: Chart, puzzle: Puzzle, visits: [Visit], moves: [Move], count: Int) {
  require chart.describes(puzzle), has_goal_ahead(puzzle), is_searched(chart, visits, visits.size)
  require is_solution(puzzle, moves), 0 <= count <= moves.size
  decreases count
  claim has_stage(chart, puzzle, visits, visits.size, moves, count)

  if count > 0 {
    mirrors_turns(chart, puzzle, visits, moves, count - 1)
    mirrors_turn(chart, puzzle, visits, visits.size, moves, count - 1)
  }
}

proof fn searches_on(chart: Chart, puzzle: Puzzle, was: [Visit], now: [Visit], next: Int) {
  require chart.describes(puzzle), is_searched(chart, was, next)
  require 0 <= next < was.size, next <= u32.max_value(), was[next].parent < was.size

  spec (position, before) = (was[next].position, was[was[next].parent].position)

  require not position.is_across(chart), position.leads_to(chart, u32(next), was, now)
  require every lifted in 0..max_spans { position.has_lays(chart, before, lifted, 0, now) }

  claim is_searched(chart, now, next + 1)

  unfold is_searched(chart, was, next)
  unfold is_searched(chart, now, next + 1)
  prove every i in 0..next { is_expanded(chart, now, was[i].position) } by {
    stays_expanded(chart, was, now, was[i].position)
  }

  if next > 0 {
    skips_nothing_new(chart, puzzle, now, was[next].parent, position)
  }

  prove is_expanded(chart, now, position)
}

proof fn stays_expanded(chart: Chart, was: [Visit], now: [Visit], position: Position) {
  require was.is_prefix_of(now), is_expanded(chart, was, position)
  claim is_expanded(chart, now, position)
}

// Moving the same plank twice, to somewhere that she could reach at first, comes to one move from
// the position before, or to none.
proof fn skips_nothing_new(
  chart: Chart,
  puzzle: Puzzle,
  visits: [Visit],
  parent: Int,
  position: Position,
) {
  require chart.describes(puzzle), 0 <= parent < visits.size

  spec before = visits[parent].position

  require before.is_flooded(chart), is_expanded(chart, visits, before)
  require is_numbered(chart, before.layout), position.follows(chart, before)
  require every lifted in 0..max_spans { position.has_lays(chart, before, lifted, 0, visits) }

  claim is_expanded(chart, visits, position)

  prove every was in 0..max_spans {
    every now in 0..max_spans {
      if before.allows(chart, was, now) and position.layout == before.moved(was, now) {
        is_expanded(chart, visits, position)
      }
    }
  } by {
    moves_twice(chart, puzzle, visits, parent, position, was, now)
  }
}

// The plank went from `was` to `now`.
proof fn moves_twice(
  chart: Chart,
  puzzle: Puzzle,
  visits: [Visit],
  parent: Int,
  position: Position,
  was: SpanNumber,
  now: SpanNumber,
) {
  require chart.describes(puzzle), 0 <= parent < visits.size

  spec before = visits[parent].position

  require before.is_flooded(chart), is_expanded(chart, visits, before)
  require before.allows(chart, was, now), position.layout == before.moved(was, now)
  require is_numbered(chart, before.layout)
  require every lifted in 0..max_spans { position.has_lays(chart, before, lifted, 0, visits) }

  claim is_expanded(chart, visits, position)

  prove every lifted in 0..max_spans {
    if has_bit(position.layout, lifted) and not has_bit(before.layout, lifted) { lifted == now }
  }

  prove position.layout & ~only(now) == before.layout & ~only(was)
  prove every laid in 0..max_spans {
    if position.allows(chart, now, laid) and has_bit(before.reach, laid) {
      has_visit(visits, position.moved(now, laid), chart.touching[laid])
    }
  } by {
    prove position.moved(now, laid) == before.moved(was, laid)
    if laid == was {
      prove before.covers(before.moved(was, was), chart.touching[was])
    } else {
      prove now < chart.size and has_bit(chart.same_length[was], laid)
      prove before.allows(chart, was, laid)
    }
  }
}
