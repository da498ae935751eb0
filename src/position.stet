// A position in two words, and the moves that lead on from it.
import ./chart { Chart, SpanNumber, Spans, first_of, max_spans, only, rest_of, takes_first }
import ./visited { Visit, Visited }

// The layout has the spans that planks lie on. Walking is free, so in place of the walker's pontoon
// there's her reach, which is all the spans that end at a pontoon that she can walk to.
pub data Position { layout: Spans, reach: Spans }

pub fn Position.first(chart: Chart) -> Position {
  claim result.is_flooded(chart) and result.covers(chart.first_layout, chart.at_start)

  Position { layout: chart.first_layout, reach: flood(chart, chart.first_layout, chart.at_start) }
}

// Her region is the planks that she can walk to.
pub fn Position.region(self) -> Spans { @layout & @reach }

pub fn Position.is_across(self, chart: Chart) -> Bool { @region() & chart.at_goal != 0 }

// Adds the position after each legal move, except that the plank that was just laid isn't moved to
// where it could have gone from the position before. A breadth-first search has already found
// those positions. To skip nothing, pass this position as the one before.
pub inline fn Position.add_next(
  self,
  chart: Chart,
  before: Position,
  parent: u32,
  edit visited: Visited,
) {
  // No move is overlooked.
  claim every lifted in 0..max_spans { @has_lays(chart, before, lifted, 0, visited.visits) }
  claim @leads_to(chart, parent, old visited.visits, visited.visits)

  // Lifting a plank may split her region, but she can lift it from either end. So whichever she
  // lifts, she can carry it to any pontoon of the region.
  var planks = @region()
  while planks != 0 {
    invariant every done in 0..max_spans {
      has_bit(planks, done) or @has_lays(chart, before, done, 0, visited.visits)
    }

    proof takes_first(planks)
    @add_lays(chart, before, planks.trailing_zeros(), parent, edit visited)
    planks = rest_of(planks)
  }
}

inline fn Position.add_lays(
  self,
  chart: Chart,
  before: Position,
  lifted: SpanNumber,
  parent: u32,
  edit visited: Visited,
) {
  proved require has_bit(@region(), lifted)
  claim @has_lays(chart, before, lifted, 0, visited.visits)
  claim @leads_to(chart, parent, old visited.visits, visited.visits)

  others = @layout & ~only(lifted)
  tried = if only(lifted) & before.layout == 0 { before.reach } else { 0 }
  var places = @reach & ~(@layout | tried) & chart.same_length[lifted]
  spec all = places
  while places != 0 {
    invariant includes(all, places)
    invariant @has_lays(chart, before, lifted, places, visited.visits)

    proof takes_first(places)
    laid: SpanNumber = places.trailing_zeros()
    places = rest_of(places)
    if chart.crossing[laid] & others != 0 { continue }
    reach = flood(chart, others, chart.touching[laid])
    position = Position { layout: others | only(laid), reach }
    prove @allows(chart, lifted, laid) and position.layout == @moved(lifted, laid)
    visited.add(Visit { position, parent })
  }
}

// Returns her reach once she has walked along all of those planks that she can.
inline fn flood(chart: Chart, planks: Spans, first_reach: Spans) -> Spans {
  claim Position { layout: planks, reach: result }.is_flooded(chart)
  claim includes(result, first_reach)

  var reach = first_reach, rest = planks
  while reach & rest != 0 {
    invariant includes(reach, first_reach)
    invariant every n in 0..max_spans {
      if has_bit(planks, n) and not has_bit(rest, n) { includes(reach, chart.touching[n]) }
    }

    proof takes_first(reach & rest)
    _ = absorb(chart, edit reach, edit rest)
  }

  reach
}

// Takes a plank that's in reach out of `rest`, adds what it touches, and returns its number. If
// none is in reach, this changes nothing.
pub inline fn absorb(chart: Chart, edit reach: Spans, edit rest: Spans) -> u8 {
  in_reach = reach & rest
  reach |= chart.touching[in_reach.trailing_zeros()]
  rest ^= first_of(in_reach)
  u8(in_reach.trailing_zeros())
}

pub spec fn includes(set: Spans, part: Spans) -> Bool { part & ~set == 0 }

// Her reach has all that touches a plank in it.
pub spec fn Position.is_flooded(self, chart: Chart) -> Bool {
  every n in 0..max_spans {
    if has_bit(@layout, n) and has_bit(@reach, n) { includes(@reach, chart.touching[n]) }
  }
}

pub spec fn Position.covers(self, layout: Spans, reach: Spans) -> Bool {
  @layout == layout and includes(@reach, reach)
}

// The rules of a move, in masks.
pub spec fn Position.allows(self, chart: Chart, lifted: Int, laid: Int) -> Bool {
  has_bit(@layout, lifted)
    and has_bit(@reach, lifted)
    and has_bit(@reach, laid)
    and not has_bit(@layout, laid)
    and has_bit(chart.same_length[lifted], laid)
    and chart.crossing[laid] & @layout & ~only(lifted) == 0
}

pub spec fn Position.moved(self, lifted: SpanNumber, laid: SpanNumber) -> Spans {
  (@layout & ~only(lifted)) | only(laid)
}

pub spec fn Position.follows(self, chart: Chart, before: Position) -> Bool {
  any lifted in 0..max_spans {
    any laid in 0..max_spans {
      before.allows(chart, lifted, laid) and @layout == before.moved(lifted, laid)
    }
  }
}

pub spec fn has_visit(visits: [Visit], layout: Spans, reach: Spans) -> Bool {
  any visit in visits { visit.position.covers(layout, reach) }
}

// The visits have each move of that plank, apart from those that are skipped or still to do.
pub spec fn Position.has_lays(
  self,
  chart: Chart,
  before: Position,
  lifted: SpanNumber,
  to_do: Spans,
  visits: [Visit],
) -> Bool {
  every laid in 0..max_spans {
    is_skipped = not has_bit(before.layout, lifted) and has_bit(before.reach, laid)
    if @allows(chart, lifted, laid) and not is_skipped and not has_bit(to_do, laid) {
      has_visit(visits, @moved(lifted, laid), chart.touching[laid])
    }
  }
}

// The visits only grow, and each new one is a move on from here.
pub spec fn Position.leads_to(self, chart: Chart, parent: u32, was: [Visit], now: [Visit]) -> Bool {
  was.is_prefix_of(now) and every i in was.size..now.size {
    now[i].parent == parent
      and now[i].position.is_flooded(chart)
      and now[i].position.follows(chart, self)
  }
}
