// A position in two words, and the moves that lead on from it.
import ./chart { Chart, Spans, each_span, first_of, only }

// The layout has the spans that planks lie on. Walking is free, so in place of the walker's pontoon
// there's her reach, which is all the spans that end at a pontoon that she can walk to.
pub data Position { layout: Spans, reach: Spans }

pub fn Position.first(chart: Chart) -> Position {
  Position { layout: chart.first_layout, reach: flood(chart, chart.first_layout, chart.at_start) }
}

// Her region is the planks that she can walk to.
pub fn Position.region(self) -> Spans { @layout & @reach }

pub fn Position.is_across(self, chart: Chart) -> Bool { @region() & chart.at_goal != 0 }

// Calls visit with the position after each legal move, except that the plank that was just laid
// isn't moved to where it could have gone from the position before. A breadth-first search has
// already found those positions. To skip nothing, pass this position as the one before.
pub inline fn Position.each_next(self, chart: Chart, before: Position, visit: fn(Position)) {
  // Lifting a plank may split her region, but she can lift it from either end. So whichever she
  // lifts, she can carry it to any pontoon of the region.
  each_span(@region(), lifted => {
    others = @layout & ~only(lifted)
    tried = if only(lifted) & before.layout == 0 { before.reach } else { 0 }
    each_span(@reach & ~(@layout | tried) & chart.same_length[lifted], laid => {
      if chart.crossing[laid] & others != 0 { return }
      visit(Position {
        layout: others | only(laid),
        reach: flood(chart, others, chart.touching[laid]),
      })
    })
  })
}

// Returns her reach once she has walked along all of those planks that she can.
inline fn flood(chart: Chart, planks: Spans, first_reach: Spans) -> Spans {
  var reach = first_reach, rest = planks
  while reach & rest != 0 { _ = absorb(chart, edit reach, edit rest) }
  reach
}

// Takes a plank that's in reach out of `rest`, adds what it touches, and returns its number. If
// none is in reach, this changes nothing.
pub inline fn absorb(chart: Chart, edit reach: Spans, edit rest: Spans) -> u8 {
  in_reach = reach & rest
  reach |= chart.touching[in_reach.trailing_zeros()]
  rest ^= first_of(in_reach)
  u8(in_reach.trailing_zeros())
}
