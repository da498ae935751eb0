// A position in two words, and the moves that lead on from it.
import ./chart { Chart, Spans, each_span, only }

// The layout has the spans that planks lie on. Walking is free, so in place of the walker's pontoon
// there's her region, which is the planks that she can walk to.
pub data Position { layout: Spans, region: Spans }

// How the search came to a position: the plank that it had just laid, and the spans that were in
// reach when it chose where. Both are empty for the first position.
pub data Arrival { laid: Spans = 0, was_in_reach: Spans = 0 }

pub fn Position.first(chart: Chart) -> Position {
  layout = chart.first_layout
  Position { layout, region: flood(chart, layout, layout & chart.at_start) }
}

pub fn Position.is_across(self, chart: Chart) -> Bool { @region & chart.at_goal != 0 }

// Calls visit with the position after each legal move, except that the plank that was just laid
// isn't moved to where it could have gone in the first place. A breadth-first search has already
// found those positions.
pub inline fn Position.each_next(
  self,
  chart: Chart,
  arrival: Arrival,
  visit: fn(Position, Arrival),
) {
  // Lifting a plank may split her region, but she can lift it from either end. So whichever she
  // lifts, she can carry it to any pontoon of the region.
  var in_reach: Spans = 0
  each_span(@region, plank => { in_reach |= chart.touching[plank] })

  each_span(@region, lifted => {
    others = @layout & ~only(lifted)
    tried = if only(lifted) == arrival.laid { arrival.was_in_reach } else { 0 }
    each_span(in_reach & ~(@layout | tried) & chart.same_length[lifted], laid => {
      if chart.crossing[laid] & others != 0 { return }
      layout = others | only(laid)
      region = flood(chart, layout, only(laid))
      visit(Position { layout, region }, Arrival { laid: only(laid), was_in_reach: in_reach })
    })
  })
}

// Returns the planks of the layout that are connected to the seeds.
inline fn flood(chart: Chart, layout: Spans, seeds: Spans) -> Spans {
  var region = seeds, pending = seeds
  while pending != 0 {
    found = chart.touching[pending.trailing_zeros()] & layout & ~region
    region |= found
    pending = (pending & (pending - 1)) | found
  }

  region
}
