// Says which windows only pad a smaller one with empty cells. Such a window can't score more than
// the smaller one, so the search passes it over. On a nearly empty map that's almost all of them,
// and too many tie for a sieve to help.
//
// A cell *contributes* to a map if a window could score more with it than without it, and several
// cells do if any of them does. A window is padded if it has an edge that doesn't contribute, and
// that it could lose and still be allowed.

import ../tally { Total }
import ../windows { Spans }
import ./batch { LaneSet, Lanes, every_lane, lane_count }

// Padding a window with some fraction of the map's weight lowers its score by about that fraction,
// or more. A score's rounding is under 2^-44 of it, so it can't make up for 2^-40.
const faint_bits = 40

// A cell contributes to the maps in which it has events. It contributes to all of them if its
// weight is so faint that rounding could make a window score more with it.
pub fn contribution(events: Lanes, weight: i128, total: Total) -> LaneSet {
  is_faint = 0 < weight <= total.weight >> faint_bits
  var maps: LaneSet = if is_faint { every_lane } else { 0 }
  for lane in 0..lane_count {
    maps |= if events[lane] > 0.0 { u32(1) << lane } else { 0 }
  }

  maps
}

// The maps to which each edge of a window contributes.
pub data Edges {
  // The places that its neighborhood adds to the one before, over all of the periods.
  outer_places: LaneSet,
  first_period: LaneSet,
  last_period: LaneSet,
}

// The maps in which a window of this many periods isn't padded.
pub inline fn Edges.unpadded(self, period_count: Int, spans: Spans) -> LaneSet {
  if period_count == spans.limits.min_periods {
    @outer_places
  } else if spans.limits.ongoing_only {
    @outer_places & @first_period
  } else {
    @outer_places & @first_period & @last_period
  }
}
