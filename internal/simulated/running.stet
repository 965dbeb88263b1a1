// Keeps running totals for a neighborhood as it grows, in all of a batch's maps at once. What it
// holds over any span is then the difference of two of them.

import ../sieve { rough }
import ./batch { Batch, LaneSet, Lanes, lane_count }
import ./padding { Edges, contribution }

// What a search needs of a cell besides its events. The two are kept together, since another list
// would slow the search of a map with few periods.
data Outline { rough_weight: Int, contribution: LaneSet }

// What the neighborhood holds before some period, and the contribution of the period just ended.
data Boundary {
  events: Lanes = [0.0; lane_count],
  rough_weight: Int = 0,
  contribution: LaneSet = 0,
}

pub type RunningTotals {
  batch: read Batch,
  outlines: List<Outline>,
  // The neighborhood is the first `size` of these places.
  nearest: [Int] = [],
  size: Size = 0,
  // The contribution of the places that it gained when it last grew.
  pub readonly outer_places: LaneSet = 0,
  // There's one before each period, and one after the last.
  boundaries: List<Boundary>,
  // Few windows need an exact weight. So these are only for the first `weighed` places, and catch
  // up when one does.
  exact_weights: List<i128>,
  weighed: Size = 0,
} where boundaries.size == batch.period_count + 1 and exact_weights.size == boundaries.size

pub fn RunningTotals.new(batch: Batch) -> RunningTotals {
  total = batch.grid.total
  var outlines = List<Outline>()
  outlines.reserve(batch.grid.place_count * batch.period_count)
  for place in 0..batch.grid.place_count {
    weights = batch.weights_at(place)
    for period, events in batch.events_at(place) {
      outlines.push(Outline {
        rough_weight: rough(weights[period], total),
        contribution: contribution(events, weights[period], total),
      })
    }
  }

  RunningTotals {
    batch,
    outlines,
    boundaries: List.filled(batch.period_count + 1, Boundary {}),
    exact_weights: List.filled(batch.period_count + 1, 0),
  }
}

// Empties the neighborhood, so that it can grow through these places.
pub inline fn RunningTotals.restart(edit self, nearest: [Int]) {
  from nearest

  (@nearest, @size, @weighed) = (nearest, 0, 0)
  @boundaries.fill(Boundary {})
  @exact_weights.fill(0)
}

pub inline fn RunningTotals.grow_to(edit self, size: Size) {
  var outer_places: LaneSet = 0
  for place in @nearest[@size..size] {
    outlines = @outlines.chunk(place, @batch.period_count)
    outer_places |= add_place(edit @boundaries[1..], @batch.events_at(place), outlines)
  }

  (@size, @outer_places) = (size, outer_places)
}

// Adds a place to the boundary after each period, and returns its contribution.
inline fn add_place(edit boundaries: [Boundary], events: [Lanes], outlines: [Outline]) -> LaneSet {
  require boundaries.size == events.size, outlines.size == events.size

  var events_so_far = [0.0; lane_count], weight_so_far = 0, maps: LaneSet = 0
  for period in 0..events.size {
    for lane in 0..lane_count { events_so_far[lane] += events[period][lane] }
    for lane in 0..lane_count { boundaries[period].events[lane] += events_so_far[lane] }
    weight_so_far += outlines[period].rough_weight
    boundaries[period].rough_weight += weight_so_far
    boundaries[period].contribution |= outlines[period].contribution
    maps |= outlines[period].contribution
  }

  maps
}

pub inline fn RunningTotals.period_count(self) -> Int { @boundaries.size - 1 }

// These four describe the neighborhood over the periods `start..end`.
pub inline fn RunningTotals.events(self, start: Int, end: Int) -> Lanes {
  var events = [0.0; lane_count]
  for lane in 0..lane_count {
    events[lane] = @boundaries[end].events[lane] - @boundaries[start].events[lane]
  }

  events
}

pub inline fn RunningTotals.rough_weight(self, start: Int, end: Int) -> Int {
  @boundaries[end].rough_weight - @boundaries[start].rough_weight
}

pub inline fn RunningTotals.edges(self, start: Int, end: Int) -> Edges {
  Edges {
    outer_places: @outer_places,
    first_period: @boundaries[start + 1].contribution,
    last_period: @boundaries[end].contribution,
  }
}

pub fn RunningTotals.exact_weight(edit self, start: Int, end: Int) -> i128 {
  for place in @nearest[@weighed..@size] {
    var so_far: i128 = 0
    for period, weight in @batch.weights_at(place) {
      so_far += weight
      @exact_weights[period + 1] += so_far
    }
  }

  @weighed = @size
  @exact_weights[end] - @exact_weights[start]
}
