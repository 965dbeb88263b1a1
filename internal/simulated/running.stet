// Keeps running totals for a neighborhood as it grows, in all of a batch's maps at once. What it
// holds over any span is then the difference of two of them.

import ../sieve { rough }
import ./batch { Batch, LaneSet, Lanes, lane_count }
import ./padding { Edges, contribution }

// What a search needs of a cell besides its events. The two are kept together, since another list
// would slow the search of a map with few periods.
data Outline { rough_weight: Int, contribution: LaneSet }

// The neighborhood's rough weight before some period, and the contribution of the one just ended.
data Boundary { rough_weight: Int = 0, contribution: LaneSet = 0 }

pub type RunningTotals {
  batch: read Batch,
  outlines: List<Outline>,
  // The neighborhood is the first `size` of these places.
  nearest: [Int] = [],
  size: Size = 0,
  // The contribution of the places that it gained when it last grew.
  pub readonly outer_places: LaneSet = 0,
  // Each of the three lists below has an item before each period, and one after the last. Only this
  // type's methods reach them. With the events in a `Boundary`, some searches took 5 to 10% longer.
  events_before: List<Lanes>,
  boundaries: List<Boundary>,
  // Few windows need an exact weight. So these are only for the first `weighed` places, and catch
  // up when one does.
  exact_weights: List<i128>,
  weighed: Size = 0,
} where events_before.size == boundaries.size == exact_weights.size == batch.period_count + 1

pub fn RunningTotals.new(batch: Batch) -> RunningTotals {
  total = batch.grid.total
  var outlines = List<Outline>()
  outlines.reserve(batch.grid.place_count * batch.period_count)
  for place in 0..batch.grid.place_count {
    weights = batch.weights_at(place)
    for period, events in batch.events_at(place) {
      outlines.push(Outline {
        rough_weight: rough(weights[period], total),
        contribution: contribution(events, weights[period], total),
      })
    }
  }

  RunningTotals {
    batch,
    outlines,
    events_before: List.filled(batch.period_count + 1, [0.0; lane_count]),
    boundaries: List.filled(batch.period_count + 1, Boundary {}),
    exact_weights: List.filled(batch.period_count + 1, 0),
  }
}

// Empties the neighborhood, so that it can grow through these places.
pub inline fn RunningTotals.restart(edit self, nearest: [Int]) {
  from nearest

  (@nearest, @size, @weighed) = (nearest, 0, 0)
  @events_before.fill([0.0; lane_count])
  @boundaries.fill(Boundary {})
  @exact_weights.fill(0)
}

pub inline fn RunningTotals.grow_to(edit self, size: Size) {
  var outer_places: LaneSet = 0
  for place in @nearest[@size..size] { outer_places |= @add_place(place) }
  (@size, @outer_places) = (size, outer_places)
}

// Adds a place to the boundary after each period, and returns its contribution.
inline fn RunningTotals.add_place(edit self, place: Size) -> LaneSet {
  (events, outlines) = (@batch.events_at(place), @outlines.chunk(place, @batch.period_count))
  edit events_through = @events_before[1..]
  edit boundaries = @boundaries[1..]
  var events_so_far = [0.0; lane_count], weight_so_far = 0, maps: LaneSet = 0
  for period in 0..events.size {
    for lane in 0..lane_count { events_so_far[lane] += events[period][lane] }
    for lane in 0..lane_count { events_through[period][lane] += events_so_far[lane] }
    weight_so_far += outlines[period].rough_weight
    boundaries[period].rough_weight += weight_so_far
    boundaries[period].contribution |= outlines[period].contribution
    maps |= outlines[period].contribution
  }

  maps
}

pub inline fn RunningTotals.period_count(self) -> Int { @boundaries.size - 1 }

// These four describe the neighborhood over the periods `start..end`.
pub inline fn RunningTotals.events(self, start: Int, end: Int) -> Lanes {
  var events = [0.0; lane_count]
  for lane in 0..lane_count {
    events[lane] = @events_before[end][lane] - @events_before[start][lane]
  }

  events
}

pub inline fn RunningTotals.rough_weight(self, start: Int, end: Int) -> Int {
  @boundaries[end].rough_weight - @boundaries[start].rough_weight
}

pub inline fn RunningTotals.edges(self, start: Int, end: Int) -> Edges {
  Edges {
    outer_places: @outer_places,
    first_period: @boundaries[start + 1].contribution,
    last_period: @boundaries[end].contribution,
  }
}

pub fn RunningTotals.exact_weight(edit self, start: Int, end: Int) -> i128 {
  for place in @nearest[@weighed..@size] {
    var so_far: i128 = 0
    for period, weight in @batch.weights_at(place) {
      so_far += weight
      @exact_weights[period + 1] += so_far
    }
  }

  @weighed = @size
  @exact_weights[end] - @exact_weights[start]
}
