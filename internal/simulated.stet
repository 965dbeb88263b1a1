// Repeats the search on simulated maps, which is where nearly all of a scan's time goes.
//
// Maps are searched in batches, side by side in the lanes of vectors. They share each window's
// rough weight, and the few windows that get through a sieve are the only ones that are weighed
// exactly and scored.
//
// A window that only pads a smaller one with empty cells can't score more, so it's passed over. On
// a nearly empty map that's almost all of them, and too many tie for a sieve to help.

import parallel
import ./grid { Grid, Tally, Total }
import ./score { has_excess, score }
import ./sieve { Sieve }
import ./simulated/batch { Batch, LaneSet, Lanes, lane_count }
import ./windows { Spans, Surroundings, Windows }

// A sieve with a stale floor only lets more through, so it's kept until the floor has risen by
// this.
const sieve_growth = 1.05

// Padding a window with some fraction of the map's weight lowers its score by about that fraction,
// or more. A score's rounding is under 2^-44 of it, so it can't make up for 2^-40.
const faint_bits = 40

// The best score of each simulated map. Each map has its own stream of random numbers, so the
// scores don't depend on how the work is shared among lanes and cores.
pub fn simulated_scores(grid: Grid, windows: Windows, map_count: Size, seed: u64) -> List<F64> {
  require windows.around.size == grid.place_count, windows.spans.period_count == grid.period_count
  claim result.size == map_count

  // Only the periods that no window reaches are pooled and left out, and nothing else changes.
  claim any simulate(drawn, centers, spans, _, _) returned best {
    early = windows.spans.early_periods()
    identical(best, result)
      and (identical(drawn, grid) or drawn.is_pooling_of(grid, early))
      and identical(centers, windows.around[..])
      and identical(spans.limits, windows.spans.limits)
      and spans.period_count == grid.period_count - early
  }

  // No window reaches the early periods. So they're drawn as one, which only has to keep the
  // totals, and they aren't searched at all.
  early = windows.spans.early_periods()
  spans = windows.spans.without_early_periods()
  if early > 1 {
    simulate(grid.pooled(early), windows.around, spans, map_count, seed)
  } else {
    simulate(grid, windows.around, spans, map_count, seed)
  }
}

// Draws maps from the grid, and searches as many of their last periods as the spans cover.
fn simulate(
  grid: Grid,
  centers: [Surroundings],
  spans: Spans,
  map_count: Size,
  seed: u64,
) -> List<F64> {
  require centers.size == grid.place_count, spans.period_count <= grid.period_count
  claim result.size == map_count

  batches = parallel.filled_by(map_count.ceil_div(lane_count), index => {
    first = index * lane_count
    size = min(lane_count, map_count - first)
    best_scores(Batch.draw(grid, spans.period_count, seed, first, size), centers, spans)
  })

  List.filled_by(map_count, index => batches[index / lane_count][index % lane_count])
}

// A cell's rough weight, and the maps in which it's more than padding. They're kept together, since
// another list would slow the search of a map with few periods.
data Outline { weight: Int, occupied: LaneSet }

// The same for a neighborhood at the end of a period: its rough weight so far, and the maps in
// which that period is more than padding.
data Boundary { weight_before: Int = 0, occupied: LaneSet = 0 }

// A cell is more than padding where it has events, and in every map if its weight is so faint that
// rounding could make a window score more with it.
fn outline(events: Lanes, weight: i128, total: Total) -> Outline {
  is_faint = 0 < weight <= total.weight >> faint_bits
  var occupied: LaneSet = if is_faint { LaneSet.max_value() } else { 0 }
  for lane in 0..lane_count {
    occupied |= if events[lane] > 0.0 { u32(1) << lane } else { 0 }
  }

  Outline { weight: total.rough(weight), occupied }
}

// The best score so far in each of a batch's maps, and a sieve whose floor is above none of them.
type Leaderboard { total: Total, size: Size, scores: Lanes, sieve: Sieve }

// The exact weight of a center's `nearest` places before each period. It only holds the first
// `added` of them, and catches up when a window needs more.
type ExactWeights { batch: read Batch, nearest: [Int], added: Size = 0, before: List<i128> = [] }

fn ExactWeights.weigh(edit self, place_count: Size, start: Int, end: Int) -> i128 {
  @before.grow_to(@batch.period_count + 1, 0)
  for place in @nearest[@added..place_count] {
    var so_far: i128 = 0
    for period, weight in @batch.weights_at(place) {
      so_far += weight
      @before[period + 1] += so_far
    }
  }

  @added = place_count
  @before[end] - @before[start]
}

simd fn best_scores(batch: Batch, centers: [Surroundings], spans: Spans) -> List<F64> {
  proved require centers.size == batch.grid.place_count and spans.period_count == batch.period_count
  claim result.size == batch.size

  (total, size, period_count) = (batch.grid.total, batch.size, batch.period_count)
  var board = Leaderboard { total, size, scores: [0.0; lane_count], sieve: Sieve.new(0.0, total) }

  var outlines = List<Outline>()
  outlines.reserve(centers.size * period_count)
  for place in 0..centers.size {
    weights = batch.weights_at(place)
    for period, events in batch.events_at(place) {
      outlines.push(outline(events, weights[period], total))
    }
  }

  // What the neighborhood holds before each period.
  var events_before = List.filled(period_count + 1, [0.0; lane_count])
  var boundaries = List.filled(period_count + 1, Boundary {})
  for around in centers {
    events_before.fill([0.0; lane_count])
    boundaries.fill(Boundary {})
    var exact = ExactWeights { batch, nearest: around.nearest }

    var added = 0
    for neighborhood in around.neighborhoods {
      // The maps in which this neighborhood does more than pad the one before it.
      var grown: LaneSet = 0
      for place in around.nearest[added..neighborhood.size] {
        grown |= add_place(
          edit events_before[1..],
          edit boundaries[1..],
          batch.events_at(place),
          outlines.chunk(place, period_count),
        )
      }

      added = neighborhood.size
      if grown == 0 { continue }

      // With the first call outside the loop, most neighborhoods never pay for setting it up.
      var next = sift(board, events_before, boundaries, grown, spans, spans.first_end(), 0)
      while next is some(span) {
        weight = exact.weigh(added, span.start, span.end)
        board.offer(span.passed, events_before[span.start], events_before[span.end], weight)
        next = sift(board, events_before, boundaries, grown, spans, span.end, span.start + 1)
      }
    }
  }

  copy board.scores[..size]
}

// Returns the maps in which the place is more than padding.
inline fn add_place(
  edit events_through: [Lanes],
  edit boundaries: [Boundary],
  events: [Lanes],
  outlines: [Outline],
) -> LaneSet {
  require events_through.size == events.size,
    boundaries.size == events.size,
    outlines.size == events.size

  var events_so_far = [0.0; lane_count], weight_so_far = 0, occupied: LaneSet = 0
  for period in 0..events.size {
    for lane in 0..lane_count { events_so_far[lane] += events[period][lane] }
    for lane in 0..lane_count { events_through[period][lane] += events_so_far[lane] }
    weight_so_far += outlines[period].weight
    boundaries[period].weight_before += weight_so_far
    boundaries[period].occupied |= outlines[period].occupied
    occupied |= outlines[period].occupied
  }

  occupied
}

// A span that has enough events, isn't padded and got through the sieve, in each map of `passed`.
data Sifted { start: Int, end: Int, passed: LaneSet }

// Finds the next such span, going by end and then by start. The caller scores it, since that code
// would slow this loop down even when it isn't run.
simd fn sift(
  board: Leaderboard,
  events_before: [Lanes],
  boundaries: [Boundary],
  grown: LaneSet,
  spans: Spans,
  from_end: Int,
  from_start: Int,
) -> Sifted? {
  require boundaries.size == events_before.size

  // This is only rounded above 2^53, where it's still more than any window has.
  too_few = F64(spans.limits.min_events - 1)
  for end in from_end..events_before.size {
    first = max(spans.first_start(end), if end == from_end { from_start } else { 0 })
    for start in first..=spans.last_start(end) {
      weight = boundaries[end].weight_before - boundaries[start].weight_before
      too_weak = board.sieve.threshold(weight)

      // This is faster than `max`, which has to look out for NaN.
      threshold = if too_weak > too_few { too_weak } else { too_few }

      var passed: LaneSet = 0
      for lane in 0..lane_count {
        events = events_before[end][lane] - events_before[start][lane]
        passed |= if events > threshold { u32(1) << lane } else { 0 }
      }

      if passed == 0 { continue }

      passed &= grown & unpadded(boundaries, spans, start, end)
      if passed == 0 { continue }

      var contending: LaneSet = 0
      for lane in 0..lane_count {
        events = events_before[end][lane] - events_before[start][lane]
        may_beat = board.sieve.may_beat(board.scores[lane], events, weight)
        contending |= if may_beat { u32(1) << lane } else { 0 }
      }

      passed &= contending
      if passed != 0 { return Sifted { start, end, passed } }
    }
  }

  none
}

// The maps in which a span can't lose an empty period at either end, and still be allowed.
inline fn unpadded(boundaries: [Boundary], spans: Spans, start: Int, end: Int) -> LaneSet {
  if start == spans.last_start(end) { return LaneSet.max_value() }

  in_first_period = boundaries[start + 1].occupied
  if spans.limits.ongoing_only {
    in_first_period
  } else {
    in_first_period & boundaries[end].occupied
  }
}

// Scores one window in each map of `passed`.
fn Leaderboard.offer(
  edit self,
  passed: LaneSet,
  before_start: Lanes,
  before_end: Lanes,
  weight: i128,
) {
  // Where the totals leave no window any excess, the floor stays at 0 and they all get this far.
  if @sieve.floor == 0.0 {
    var most = 0.0
    for lane in 0..lane_count { most = max(most, before_end[lane] - before_start[lane]) }
    if not has_excess(Tally { events: whole_events(most), weight }, @total) { return }
  }

  for lane, edit best in @scores {
    if (passed >> lane) & 1 == 0 { continue }
    events = whole_events(before_end[lane] - before_start[lane])
    best = max(best, score(Tally { events, weight }, @total))
  }

  floor = @scores[..@size].min() else panic("a batch has at least one map")
  if floor > @sieve.floor * sieve_growth { @sieve = Sieve.new(floor, @total) }
}

fn whole_events(events: F64) -> Int { events.to_int() else panic("events are whole numbers") }
