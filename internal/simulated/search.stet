// Finds the best score of each map in a batch.
//
// The maps share each window's rough weight. The few windows that get through a sieve, and aren't
// padded, are the only ones that are weighed exactly and scored.

import ../score { has_excess, score }
import ../sieve { Sieve }
import ../tally { Tally, Total }
import ../windows { Spans, Surroundings }
import ./batch { Batch, LaneSet, Lanes, lane_count }
import ./running { RunningTotals }

// A sieve with a stale floor only lets more through, so it's kept until the floor has risen by
// this.
const sieve_growth = 1.05

// The best score so far in each of a batch's maps, and a sieve whose floor is above none of them.
type Leaderboard { total: Total, size: Size, scores: Lanes, sieve: Sieve }

pub simd fn best_scores(batch: Batch, centers: [Surroundings], spans: Spans) -> List<F64> {
  require centers.size == batch.grid.place_count, spans.period_count == batch.period_count
  claim result.size == batch.size

  (total, size) = (batch.grid.total, batch.size)
  var board = Leaderboard { total, size, scores: [0.0; lane_count], sieve: Sieve.new(0.0, total) }
  var running = RunningTotals.new(batch)
  for around in centers {
    running.restart(around.nearest)
    for neighborhood in around.neighborhoods {
      running.grow_to(neighborhood.size)

      // All of this neighborhood's windows are padded, in every map.
      if running.outer_places == 0 { continue }

      // With the first call outside the loop, most neighborhoods never pay for setting it up.
      var next = sift(board, running, spans, spans.first_end(), 0)
      while next is some(span) {
        weight = running.exact_weight(span.start, span.end)
        board.offer(span.passed, running.events(span.start, span.end), weight)
        next = sift(board, running, spans, span.end, span.start + 1)
      }
    }
  }

  copy board.scores[..size]
}

// A span that has enough events, isn't padded and got through the sieve, in each map of `passed`.
data Sifted { start: Int, end: Int, passed: LaneSet }

// Finds the next such span, going by end and then by start. The caller scores it, since that code
// would slow this loop down even when it isn't run.
simd fn sift(
  board: Leaderboard,
  running: RunningTotals,
  spans: Spans,
  from_end: Int,
  from_start: Int,
) -> Sifted? {
  // This is only rounded above 2^53, where it's still more than any window has.
  too_few = F64(spans.limits.min_events - 1)
  for end in from_end..=running.period_count() {
    first = max(spans.first_start(end), if end == from_end { from_start } else { 0 })
    for start in first..=spans.last_start(end) {
      weight = running.rough_weight(start, end)
      too_weak = board.sieve.threshold(weight)

      // This is faster than `max`, which has to look out for NaN.
      threshold = if too_weak > too_few { too_weak } else { too_few }

      events = running.events(start, end)
      var passed: LaneSet = 0
      for lane in 0..lane_count {
        passed |= if events[lane] > threshold { u32(1) << lane } else { 0 }
      }

      if passed == 0 { continue }

      passed &= running.edges(start, end).unpadded(end - start, spans)
      if passed == 0 { continue }

      var contending: LaneSet = 0
      for lane in 0..lane_count {
        may_beat = board.sieve.may_beat(board.scores[lane], events[lane], weight)
        contending |= if may_beat { u32(1) << lane } else { 0 }
      }

      passed &= contending
      if passed != 0 { return Sifted { start, end, passed } }
    }
  }

  none
}

// Scores one window in each map of `passed`.
fn Leaderboard.offer(edit self, passed: LaneSet, events: Lanes, weight: i128) {
  // Where the totals leave no window any excess, the floor stays at 0 and they all get this far.
  if @sieve.floor == 0.0 {
    var most = 0.0
    for lane in 0..lane_count { most = max(most, events[lane]) }
    if not has_excess(Tally { events: whole_events(most), weight }, @total) { return }
  }

  for lane, edit best in @scores {
    if (passed >> lane) & 1 == 0 { continue }
    best = max(best, score(Tally { events: whole_events(events[lane]), weight }, @total))
  }

  floor = @scores[..@size].min() else panic("a batch has at least one map")
  if floor > @sieve.floor * sieve_growth { @sieve = Sieve.new(floor, @total) }
}

fn whole_events(events: F64) -> Int { events.to_int() else panic("events are whole numbers") }
