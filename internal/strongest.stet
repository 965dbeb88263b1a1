// Finds the strongest windows on the observed map.

part proofs/strongest

import parallel
import ./grid { Grid, Tally }
import ./score { score }
import ./windows { Spans, Windows }

// A window that has more events than expected. It covers the periods `start..end`.
pub data Candidate {
  center: Size,
  places: List<Int>,
  radius: F64,
  start: Int,
  end: Int,
  tally: Tally,
  score: F64,
}

pub spec fn Candidate.is_allowed(self, spans: Spans) -> Bool {
  1 <= @places.size <= spans.limits.max_places
    and @radius <= spans.limits.max_radius
    and spans.limits.min_periods <= @end - @start <= spans.limits.max_periods
    and 0 <= @start
    and @end <= spans.period_count
    and (not spans.limits.ongoing_only or @end == spans.period_count)
}

// Its places and radius are those of one of its center's neighborhoods.
pub spec fn Candidate.is_a_neighborhood(self, windows: Windows) -> Bool {
  @center < windows.around.size
    and @places.is_prefix_of(windows.around[@center].nearest)
    and any neighborhood in windows.around[@center].neighborhoods {
      neighborhood.size == @places.size and identical(neighborhood.radius, @radius)
    }
}

// It's one of the allowed windows, and its numbers are those of its members.
pub spec fn Candidate.is_valid(self, grid: Grid, windows: Windows) -> Bool {
  opaque

  @is_allowed(windows.spans)
    and @is_a_neighborhood(windows)
    and grid.has_tally(@places, @start, @end, @tally)
    and identical(@score, score(@tally, grid.total))
}

// Returns the strongest window, then the strongest that doesn't overlap it, and so on.
pub fn strongest(grid: Grid, windows: Windows, max_count: Size) -> List<Candidate> {
  proved require windows.fit(grid)
  claim result.size <= max_count
  claim every candidate in result { candidate.is_valid(grid, windows) }
  claim every i, candidate in result {
    every earlier in result[..i] { not overlap(candidate, earlier) }
  }

  var found = List<Candidate>()
  var leaders =
    parallel.filled_by(grid.place_count, center => { best_around(center, grid, windows, found) })

  // A center's leader can only get weaker as windows are taken. So the centers don't need another
  // search until the strongest leader of all turns out to overlap one.
  while found.size < max_count {
    invariant every candidate in found { candidate.is_valid(grid, windows) }
    invariant every leader in leaders {
      if leader is some(held) { held.is_valid(grid, windows) }
    }

    next = best_of(leaders) else break
    if is_clear_of(next, found) {
      found.push(next)
    } else {
      leaders = parallel.map(leaders, leader => {
        last = try leader
        if is_clear_of(last, found) { last } else { best_around(last.center, grid, windows, found) }
      })
    }
  }

  found
}

fn is_clear_of(candidate: Candidate, taken: [Candidate]) -> Bool {
  not taken.any(other => overlap(candidate, other))
}

fn overlap(a: Candidate, b: Candidate) -> Bool {
  a.start < b.end and b.start < a.end and a.places.any(place => b.places.has(place))
}

// Among equal scores the tighter window wins, so that a cluster isn't padded with cells where
// nothing is expected. After that, the one that was found first wins.
fn Candidate.is_beaten_by(self, rival_score: F64, place_count: Int, period_count: Int) -> Bool {
  rival_score > @score
    or rival_score == @score and (place_count, period_count) < (@places.size, @end - @start)
}

fn best_of(leaders: [Candidate?]) -> Candidate? {
  claim result is none or any leader in leaders { identical(leader, result) }

  var best: Candidate? = none
  for leader in leaders {
    rival = leader else continue
    if best is some(held)
        and not held.is_beaten_by(rival.score, rival.places.size, rival.end - rival.start) {
      continue
    }

    best = rival
  }

  best
}

// What a neighborhood holds in all the periods before some period.
data Running { events: Int = 0, weight: Int = 0, taken_cells: Int = 0 }

spec fn are_running_totals(before: [Running], places: [Int], grid: Grid) -> Bool {
  before.size == grid.period_count + 1 and every end, running in before {
    running.events == places.sum(place => grid.span_sum(grid.counts, place, 0, end))
      and running.weight == places.sum(place => grid.span_sum(grid.weights, place, 0, end))
  }
}

// The strongest window around one center that overlaps none of those taken.
fn best_around(center: Size, grid: Grid, windows: Windows, taken: [Candidate]) -> Candidate? {
  proved require windows.fit(grid)
  claim if result is some(found) { found.center == center and found.is_valid(grid, windows) }

  around = windows.around[center]
  spans = windows.spans
  var before = List.filled(grid.period_count + 1, Running {})
  var best: Candidate? = none, added = 0
  for neighborhood in around.neighborhoods {
    invariant added <= around.nearest.size
      and are_running_totals(before, around.nearest[..added], grid)

    for at, place in around.nearest[added..neighborhood.size] {
      invariant are_running_totals(before, around.nearest[..added + at], grid)

      add_place(edit before, place, grid, taken)
    }

    added = neighborhood.size

    for end in spans.first_end()..=spans.period_count {
      for start in spans.first_start(end)..=spans.last_start(end) {
        if before[end].taken_cells > before[start].taken_cells { continue }

        tally = Tally {
          events: before[end].events - before[start].events,
          weight: before[end].weight - before[start].weight,
        }

        proof span_sums_subtract(grid, grid.counts, around.nearest[..added], start, end)
        proof span_sums_subtract(grid, grid.weights, around.nearest[..added], start, end)
        prove grid.has_tally(around.nearest[..added], start, end, tally)
        strength = score(tally, grid.total)
        if strength <= 0.0 { continue }
        if best is some(held) and not held.is_beaten_by(strength, neighborhood.size, end - start) {
          continue
        }

        rival = Candidate {
          center,
          places: copy around.nearest[..neighborhood.size],
          radius: neighborhood.radius,
          start,
          end,
          tally,
          score: strength,
        }

        prove rival.is_valid(grid, windows)
        best = rival
      }
    }
  }

  best
}

fn add_place(edit before: [Running], place: Size, grid: Grid, taken: [Candidate]) {
  proved require place < grid.place_count and before.size == grid.period_count + 1
  claim every end, running in before {
    running.events == (old before)[end].events + grid.span_sum(grid.counts, place, 0, end)
      and running.weight == (old before)[end].weight + grid.span_sum(grid.weights, place, 0, end)
  }

  taken_here = taken.filter(other => other.places.has(place))
  var so_far = Running {}
  for period in 0..grid.period_count {
    invariant so_far.events == grid.span_sum(grid.counts, place, 0, period)
    invariant so_far.weight == grid.span_sum(grid.weights, place, 0, period)
    invariant every end in period + 1..before.size { before[end] == (old before)[end] }
    invariant every end in 0..=period {
      before[end].events == (old before)[end].events + grid.span_sum(grid.counts, place, 0, end)
        and before[end].weight
          == (old before)[end].weight + grid.span_sum(grid.weights, place, 0, end)
    }

    cell = place * grid.period_count + period
    so_far.events += grid.counts[cell]
    so_far.weight += grid.weights[cell]
    so_far.taken_cells += taken_here.count(other => other.start <= period < other.end)

    edit running = before[period + 1]
    running.events += so_far.events
    running.weight += so_far.weight
    running.taken_cells += so_far.taken_cells
  }
}
