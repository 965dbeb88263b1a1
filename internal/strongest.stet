// Finds the strongest windows on the observed map.

part proofs/strongest

import parallel
import ./grid { Grid, Tally, Total }
import ./score { score }
import ./windows { Neighborhood, Spans, Windows }

// A window that has more events than expected. It covers the periods `start..end`.
pub data Candidate {
  center: Size,
  places: List<Int>,
  radius: F64,
  start: Int,
  end: Int,
  tally: Tally,
  score: F64,
}

pub spec fn Candidate.is_allowed(self, spans: Spans) -> Bool {
  1 <= @places.size <= spans.limits.max_places
    and @radius <= spans.limits.max_radius
    and @tally.events >= spans.limits.min_events
    and spans.limits.min_periods <= @end - @start <= spans.limits.max_periods
    and 0 <= @start
    and @end <= spans.period_count
    and (not spans.limits.ongoing_only or @end == spans.period_count)
}

// Its places and radius are those of one of its center's neighborhoods.
pub spec fn Candidate.is_a_neighborhood(self, windows: Windows) -> Bool {
  @center < windows.around.size
    and @places.is_prefix_of(windows.around[@center].nearest)
    and any neighborhood in windows.around[@center].neighborhoods {
      neighborhood.size == @places.size and identical(neighborhood.radius, @radius)
    }
}

// It's one of the allowed windows, and its numbers are those of its members.
pub spec fn Candidate.is_valid(self, grid: Grid, windows: Windows) -> Bool {
  opaque

  @is_allowed(windows.spans)
    and @is_a_neighborhood(windows)
    and grid.has_tally(@places, @start, @end, @tally)
    and identical(@score, score(@tally, grid.total))
}

// It's an allowed window that could still be reported after those that are taken.
spec fn Candidate.is_open(self, grid: Grid, windows: Windows, taken: [Candidate]) -> Bool {
  @is_valid(grid, windows) and every other in taken { not share_a_cell(self, other) }
}

spec fn share_a_cell(a: Candidate, b: Candidate) -> Bool {
  max(a.start, b.start) < min(a.end, b.end) and any place in a.places { b.places.has(place) }
}

// No open window scores more than this.
pub spec fn is_unbeaten(top: F64, grid: Grid, windows: Windows, taken: [Candidate]) -> Bool {
  every rival: Candidate {
    not (rival.is_open(grid, windows, taken) and rival.score > top)
  }
}

spec fn are_strongest(found: [Candidate], grid: Grid, windows: Windows) -> Bool {
  every i, candidate in found {
    candidate.score > 0.0 and is_unbeaten(candidate.score, grid, windows, found[..i])
  }
}

// The windows that have been chosen. Their cells are marked by place and then by period, so that
// looking for an overlap takes no longer as more are chosen.
type Taken { found: List<Candidate>, cells: List<List<Bool>> }
  claim every place, row in @cells {
    every period, is_marked in row { is_marked == is_taken(place, period, @found) }
  }

fn Taken.add(edit self, take next: Candidate) {
  claim identical(@found, old @found + [next])

  for done, member in next.places {
    invariant every place, row in @cells {
      every period, is_marked in row {
        is_marked
          == (is_taken(place, period, @found)
            or (next.places[..done].has(place) and next.start <= period < next.end))
      }
    }

    @cells[member][next.start..next.end].fill(true)
  }

  @found.push(next)
}

fn Taken.overlaps(self, candidate: Candidate) -> Bool {
  claim result == any other in @found { share_a_cell(candidate, other) }

  for place in candidate.places {
    marks = @cells[place][candidate.start..candidate.end]
    if marks.has(true) { return true }

    // Two spans that meet both hold the later of their starts. An importer's proof needs this step.
    prove every other in @found {
      if other.places.has(place)
          and max(candidate.start, other.start) < min(candidate.end, other.end) {
        marks[max(candidate.start, other.start) - candidate.start]
      }
    }
  }

  false
}

// Returns the strongest window, then the strongest that doesn't overlap it, and so on.
pub fn strongest(grid: Grid, windows: Windows, max_count: Size) -> List<Candidate> {
  require windows.around.size == grid.place_count, windows.spans.period_count == grid.period_count
  claim result.size <= max_count
  claim every candidate in result { candidate.is_valid(grid, windows) }
  claim every i, candidate in result {
    every earlier in result[..i] { not share_a_cell(candidate, earlier) }
  }

  // Nothing stronger is missed, and the list is only short if no window with a score is left.
  claim are_strongest(result, grid, windows)
  claim every i in 1..result.size { result[i - 1].score >= result[i].score }
  claim result.size == max_count or is_unbeaten(0.0, grid, windows, result)

  var taken = Taken {
    found: [],
    cells: List.filled(grid.place_count, List.filled(grid.period_count, false)),
  }

  var leaders =
    parallel.filled_by(grid.place_count, center => { best_around(center, grid, windows, taken) })

  // A center's leader can only get weaker as windows are taken. So the centers don't need another
  // search until the strongest leader of all turns out to overlap one.
  while taken.found.size < max_count {
    // Even a leader that overlaps a taken window is a limit on what its center can still score.
    invariant every center, leader in leaders { leads(leader, center, grid, windows, taken.found) }

    best = best_of(leaders)
    proof the_best_leader_is_unbeaten(best, leaders, grid, windows, taken.found)
    next = best else break
    if taken.overlaps(next) {
      leaders = parallel.map(leaders, leader => {
        last = try leader
        if taken.overlaps(last) { best_around(last.center, grid, windows, taken) } else { last }
      })
    } else {
      taken.add(next)
    }
  }

  found = take taken.found
  found
}

// Among equal scores the tighter window wins, so that a cluster isn't padded with cells where
// nothing is expected. After that, the one that was found first wins.
fn Candidate.is_beaten_by(self, rival_score: F64, place_count: Int, period_count: Int) -> Bool {
  rival_score > @score
    or rival_score == @score and (place_count, period_count) < (@places.size, @end - @start)
}

fn best_of(leaders: [Candidate?]) -> Candidate? {
  proved require every leader in leaders { leader is none or score_of(leader) > 0.0 }
  claim every leader in leaders { score_of(leader) <= score_of(result) }
  claim result is none or any leader in leaders { identical(leader, result) }

  var best: Candidate? = none
  for leader in leaders {
    rival = leader else continue
    if best is some(held)
        and not held.is_beaten_by(rival.score, rival.places.size, rival.end - rival.start) {
      continue
    }

    best = rival
  }

  best
}

// What a neighborhood holds in all the periods before some period.
data Running { events: Int = 0, weight: i128 = 0, taken_cells: Int = 0 }

// The strongest window around one center that overlaps none of those taken.
fn best_around(center: Size, grid: Grid, windows: Windows, taken: Taken) -> Candidate? {
  // As a `proved require`, this fails in the proof of the parallel loop that calls it.
  require windows.around.size == grid.place_count, windows.spans.period_count == grid.period_count
  claim leads(result, center, grid, windows, taken.found)

  around = windows.around[center]
  var before = List.filled(grid.period_count + 1, Running {})
  var best: Candidate? = none, added = 0
  for done, neighborhood in around.neighborhoods {
    invariant added == if done == 0 { 0 } else { around.neighborhoods[done - 1].size }

    invariant every rival: Candidate {
      if rival.center == center
          and rival.places.size <= added
          and rival.is_open(grid, windows, taken.found) {
        not (rival.score > score_of(best))
      }
    }

    for at, place in around.nearest[added..neighborhood.size] {
      // The totals are those of the places that have been added so far.
      invariant are_running_totals(before, around.nearest[..added + at], grid)

      add_place(edit before, place, grid, taken)
    }

    added = neighborhood.size
    try_spans(edit best, center, neighborhood, before, grid, windows)
    proof open_rivals_were_tried(score_of(best), center, added, before, grid, windows, taken.found)
  }

  best
}

// Tries one neighborhood over every allowed span, and keeps any window that beats the best so far.
fn try_spans(
  edit best: Candidate?,
  center: Size,
  neighborhood: Neighborhood,
  before: [Running],
  grid: Grid,
  windows: Windows,
) {
  proved require windows.fit(grid) and center < grid.place_count
  proved require any each in windows.around[center].neighborhoods { identical(each, neighborhood) }
  proved require are_running_totals(
    before,
    windows.around[center].nearest[..neighborhood.size],
    grid,
  )
  proved require is_around(best, center, grid, windows)
  claim is_around(best, center, grid, windows) and score_of(best) >= score_of(old best)
  claim are_settled(score_of(best), before, before.size, windows.spans, grid.total)

  places = windows.around[center].nearest[..neighborhood.size]
  spans = windows.spans
  for end in spans.first_end()..spans.period_count + 1 {
    invariant are_settled(score_of(best), before, end, spans, grid.total)

    spec top = score_of(best)
    for start in spans.first_start(end)..spans.last_start(end) + 1 {
      invariant is_around(best, center, grid, windows) and score_of(best) >= top
      invariant every earlier in 0..start {
        if allows(spans, earlier, end) {
          is_settled(score_of(best), before, earlier, end, spans, grid.total)
        }
      }

      if before[end].taken_cells > before[start].taken_cells { continue }

      tally = Tally {
        events: before[end].events - before[start].events,
        weight: before[end].weight - before[start].weight,
      }

      if tally.events < spans.limits.min_events { continue }

      // Both halves of the tally are differences of running totals.
      proof span_sums_subtract(grid, grid.counts, places, start, end)
      proof span_sums_subtract(grid, grid.weights, places, start, end)
      strength = score(tally, grid.total)

      // Put this way, not even a NaN could become the best, which nothing would then beat.
      if not (strength > 0.0) { continue }
      if best is some(held) and not held.is_beaten_by(strength, neighborhood.size, end - start) {
        continue
      }

      rival = Candidate {
        center,
        places,
        radius: neighborhood.radius,
        start,
        end,
        tally,
        score: strength,
      }

      best = rival
    }
  }
}

fn add_place(edit before: [Running], place: Size, grid: Grid, taken: Taken) {
  proved require place < grid.place_count and before.size == grid.period_count + 1
  claim every end, running in before {
    running.events == (old before)[end].events + grid.span_sum(grid.counts, place, 0, end)
      and running.weight == (old before)[end].weight + grid.span_sum(grid.weights, place, 0, end)
  }

  claim every period in 0..grid.period_count {
    taken_in(before, period) >= taken_in(old before, period)
      and (taken_in(before, period) > taken_in(old before, period))
        == is_taken(place, period, taken.found)
  }

  var so_far = Running {}
  for period in 0..grid.period_count {
    invariant so_far.events == grid.span_sum(grid.counts, place, 0, period)
    invariant so_far.weight == grid.span_sum(grid.weights, place, 0, period)

    invariant so_far.taken_cells == before[period].taken_cells - (old before)[period].taken_cells

    cell = place * grid.period_count + period
    so_far.events += grid.counts[cell]
    so_far.weight += grid.weights[cell]
    so_far.taken_cells += Int(taken.cells[place][period])

    edit running = before[period + 1]
    running.events += so_far.events
    running.weight += so_far.weight
    running.taken_cells += so_far.taken_cells
  }
}
