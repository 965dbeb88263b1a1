// Finds the strongest windows on the observed map.

part proofs/strongest

import parallel
import ./grid { Grid }
import ./score { score }
import ./tally { Tally, Total }
import ./windows { Neighborhood, Spans, Windows }

// A window that has more events than expected. It covers the periods `start..end`.
pub data Candidate {
  center: Size,
  places: List<Int>,
  radius: F64,
  start: Size,
  end: Size,
  tally: Tally,
  score: F64,
}

pub spec fn Candidate.is_allowed(self, spans: Spans) -> Bool {
  1 <= @places.size <= spans.limits.max_places
    and @radius <= spans.limits.max_radius
    and @tally.events >= spans.limits.min_events
    and spans.limits.min_periods <= @end - @start <= spans.limits.max_periods
    and 0 <= @start
    and @end <= spans.period_count
    and (not spans.limits.ongoing_only or @end == spans.period_count)
}

// Its places and radius are those of one of its center's neighborhoods.
pub spec fn Candidate.is_a_neighborhood(self, windows: Windows) -> Bool {
  @center < windows.around.size
    and @places.is_prefix_of(windows.around[@center].nearest)
    and any neighborhood in windows.around[@center].neighborhoods {
      neighborhood.size == @places.size and identical(neighborhood.radius, @radius)
    }
}

// It's one of the allowed windows, and its numbers are those of its members.
pub spec fn Candidate.is_valid(self, grid: Grid, windows: Windows) -> Bool {
  opaque

  @is_allowed(windows.spans)
    and @is_a_neighborhood(windows)
    and grid.has_tally(@places, @start, @end, @tally)
    and identical(@score, score(@tally, grid.total))
}

// It's an allowed window that could still be reported after those that are taken.
spec fn Candidate.is_open(self, grid: Grid, windows: Windows, taken: [Candidate]) -> Bool {
  @is_valid(grid, windows) and every other in taken { not share_a_cell(self, other) }
}

spec fn share_a_cell(a: Candidate, b: Candidate) -> Bool {
  max(a.start, b.start) < min(a.end, b.end) and any place in a.places { b.places.has(place) }
}

// No open window scores more than this.
pub spec fn is_unbeaten(top: F64, grid: Grid, windows: Windows, taken: [Candidate]) -> Bool {
  every rival: Candidate {
    not (rival.is_open(grid, windows, taken) and rival.score > top)
  }
}

spec fn are_strongest(found: [Candidate], grid: Grid, windows: Windows) -> Bool {
  every i, candidate in found {
    candidate.score > 0.0 and is_unbeaten(candidate.score, grid, windows, found[..i])
  }
}

// The windows that have been chosen. Their cells are marked by place and then by period, so that
// looking for an overlap takes no longer as more are chosen.
type Taken { found: List<Candidate>, cells: List<List<Bool>> }
  claim every place, row in @cells {
    every period, is_marked in row { is_marked == is_taken(place, period, @found) }
  }

fn Taken.add(edit self, take next: Candidate) {
  claim identical(@found, old @found + [next])

  for done, member in next.places {
    invariant every place, row in @cells {
      every period, is_marked in row {
        is_marked
          == (is_taken(place, period, @found)
            or (next.places[..done].has(place) and next.start <= period < next.end))
      }
    }

    @cells[member][next.start..next.end].fill(true)
  }

  @found.push(next)
}

fn Taken.overlaps(self, candidate: Candidate) -> Bool {
  claim result == any other in @found { share_a_cell(candidate, other) }

  for place in candidate.places {
    marks = @cells[place][candidate.start..candidate.end]
    if marks.has(true) { return true }

    // Two spans that meet both hold the later of their starts. An importer's proof needs this step.
    prove every other in @found {
      if other.places.has(place)
          and max(candidate.start, other.start) < min(candidate.end, other.end) {
        marks[max(candidate.start, other.start) - candidate.start]
      }
    }
  }

  false
}

// The windows around one center whose ends are in `first_end..=last_end`. Taking a window only
// calls for another search of the sectors near it, however large the map is.
data Sector { center: Size, first_end: Size, last_end: Size }

fn Sector.is_on(self, windows: Windows) -> Bool {
  @center < windows.around.size
    and windows.spans.first_end() <= @first_end <= @last_end <= windows.spans.period_count
}

// A sector is as long as this many of the shortest spans. No answer depends on it. Shorter sectors
// need more leaders, and each adds up the periods before it again. Longer ones hold more clusters,
// and are searched again for each. Listing every cluster took a third longer with 1 or with 64.
const spans_in_a_sector = 16

// The strongest window that a sector had open when it was last searched.
data Leader { sector: Sector, best: Candidate }

// Returns the strongest window, then the strongest that doesn't overlap it, and so on.
pub fn strongest(grid: Grid, windows: Windows, max_count: Size) -> List<Candidate> {
  require windows.around.size == grid.place_count, windows.spans.period_count == grid.period_count
  claim result.size <= max_count
  claim every candidate in result { candidate.is_valid(grid, windows) }
  claim every i, candidate in result {
    every earlier in result[..i] { not share_a_cell(candidate, earlier) }
  }

  // Nothing stronger is missed, and the list is only short if no window with a score is left.
  claim are_strongest(result, grid, windows)
  claim every i in 1..result.size { result[i - 1].score >= result[i].score }
  claim result.size == max_count or is_unbeaten(0.0, grid, windows, result)

  var taken = Taken {
    found: [],
    cells: List.filled(grid.place_count, List.filled(grid.period_count, false)),
  }

  // A sector's leader can only get weaker as windows are taken. So it doesn't need another search
  // until it's the strongest leader of all, and turns out to overlap one.
  var leaders = Heap<Leader>(), unsearched = all_sectors(windows)
  while taken.found.size < max_count {
    // Even a leader that overlaps a taken window is a limit on what its sector can still score.
    invariant cover(leaders.items(), unsearched, grid, windows, taken.found)

    add_leaders(edit leaders, unsearched, grid, windows, taken)
    unsearched = remove_overlapping(edit leaders, taken)
    if unsearched.is_empty() {
      proof the_first_leader_is_unbeaten(leaders.items(), grid, windows, taken.found)
      next = leaders.peek() else break
      taken.add(next.best)
    }
  }

  found = take taken.found
  found
}

// All that decides which of two windows is reported first.
data Rank { score: F64, place_count: Int, center: Size, start: Int, end: Int }

// Among equal scores the tighter window wins, so that a cluster isn't padded with cells where
// nothing is expected. After that, the lower center does, and then the earlier span.
fn Rank.is_above(self, other: Rank) -> Bool {
  @score > other.score or @score == other.score and @tie_key() < other.tie_key()
}

fn Rank.tie_key(self) -> (Int, Int, Int, Int) { (@place_count, @end - @start, @center, @start) }

fn Candidate.rank(self) -> Rank {
  Rank { score: @score, place_count: @places.size, center: @center, start: @start, end: @end }
}

fn comes_first(a: Leader, b: Leader) -> Bool { a.best.rank().is_above(b.best.rank()) }

fn all_sectors(windows: Windows) -> List<Sector> {
  claim every sector in result { sector.is_on(windows) }
  claim every center in 0..windows.around.size {
    every end in windows.spans.first_end()..=windows.spans.period_count {
      has_end(result, center, end)
    }
  }

  spans = windows.spans
  length = spans_in_a_sector * spans.limits.min_periods
  var sectors = List<Sector>()
  for center in 0..windows.around.size {
    var first_end = spans.first_end()
    while first_end <= spans.period_count {
      last_end = min(first_end + length - 1, spans.period_count)
      sectors.push(Sector { center, first_end, last_end })
      first_end = last_end + 1
    }
  }

  sectors
}

fn add_leaders(
  edit leaders: Heap<Leader>,
  sectors: [Sector],
  grid: Grid,
  windows: Windows,
  taken: Taken,
) {
  proved require windows.fit(grid) and cover(leaders.items(), sectors, grid, windows, taken.found)
  claim cover(leaders.items(), [], grid, windows, taken.found)

  found = parallel.map(sectors, sector => best_in(sector, grid, windows, taken))
  prove every at, best in found { leads(best, sectors[at], grid, windows, taken.found) }
  for at, best in found {
    // The sectors that are still to come count as unsearched.
    invariant cover(leaders.items(), sectors[at..], grid, windows, taken.found)

    if best is some(held) {
      leaders.push(Leader { sector: sectors[at], best: held }, comes_first)
    }
  }
}

// Removes leaders until the first overlaps nothing, and returns their sectors.
fn remove_overlapping(edit leaders: Heap<Leader>, taken: Taken) -> List<Sector> {
  proved require are_ranked(leaders.items())
  claim are_ranked(leaders.items()) and are_split((old leaders).items(), leaders.items(), result)
  claim if leaders.size > 0 {
    every other in taken.found { not share_a_cell(leaders.items()[0].best, other) }
  }

  var sectors = List<Sector>()
  while leaders.peek() is some(first) and taken.overlaps(first.best) {
    sectors.push(first.sector)
    leaders.pop(comes_first)
  }

  sectors
}

// What a neighborhood holds over some periods.
data Contents { events: Int = 0, weight: i128 = 0, taken_cells: Int = 0 }

// What a neighborhood holds from the `origin` up to each period in turn, starting with the origin
// itself.
data RunningTotals { origin: Size, totals: List<Contents> }

// Empty totals, for just the periods that the sector's spans cover.
fn RunningTotals.new(sector: Sector, spans: Spans) -> RunningTotals {
  origin = spans.first_start(sector.first_end)
  RunningTotals { origin, totals: List.filled(sector.last_end - origin + 1, Contents {}) }
}

fn RunningTotals.before(self, period: Int) -> Contents { @totals[period - @origin] }

fn RunningTotals.has_a_taken_cell(self, start: Int, end: Int) -> Bool {
  @before(end).taken_cells > @before(start).taken_cells
}

fn RunningTotals.tally(self, start: Int, end: Int) -> Tally {
  (at_start, at_end) = (@before(start), @before(end))
  Tally { events: at_end.events - at_start.events, weight: at_end.weight - at_start.weight }
}

fn RunningTotals.add_place(edit self, place: Size, grid: Grid, taken: Taken) {
  proved require place < grid.place_count and @origin <= @last_end() <= grid.period_count
  claim @origin == old @origin and @last_end() == (old self).last_end()
  claim every end in @origin..=@last_end() {
    (was, now) = ((old self).before(end), @before(end))
    now.events == was.events + grid.span_sum(grid.counts, place, @origin, end)
      and now.weight == was.weight + grid.span_sum(grid.weights, place, @origin, end)
  }

  claim every period in @origin..@last_end() {
    (was, now) = ((old self).taken_in(period), @taken_in(period))
    now >= was and (now > was) == is_taken(place, period, taken.found)
  }

  var so_far = Contents {}
  for at in 0..@totals.size - 1 {
    invariant so_far.events == grid.span_sum(grid.counts, place, @origin, @origin + at)
    invariant so_far.weight == grid.span_sum(grid.weights, place, @origin, @origin + at)

    invariant so_far.taken_cells == @totals[at].taken_cells - (old @totals)[at].taken_cells
    invariant every done in @origin..@origin + at {
      @taken_in(done) == (old self).taken_in(done) + Int(taken.cells[place][done])
    }

    period = @origin + at
    cell = place * grid.period_count + period
    so_far.events += grid.counts[cell]
    so_far.weight += grid.weights[cell]
    so_far.taken_cells += Int(taken.cells[place][period])

    edit total = @totals[at + 1]
    total.events += so_far.events
    total.weight += so_far.weight
    total.taken_cells += so_far.taken_cells
  }
}

// The strongest window in one sector that overlaps none of those taken.
fn best_in(sector: Sector, grid: Grid, windows: Windows, taken: Taken) -> Candidate? {
  // As a `proved require`, this fails in the proof of the parallel loop that calls it.
  require windows.around.size == grid.place_count, windows.spans.period_count == grid.period_count
  require sector.is_on(windows)
  claim leads(result, sector, grid, windows, taken.found)

  around = windows.around[sector.center]
  var running = RunningTotals.new(sector, windows.spans)
  var best: Candidate? = none, added = 0
  for done, neighborhood in around.neighborhoods {
    invariant added == if done == 0 { 0 } else { around.neighborhoods[done - 1].size }

    invariant every rival: Candidate {
      if sector.holds(rival)
          and rival.places.size <= added
          and rival.is_open(grid, windows, taken.found) {
        not (rival.score > score_of(best))
      }
    }

    for at, place in around.nearest[added..neighborhood.size] {
      // The totals are those of the places that have been added so far.
      invariant running.are_of(around.nearest[..added + at], grid)

      running.add_place(place, grid, taken)
    }

    added = neighborhood.size
    try_spans(edit best, sector, neighborhood, running, grid, windows)
    proof open_rivals_were_tried(score_of(best), sector, added, running, grid, windows, taken.found)
  }

  best
}

// Tries one neighborhood over each of the sector's spans, and keeps any window that beats the best
// so far.
fn try_spans(
  edit best: Candidate?,
  sector: Sector,
  neighborhood: Neighborhood,
  running: RunningTotals,
  grid: Grid,
  windows: Windows,
) {
  spec around = windows.around[sector.center]

  proved require windows.fit(grid) and sector.is_on(windows)
  proved require running.fit(sector, windows.spans)
  proved require any each in around.neighborhoods { identical(each, neighborhood) }
  proved require running.are_of(around.nearest[..neighborhood.size], grid)
  proved require is_reportable(best, grid, windows)
  claim is_reportable(best, grid, windows) and score_of(best) >= score_of(old best)
  claim running.are_settled(
    score_of(best),
    sector.first_end,
    sector.last_end + 1,
    windows.spans,
    grid.total,
  )

  places = windows.around[sector.center].nearest[..neighborhood.size]
  spans = windows.spans
  for end in sector.first_end..sector.last_end + 1 {
    invariant running.are_settled(score_of(best), sector.first_end, end, spans, grid.total)

    spec top = score_of(best)
    for start in spans.first_start(end)..spans.last_start(end) + 1 {
      invariant is_reportable(best, grid, windows) and score_of(best) >= top
      invariant every earlier in 0..start {
        if allows(spans, earlier, end) {
          running.is_settled(score_of(best), earlier, end, spans, grid.total)
        }
      }

      if running.has_a_taken_cell(start, end) { continue }

      tally = running.tally(start, end)
      if tally.events < spans.limits.min_events { continue }

      // Both halves of the tally are differences of running totals.
      proof span_sums_subtract(grid, grid.counts, places, running.origin, start, end)
      proof span_sums_subtract(grid, grid.weights, places, running.origin, start, end)
      strength = score(tally, grid.total)

      // Put this way, not even a NaN could become the best, which nothing would then beat.
      if not (strength > 0.0) { continue }

      // A candidate has its own list of places, so one is only made for a window that wins.
      rank = Rank { score: strength, place_count: places.size, center: sector.center, start, end }
      if best is some(held) and not rank.is_above(held.rank()) { continue }

      rival = Candidate {
        center: sector.center,
        places,
        radius: neighborhood.radius,
        start,
        end,
        tally,
        score: strength,
      }

      best = rival
    }
  }
}
