// What the search's leaders and running totals mean, and the lemmas that its proofs use.

part of strongest

spec fn score_of(leader: Candidate?) -> F64 {
  if leader is some(held) { held.score } else { 0.0 }
}

spec fn Sector.holds(self, window: Candidate) -> Bool {
  window.center == @center and @first_end <= window.end <= @last_end
}

// If there's a window, it's an allowed one that has a score.
spec fn is_reportable(best: Candidate?, grid: Grid, windows: Windows) -> Bool {
  if best is some(held) { held.score > 0.0 and held.is_valid(grid, windows) }
}

// No open window in the sector scores more than this one.
spec fn leads(
  best: Candidate?,
  sector: Sector,
  grid: Grid,
  windows: Windows,
  taken: [Candidate],
) -> Bool {
  is_reportable(best, grid, windows) and every rival: Candidate {
    not (sector.holds(rival)
      and rival.is_open(grid, windows, taken)
      and rival.score > score_of(best))
  }
}

spec fn has_end(sectors: [Sector], center: Int, end: Int) -> Bool {
  any sector in sectors {
    sector.center == center and sector.first_end <= end <= sector.last_end
  }
}

// No score is NaN, so `comes_first` can order them.
spec fn are_ranked(leaders: [Leader]) -> Bool {
  is_heap(leaders, comes_first) and every leader in leaders { leader.best.score > 0.0 }
}

// Each of the leaders was either kept, or has its sector among the removed ones.
spec fn are_split(leaders: [Leader], kept: [Leader], removed: [Sector]) -> Bool {
  (every each in kept {
    any leader in leaders { identical(leader, each) }
  })
    and (every sector in removed {
      any leader in leaders { leader.sector == sector }
    })
    and every leader in leaders {
      removed.has(leader.sector) or any each in kept { identical(each, leader) }
    }
}

// Each open window with a score is in a sector that has a leader, or in one that's to be searched.
spec fn cover(
  leaders: [Leader],
  unsearched: [Sector],
  grid: Grid,
  windows: Windows,
  taken: [Candidate],
) -> Bool {
  are_ranked(leaders)
    and (every leader in leaders {
      leader.sector.is_on(windows) and leads(leader.best, leader.sector, grid, windows, taken)
    })
    and (every sector in unsearched { sector.is_on(windows) })
    and every rival: Candidate {
      if rival.is_open(grid, windows, taken) and rival.score > 0.0 {
        (any leader in leaders { leader.sector.holds(rival) })
          or has_end(unsearched, rival.center, rival.end)
      }
    }
}

// The latest period that there's a total before.
spec fn RunningTotals.last_end(self) -> Int { @origin + @totals.size - 1 }

// The totals run from the start of the sector's earliest span to the end of its latest.
spec fn RunningTotals.fit(self, sector: Sector, spans: Spans) -> Bool {
  @origin == spans.first_start(sector.first_end) and @last_end() == sector.last_end
}

spec fn RunningTotals.are_of(self, places: [Int], grid: Grid) -> Bool {
  every end in @origin..=@last_end() {
    @before(end).events == places.sum(place => grid.span_sum(grid.counts, place, @origin, end))
      and @before(end).weight
        == places.sum(place => grid.span_sum(grid.weights, place, @origin, end))
  }
}

spec fn is_taken(place: Int, period: Int, taken: [Candidate]) -> Bool {
  any other in taken {
    other.places.has(place) and other.start <= period < other.end
  }
}

spec fn RunningTotals.taken_in(self, period: Int) -> Int {
  if @origin <= period < @last_end() {
    @before(period + 1).taken_cells - @before(period).taken_cells
  } else {
    0
  }
}

// The count of taken cells never falls, and it only rises in a period where one of the places is
// taken.
spec fn RunningTotals.count_taken_cells(self, places: [Int], taken: [Candidate]) -> Bool {
  every period in @origin..@last_end() {
    @taken_in(period) >= 0
      and (@taken_in(period) > 0) == any place in places { is_taken(place, period, taken) }
  }
}

spec fn allows(spans: Spans, start: Int, end: Int) -> Bool {
  0 <= start
    and end <= spans.period_count
    and spans.limits.min_periods <= end - start <= spans.limits.max_periods
    and (not spans.limits.ongoing_only or end == spans.period_count)
}

// The span has a taken cell or too few events, or it scores no more than `top`.
spec fn RunningTotals.is_settled(
  self,
  top: F64,
  start: Int,
  end: Int,
  spans: Spans,
  total: Total,
) -> Bool {
  if not (@origin <= start <= end <= @last_end()) { return false }

  (at_start, at_end) = (@before(start), @before(end))
  at_end.taken_cells > at_start.taken_cells or every tally: Tally {
    if tally.events == at_end.events - at_start.events
        and tally.weight == at_end.weight - at_start.weight
        and tally.events >= spans.limits.min_events {
      not (score(tally, total) > top)
    }
  }
}

// Every allowed span whose end is in `first_end..next_end` is settled.
spec fn RunningTotals.are_settled(
  self,
  top: F64,
  first_end: Int,
  next_end: Int,
  spans: Spans,
  total: Total,
) -> Bool {
  every end in first_end..next_end {
    every start in 0..end {
      if allows(spans, start, end) { @is_settled(top, start, end, spans, total) }
    }
  }
}

proof fn span_sums_subtract(
  grid: Grid,
  cells: [Int],
  places: [Int],
  origin: Int,
  start: Int,
  end: Int,
) {
  require cells.size == grid.place_count * grid.period_count,
    0 <= origin <= start <= end <= grid.period_count
  require every place in places { 0 <= place < grid.place_count }
  claim places.sum(place => grid.span_sum(cells, place, start, end))
    == places.sum(place => grid.span_sum(cells, place, origin, end))
      - places.sum(place => grid.span_sum(cells, place, origin, start))

  prove every place in places {
    grid.span_sum(cells, place, start, end)
      == grid.span_sum(cells, place, origin, end) - grid.span_sum(cells, place, origin, start)
  }
}

proof fn free_periods_add_up(running: RunningTotals, start: Int, end: Int) {
  require running.origin <= start <= end <= running.last_end()
  require every period in start..end { running.taken_in(period) == 0 }
  claim running.before(end).taken_cells == running.before(start).taken_cells

  if start < end { free_periods_add_up(running, start, end - 1) }
}

proof fn the_first_leader_is_unbeaten(
  leaders: [Leader],
  grid: Grid,
  windows: Windows,
  taken: [Candidate],
) {
  require cover(leaders, [], grid, windows, taken)
  claim is_unbeaten(
    if leaders.size == 0 { 0.0 } else { leaders[0].best.score },
    grid,
    windows,
    taken,
  )
}

proof fn open_rivals_were_tried(
  top: F64,
  sector: Sector,
  size: Int,
  running: RunningTotals,
  grid: Grid,
  windows: Windows,
  taken: [Candidate],
) {
  spec nearest = windows.around[sector.center].nearest
  spec spans = windows.spans

  require windows.fit(grid), sector.is_on(windows), 0 <= size <= nearest.size
  require running.fit(sector, spans), running.are_of(nearest[..size], grid)
  require running.count_taken_cells(nearest[..size], taken)
  require running.are_settled(top, sector.first_end, sector.last_end + 1, spans, grid.total)

  claim every rival: Candidate {
    if sector.holds(rival) and rival.places.size == size and rival.is_open(grid, windows, taken) {
      not (rival.score > top)
    }
  } by {
    // The rival is this neighborhood over an allowed span with no taken cell, so it was scored.
    prove rival.places == nearest[..size] and allows(spans, rival.start, rival.end)
    prove every period in rival.start..rival.end { running.taken_in(period) == 0 }
    free_periods_add_up(running, rival.start, rival.end)
    span_sums_subtract(grid, grid.counts, rival.places, running.origin, rival.start, rival.end)
    span_sums_subtract(grid, grid.weights, rival.places, running.origin, rival.start, rival.end)
    prove running.is_settled(top, rival.start, rival.end, spans, grid.total)
  }
}
