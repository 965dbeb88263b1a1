// What the search's leaders and running totals mean, and the lemmas that its proofs use.

part of strongest

spec fn score_of(leader: Candidate?) -> F64 {
  if leader is some(held) { held.score } else { 0.0 }
}

// If there's a leader, it's a window around this center that has a score.
spec fn is_around(leader: Candidate?, center: Int, grid: Grid, windows: Windows) -> Bool {
  if leader is some(held) {
    held.center == center and held.score > 0.0 and held.is_valid(grid, windows)
  }
}

// No open window around the center scores more than its leader.
spec fn leads(
  leader: Candidate?,
  center: Int,
  grid: Grid,
  windows: Windows,
  taken: [Candidate],
) -> Bool {
  is_around(leader, center, grid, windows) and every rival: Candidate {
    not (rival.center == center
      and rival.is_open(grid, windows, taken)
      and rival.score > score_of(leader))
  }
}

spec fn are_running_totals(before: [Running], places: [Int], grid: Grid) -> Bool {
  before.size == grid.period_count + 1 and every end, running in before {
    running.events == places.sum(place => grid.span_sum(grid.counts, place, 0, end))
      and running.weight == places.sum(place => grid.span_sum(grid.weights, place, 0, end))
  }
}

spec fn is_taken(place: Int, period: Int, taken: [Candidate]) -> Bool {
  any other in taken {
    other.places.has(place) and other.start <= period < other.end
  }
}

spec fn taken_in(before: [Running], period: Int) -> Int {
  if 0 <= period < before.size - 1 {
    before[period + 1].taken_cells - before[period].taken_cells
  } else {
    0
  }
}

// The count of taken cells never falls, and it only rises in a period where one of the places is
// taken.
spec fn counts_taken_cells(before: [Running], places: [Int], taken: [Candidate]) -> Bool {
  every period in 0..before.size - 1 {
    taken_in(before, period) >= 0
      and (taken_in(before, period) > 0) == any place in places { is_taken(place, period, taken) }
  }
}

spec fn allows(spans: Spans, start: Int, end: Int) -> Bool {
  0 <= start
    and end <= spans.period_count
    and spans.limits.min_periods <= end - start <= spans.limits.max_periods
    and (not spans.limits.ongoing_only or end == spans.period_count)
}

// The span has a taken cell or too few events, or it scores no more than `top`.
spec fn is_settled(
  top: F64,
  before: [Running],
  start: Int,
  end: Int,
  spans: Spans,
  total: Total,
) -> Bool {
  0 <= start <= end < before.size
    and (before[end].taken_cells > before[start].taken_cells or every tally: Tally {
      if tally.events == before[end].events - before[start].events
          and tally.weight == before[end].weight - before[start].weight
          and tally.events >= spans.limits.min_events {
        not (score(tally, total) > top)
      }
    })
}

// Every allowed span whose end is below `next_end` is settled.
spec fn are_settled(
  top: F64,
  before: [Running],
  next_end: Int,
  spans: Spans,
  total: Total,
) -> Bool {
  every end in 0..next_end {
    every start in 0..end {
      if allows(spans, start, end) { is_settled(top, before, start, end, spans, total) }
    }
  }
}

proof fn span_sums_subtract(grid: Grid, cells: [Int], places: [Int], start: Int, end: Int) {
  require cells.size == grid.place_count * grid.period_count, 0 <= start <= end <= grid.period_count
  require every place in places { 0 <= place < grid.place_count }
  claim places.sum(place => grid.span_sum(cells, place, start, end))
    == places.sum(place => grid.span_sum(cells, place, 0, end))
      - places.sum(place => grid.span_sum(cells, place, 0, start))

  prove every place in places {
    grid.span_sum(cells, place, start, end)
      == grid.span_sum(cells, place, 0, end) - grid.span_sum(cells, place, 0, start)
  }
}

proof fn the_best_leader_is_unbeaten(
  best: Candidate?,
  leaders: [Candidate?],
  grid: Grid,
  windows: Windows,
  taken: [Candidate],
) {
  require leaders.size == windows.around.size
  require every center, leader in leaders { leads(leader, center, grid, windows, taken) }
  require every leader in leaders { score_of(leader) <= score_of(best) }
  claim is_unbeaten(score_of(best), grid, windows, taken)

  prove every rival: Candidate {
    if rival.is_open(grid, windows, taken) {
      rival.center < leaders.size
        and leads(leaders[rival.center], rival.center, grid, windows, taken)
        and not (rival.score > score_of(best))
    }
  }
}

proof fn open_rivals_were_tried(
  top: F64,
  center: Int,
  size: Int,
  before: [Running],
  grid: Grid,
  windows: Windows,
  taken: [Candidate],
) {
  require windows.fit(grid),
    0 <= center < windows.around.size,
    0 <= size <= windows.around[center].nearest.size
  require are_running_totals(before, windows.around[center].nearest[..size], grid)
  require counts_taken_cells(before, windows.around[center].nearest[..size], taken)
  require are_settled(top, before, before.size, windows.spans, grid.total)
  claim every rival: Candidate {
    if rival.center == center
        and rival.places.size == size
        and rival.is_open(grid, windows, taken) {
      not (rival.score > top)
    }
  } by {
    // The rival is this neighborhood over an allowed span with no taken cell, so it was scored.
    prove rival.places == windows.around[center].nearest[..size]
      and allows(windows.spans, rival.start, rival.end)
    prove every period in rival.start..rival.end { taken_in(before, period) == 0 }
    span_sums_subtract(grid, grid.weights, rival.places, rival.start, rival.end)
    prove is_settled(top, before, rival.start, rival.end, windows.spans, grid.total)
  }
}
