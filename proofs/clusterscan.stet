// Lemmas that restate what the search found in terms of the caller's own tables and distances.

part of clusterscan

proof fn candidates_match_the_input(
  candidates: [Candidate],
  counts: [List<Int>],
  distance: pure fn(Int, Int) -> F64,
  grid: Grid,
  windows: Windows,
) {
  require grid.has_rows(counts), windows.fit(grid)
  require every each in windows.around { each.has_only_discs(counts.size, distance) }
  require every found in candidates { found.is_valid(grid, windows) }
  claim every found in candidates { found.is_allowed(windows.spans) }
  claim every found in candidates { are_distinct_places(found.places, counts.size) }
  claim every found in candidates { is_disc(found.places, found.radius, counts.size, distance) }
  claim every found in candidates {
    found.tally.events == events_in(counts, found.places, found.start, found.end)
  }

  prove every found in candidates {
    found.is_allowed(windows.spans) and found.is_a_neighborhood(windows)
  }

  prove every found in candidates { are_distinct_places(found.places, counts.size) }
  prove every found in candidates {
    found.tally.events == events_in(counts, found.places, found.start, found.end)
  } by {
    rows_hold_the_tally(counts, grid, found.places, found.start, found.end, found.tally)
  }
}

proof fn candidates_are_not_held_fixed(candidates: [Candidate], grid: Grid, windows: Windows) {
  require every found in candidates {
    found.is_valid(grid, windows)
      and found.score > 0.0
      and are_distinct_places(found.places, grid.place_count)
  }

  require windows.fit(grid)
  claim every found in candidates {
    if grid.allow_for is :places | :both { found.end - found.start < grid.period_count }
  } by {
    whole_places_are_even(grid, found.places, found.start, found.end, found.tally)
  }

  claim every found in candidates {
    if grid.allow_for is :periods | :both { found.places.size < grid.place_count }
  } by {
    whole_periods_are_even(grid, found.places, found.start, found.end, found.tally)
  }
}
