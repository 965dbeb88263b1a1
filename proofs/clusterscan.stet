// Lemmas that restate what the search found in terms of the caller's own tables and distances.

part of clusterscan

proof fn candidates_match_the_input(
  candidates: [Candidate],
  counts: [List<Int>],
  distance: pure fn(Int, Int) -> F64,
  map: Grid,
  allowed: Windows,
) {
  require map.has_rows(counts), allowed.fit(map)
  require every each in allowed.around { each.has_only_discs(counts.size, distance) }
  require every found in candidates { found.is_valid(map, allowed) }
  claim every found in candidates { found.is_allowed(allowed.spans) }
  claim every found in candidates { are_distinct_places(found.places, counts.size) }
  claim every found in candidates { is_disc(found.places, found.radius, counts.size, distance) }
  claim every found in candidates {
    found.tally.events == events_in(counts, found.places, found.start, found.end)
  }

  prove every found in candidates {
    found.is_allowed(allowed.spans) and found.is_a_neighborhood(allowed)
  }

  prove every found in candidates { are_distinct_places(found.places, counts.size) }
  prove every found in candidates {
    found.tally.events == events_in(counts, found.places, found.start, found.end)
  } by {
    rows_hold_the_tally(counts, map, found.places, found.start, found.end, found.tally)
  }
}

proof fn candidates_are_not_held_fixed(candidates: [Candidate], map: Grid, allowed: Windows) {
  require every found in candidates {
    found.is_valid(map, allowed)
      and found.score > 0.0
      and are_distinct_places(found.places, map.place_count)
  }

  require allowed.fit(map)
  claim every found in candidates {
    if map.allow_for is :places | :both { found.end - found.start < map.period_count }
  } by {
    whole_places_are_even(map, found.places, found.start, found.end, found.tally)
  }

  claim every found in candidates {
    if map.allow_for is :periods | :both { found.places.size < map.place_count }
  } by {
    whole_periods_are_even(map, found.places, found.start, found.end, found.tally)
  }
}
