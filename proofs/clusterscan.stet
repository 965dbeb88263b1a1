// Lemmas that restate what the search found in terms of the caller's own tables and distances.

part of clusterscan

proof fn candidates_match_the_input(
  candidates: [Candidate],
  counts: [List<Int>],
  distance: pure fn(Int, Int) -> F64,
  map: Grid,
  allowed: Windows,
) {
  require map.has_rows(counts), allowed.fit(map)
  require every each in allowed.around { each.has_only_discs(counts.size, distance) }
  require every found in candidates { found.is_valid(map, allowed) }
  claim every found in candidates { found.is_allowed(allowed.spans) }
  claim every found in candidates { are_distinct_places(found.places, counts.size) }
  claim every found in candidates { is_disc(found.places, found.radius, counts.size, distance) }
  claim every found in candidates {
    found.tally.events == events_in(counts, found.places, found.start, found.end)
  }

  prove every found in candidates {
    found.is_allowed(allowed.spans) and found.is_a_neighborhood(allowed)
  }

  prove every found in candidates { are_distinct_places(found.places, counts.size) }
  prove every found in candidates {
    found.tally.events == events_in(counts, found.places, found.start, found.end)
  } by {
    rows_hold_the_tally(counts, map, found.places, found.start, found.end, found.tally)
  }
}
