// The windows that a search looks through. A window is a neighborhood over a span of periods.

part proofs/windows

import parallel
import ./discs {
  are_distinct_places, are_valid_distances, can_measure_from, is_disc, is_in_reach, measured,
}
import ./grid { Grid }
import ./problem { Problem }

pub type Positive = Int where it >= 1

// Which windows may be reported as clusters.
pub data Limits {
  // The most places in a cluster.
  max_places: Positive,
  // The farthest that a cluster's places may be from its center.
  max_radius: F64 = F64.infinity(),
  min_periods: Positive = 1,
  max_periods: Positive = Int.max_value(),
  // Whether a cluster has to reach the last period, as when watching for a new outbreak.
  ongoing_only: Bool = false,
  // The fewest observed events in a cluster, over all of its places and periods.
  min_events: Positive = 1,
}

// A disc around a center, which holds the first `size` places of that center's `nearest`.
pub data Neighborhood { size: Size, radius: F64 }

// The neighborhoods that grow from one center, smallest first.
pub data Surroundings { nearest: List<Int>, neighborhoods: List<Neighborhood> }

// A span runs from its start up to its end, which it doesn't include.
pub type Spans { pub readonly period_count: Size, pub readonly limits: Limits }

pub type Windows { pub readonly around: List<Surroundings>, pub readonly spans: Spans }
  claim every each in @around { each.is_within(@spans.limits) }
  claim every center, each in @around { each.is_nested_around(center, @around.size) }

// A pub function spells this out in a plain `require`. A `proved require` there would make every
// program that imports the package prove its claims again.
pub spec fn Windows.fit(self, grid: Grid) -> Bool {
  @around.size == grid.place_count and @spans.period_count == grid.period_count
}

pub spec fn Surroundings.is_within(self, limits: Limits) -> Bool {
  every neighborhood in @neighborhoods {
    1 <= neighborhood.size <= limits.max_places and neighborhood.radius <= limits.max_radius
  }
}

// The center comes first, no place is listed twice, and each neighborhood adds to the one before.
pub spec fn Surroundings.is_nested_around(self, center: Int, place_count: Int) -> Bool {
  @nearest.size > 0
    and @nearest[0] == center
    and are_distinct_places(@nearest, place_count)
    and (every neighborhood in @neighborhoods { 1 <= neighborhood.size <= @nearest.size })
    and are_growing(@neighborhoods)
}

spec fn are_growing(neighborhoods: [Neighborhood]) -> Bool {
  every j in 0..neighborhoods.size {
    every i in 0..j { neighborhoods[i].size < neighborhoods[j].size }
  }
}

pub spec fn Surroundings.has_only_discs(
  self,
  place_count: Int,
  distance: pure fn(Int, Int) -> F64,
) -> Bool {
  every neighborhood in @neighborhoods {
    neighborhood.size <= @nearest.size
      and is_disc(@nearest[..neighborhood.size], neighborhood.radius, place_count, distance)
  }
}

// The center alone is a neighborhood, and so is every larger disc around it that's within the
// limits.
pub spec fn Surroundings.has_every_disc(
  self,
  center: Int,
  place_count: Int,
  distance: pure fn(Int, Int) -> F64,
  limits: Limits,
) -> Bool {
  opaque

  (any neighborhood in @neighborhoods { neighborhood.size == 1 }) and every places: List<Int> {
    every radius: F64 {
      if is_allowed_disc(places, radius, place_count, distance, limits) and places[0] == center {
        has_radius(@neighborhoods, radius)
      }
    }
  }
}

// A disc of more than one place, that's within the limits.
spec fn is_allowed_disc(
  places: [Int],
  radius: F64,
  place_count: Int,
  distance: pure fn(Int, Int) -> F64,
  limits: Limits,
) -> Bool {
  1 < places.size <= limits.max_places
    and radius <= limits.max_radius
    and are_distinct_places(places, place_count)
    and is_disc(places, radius, place_count, distance)
}

spec fn has_radius(neighborhoods: [Neighborhood], radius: F64) -> Bool {
  any neighborhood in neighborhoods { neighborhood.size > 1 and neighborhood.radius == radius }
}

pub spec fn are_valid_limits(limits: Limits, period_count: Int) -> Bool {
  limits.max_radius >= 0.0
    and limits.min_periods <= limits.max_periods
    and limits.min_periods <= period_count
}

pub fn Windows.new(
  place_count: Size,
  period_count: Size,
  distance: pure fn(Int, Int) -> F64,
  limits: Limits,
) -> Windows {
  claim succeeds
    == (are_valid_limits(limits, period_count) and are_valid_distances(distance, place_count))

  claim if succeeds {
    identical(result.spans.limits, limits) and result.spans.period_count == period_count
  }

  claim if succeeds {
    result.around.size == place_count
      and every each in result.around { each.has_only_discs(place_count, distance) }
  }

  claim if succeeds {
    every center, each in result.around {
      each.has_every_disc(center, place_count, distance, limits)
    }
  }

  if limits.max_radius.is_nan() or limits.max_radius < 0.0 { fail Problem.bad_radius }
  if limits.min_periods > min(limits.max_periods, period_count) { fail Problem.no_time_span }

  around = parallel.filled_by(place_count, center => {
    surroundings(center, place_count, distance, limits)
  })

  // The prover only carries the passes' claims out of the loop when it's asked for each.
  prove around.size == place_count
  prove every each in around { each.is_within(limits) }
  prove every center, each in around { each.is_nested_around(center, place_count) }
  prove every each in around { each.has_only_discs(place_count, distance) }
  prove every center, each in around { each.has_every_disc(center, place_count, distance, limits) }
  Windows { around, spans: Spans { period_count, limits } }
}

fn surroundings(
  center: Size,
  place_count: Size,
  distance: pure fn(Int, Int) -> F64,
  limits: Limits,
) -> Surroundings {
  // As a `proved require`, this would fail where an importer proves the parallel loop that calls
  // it.
  require center < place_count, limits.max_radius >= 0.0
  claim succeeds == can_measure_from(center, distance, place_count)
  claim if succeeds { result.is_within(limits) }
  claim if succeeds { result.is_nested_around(center, place_count) }
  claim if succeeds { result.has_only_discs(place_count, distance) }
  claim if succeeds { result.has_every_disc(center, place_count, distance, limits) }

  others = neighbors(center, place_count, distance, limits.max_radius)
  around = grow(center, others, limits)

  // The others are sorted and no tie is split, so no place within a radius is left out.
  prove every neighborhood in around.neighborhoods {
    every at, neighbor in others {
      if neighborhood.size > 1 and neighbor.distance <= neighborhood.radius {
        at + 1 < neighborhood.size and around.nearest[..neighborhood.size][at + 1] == neighbor.place
      }
    }
  }

  proof no_disc_is_left_out(around, others, center, place_count, distance, limits)
  around
}

data Neighbor { place: Size, distance: F64 }

spec fn are_neighbors(
  others: [Neighbor],
  center: Int,
  place_count: Int,
  distance: pure fn(Int, Int) -> F64,
  max_radius: F64,
) -> Bool {
  (every neighbor in others {
    neighbor.place < place_count
      and neighbor.place != center
      and neighbor.distance == measured(distance, center, neighbor.place)
      and is_in_reach(neighbor.distance, max_radius)
  })
    and (every j in 0..others.size {
      every i in 0..j {
        others[i].place != others[j].place and others[i].distance <= others[j].distance
      }
    })
    and every place in 0..place_count {
      if place != center and is_in_reach(measured(distance, center, place), max_radius) {
        any neighbor in others { neighbor.place == place }
      }
    }
}

// The other places that are within reach of the center, nearest first.
fn neighbors(
  center: Size,
  place_count: Size,
  distance: pure fn(Int, Int) -> F64,
  max_radius: F64,
) -> List<Neighbor> {
  claim if succeeds {
    are_neighbors(result, center, place_count, distance, max_radius)
  }

  claim succeeds == can_measure_from(center, distance, place_count)

  var found = List<Neighbor>()
  for place in 0..place_count {
    invariant every neighbor in found { neighbor.place < place }
    invariant found.all_distinct(neighbor => neighbor.place)
    invariant every other in 0..place {
      if other != center and is_in_reach(measured(distance, center, other), max_radius) {
        any neighbor in found { neighbor.place == other }
      }
    }

    if place == center { continue }
    away = distance(center, place)
    prove identical(away, measured(distance, center, place))
    if away.is_nan() or away < 0.0 { fail Problem.bad_distance(center, place) }
    if away.is_finite() and away <= max_radius { found.push(Neighbor { place, distance: away }) }
  }

  spec unsorted = found
  found.sort_by(neighbor => neighbor.distance)
  proof permutation_distinct(found, unsorted, neighbor => neighbor.place)
  found
}

// Places that are equally far away join together, so that their numbering doesn't decide which of
// them can be in a cluster.
fn grow(center: Size, others: [Neighbor], limits: Limits) -> Surroundings {
  proved require limits.max_radius >= 0.0
  proved require every neighbor in others { neighbor.distance <= limits.max_radius }
  claim result.is_within(limits)
  claim 1 <= result.nearest.size <= others.size + 1 and result.nearest[0] == center
  claim every i in 1..result.nearest.size { result.nearest[i] == others[i - 1].place }
  claim are_growing(result.neighborhoods)

  claim every neighborhood in result.neighborhoods {
    neighborhood.size <= result.nearest.size and ends_a_tie(neighborhood, others)
  }

  claim any neighborhood in result.neighborhoods { neighborhood.size == 1 }
  claim ends_every_tie(result.neighborhoods, others, min(others.size, limits.max_places - 1))

  var nearest: List<Int> = [center]
  var neighborhoods: List<Neighborhood> = [Neighborhood { size: 1, radius: 0.0 }]
  for at, neighbor in others.first_items(limits.max_places - 1) {
    nearest.push(neighbor.place)
    is_tied = others.get(at + 1) is some(next) and next.distance == neighbor.distance
    if not is_tied {
      neighborhoods.push(Neighborhood { size: nearest.size, radius: neighbor.distance })
    }
  }

  Surroundings { nearest, neighborhoods }
}

// The radius is that of the neighborhood's last place, and the next place is at another distance.
spec fn ends_a_tie(neighborhood: Neighborhood, others: [Neighbor]) -> Bool {
  if neighborhood.size <= 1 { return neighborhood.radius == 0.0 }

  last = neighborhood.size - 2
  last < others.size
    and neighborhood.radius == others[last].distance
    and (last + 1 == others.size or others[last + 1].distance != neighborhood.radius)
}

// There's a neighborhood for each tie that ends among the first `count` others.
spec fn ends_every_tie(neighborhoods: [Neighborhood], others: [Neighbor], count: Int) -> Bool {
  every at, neighbor in others {
    if at < count and (at + 1 == others.size or others[at + 1].distance != neighbor.distance) {
      has_radius(neighborhoods, neighbor.distance)
    }
  }
}

// Every end from this one up to and including the number of periods is allowed.
pub fn Spans.first_end(self) -> Int {
  if @limits.ongoing_only { @period_count } else { @limits.min_periods }
}

// How many periods are too early for any span. Only a search for ongoing clusters can have some.
pub fn Spans.early_periods(self) -> Size {
  claim if are_valid_limits(@limits, @period_count) {
    result == if @limits.ongoing_only { max(0, @period_count - @limits.max_periods) } else { 0 }
  }

  @first_start(@first_end())
}

// The same spans, on a map that has only the periods that they can reach.
pub fn Spans.without_early_periods(self) -> Spans {
  Spans { ..self, period_count: @period_count - @early_periods() }
}

// The allowed starts for an end are `first_start(end)..=last_start(end)`.
pub fn Spans.first_start(self, end: Size) -> Size { max(0, end - @limits.max_periods) }

pub fn Spans.last_start(self, end: Size) -> Int { end - @limits.min_periods }
