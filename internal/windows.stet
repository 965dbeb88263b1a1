// The windows that a search looks through. A window is a neighborhood over a span of periods.

import parallel
import ./problem { Problem }

pub type Positive = Int where it >= 1

// Which windows may be reported as clusters.
pub data Limits {
  // The most places in a cluster.
  max_places: Positive,
  // The farthest that a cluster's places may be from its center.
  max_radius: F64 = F64.infinity(),
  min_periods: Positive = 1,
  max_periods: Positive = Int.max_value(),
  // Whether a cluster has to reach the last period, as when watching for a new outbreak.
  ongoing_only: Bool = false,
}

// A disc around a center, which holds the first `size` places of that center's `nearest`.
pub data Neighborhood { size: Size, radius: F64 }

// The neighborhoods that grow from one center, smallest first.
pub data Surroundings { nearest: List<Int>, neighborhoods: List<Neighborhood> }

// A span runs from its start up to its end, which it doesn't include.
pub type Spans { pub readonly period_count: Size, pub readonly limits: Limits }

pub type Windows { pub readonly around: List<Surroundings>, pub readonly spans: Spans }
  claim every each in @around { each.is_within(@spans.limits) }

pub spec fn Surroundings.is_within(self, limits: Limits) -> Bool {
  every neighborhood in @neighborhoods {
    1 <= neighborhood.size <= limits.max_places and neighborhood.radius <= limits.max_radius
  }
}

pub fn Windows.new(
  place_count: Size,
  period_count: Size,
  distance: pure fn(Int, Int) -> F64,
  limits: Limits,
) -> Windows {
  claim if succeeds {
    identical(result.spans.limits, limits) and result.spans.period_count == period_count
  }

  if limits.max_radius.is_nan() or limits.max_radius < 0.0 { fail Problem.bad_radius }
  if limits.min_periods > min(limits.max_periods, period_count) { fail Problem.no_time_span }

  around = parallel.filled_by(place_count, center => {
    grow(center, neighbors(center, place_count, distance, limits.max_radius), limits)
  })

  Windows { around, spans: Spans { period_count, limits } }
}

data Neighbor { place: Size, distance: F64 }

// The other places that are within reach of the center, nearest first.
fn neighbors(
  center: Size,
  place_count: Size,
  distance: pure fn(Int, Int) -> F64,
  max_radius: F64,
) -> List<Neighbor> {
  claim if succeeds {
    every neighbor in result { neighbor.distance <= max_radius }
  }

  var found = List<Neighbor>()
  for place in 0..place_count {
    if place == center { continue }
    away = distance(center, place)
    if away.is_nan() or away < 0.0 { fail Problem.bad_distance(center, place) }
    if away.is_finite() and away <= max_radius { found.push(Neighbor { place, distance: away }) }
  }

  found.sort_by(neighbor => neighbor.distance)
  found
}

// Places that are equally far away join together, so that their numbering doesn't decide which of
// them can be in a cluster.
fn grow(center: Size, others: [Neighbor], limits: Limits) -> Surroundings {
  proved require limits.max_radius >= 0.0
  proved require every neighbor in others { neighbor.distance <= limits.max_radius }
  claim result.is_within(limits)

  var nearest: List<Int> = [center]
  var neighborhoods: List<Neighborhood> = [Neighborhood { size: 1, radius: 0.0 }]
  for at, neighbor in others.first_items(limits.max_places - 1) {
    nearest.push(neighbor.place)
    is_tied = others.get(at + 1) is some(next) and next.distance == neighbor.distance
    if not is_tied {
      neighborhoods.push(Neighborhood { size: nearest.size, radius: neighbor.distance })
    }
  }

  Surroundings { nearest, neighborhoods }
}

// Every end from this one up to and including the number of periods is allowed.
pub fn Spans.first_end(self) -> Int {
  if @limits.ongoing_only { @period_count } else { @limits.min_periods }
}

// The allowed starts for an end are `first_start(end)..=last_start(end)`.
pub fn Spans.first_start(self, end: Size) -> Size { max(0, end - @limits.max_periods) }

pub fn Spans.last_start(self, end: Size) -> Int { end - @limits.min_periods }
