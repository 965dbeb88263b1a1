// What a neighborhood is, going by the caller's own distances. Only claims use this.

pub spec fn are_distinct_places(places: [Int], place_count: Int) -> Bool {
  (every place in places { 0 <= place < place_count }) and every j in 0..places.size {
    every i in 0..j { places[i] != places[j] }
  }
}

// The caller's distance, or NaN if that call would panic. It's opaque so that the proofs don't
// depend on how a caller works its distances out.
pub spec fn measured(distance: pure fn(Int, Int) -> F64, from: Int, to: Int) -> F64 {
  opaque

  ask(distance, from, to) else F64.nan()
}

// To a proof, this is none if the call doesn't return.
fn ask(distance: pure fn(Int, Int) -> F64, from: Int, to: Int) -> F64? { distance(from, to) }

// No distance between two different places is negative or NaN.
pub spec fn are_valid_distances(distance: pure fn(Int, Int) -> F64, place_count: Int) -> Bool {
  every center in 0..place_count { can_measure_from(center, distance, place_count) }
}

pub spec fn can_measure_from(
  center: Int,
  distance: pure fn(Int, Int) -> F64,
  place_count: Int,
) -> Bool {
  every place in 0..place_count { place == center or measured(distance, center, place) >= 0.0 }
}

// The places are the first one alone, or it and all those within the radius of it. They're in order
// of distance, and the last is exactly at the radius.
pub spec fn is_disc(
  places: [Int],
  radius: F64,
  place_count: Int,
  distance: pure fn(Int, Int) -> F64,
) -> Bool {
  if places.size <= 1 { return radius == 0.0 }

  center = places[0]
  radius.is_finite()
    and radius == measured(distance, center, places[places.size - 1])
    and (every i in 1..places.size { measured(distance, center, places[i]) <= radius })
    and (every i in 2..places.size {
      measured(distance, center, places[i - 1]) <= measured(distance, center, places[i])
    })
    and every place in 0..place_count {
      if place != center and measured(distance, center, place) <= radius { places.has(place) }
    }
}

// Whether a place other than the center may be in that center's neighborhoods.
pub spec fn is_in_reach(away: F64, max_radius: F64) -> Bool {
  away.is_finite() and away <= max_radius
}
