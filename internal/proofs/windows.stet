// Why growing a center's neighborhoods leaves none out.

part of windows

proof fn no_disc_is_left_out(
  around: Surroundings,
  others: [Neighbor],
  center: Int,
  place_count: Int,
  distance: pure fn(Int, Int) -> F64,
  limits: Limits,
) {
  require are_neighbors(others, center, place_count, distance, limits.max_radius)
  require any neighborhood in around.neighborhoods { neighborhood.size == 1 }
  require ends_every_tie(around.neighborhoods, others, min(others.size, limits.max_places - 1))
  claim around.has_every_disc(center, place_count, distance, limits)

  prove every places: List<Int> {
    every radius: F64 {
      if is_allowed_disc(places, radius, place_count, distance, limits) and places[0] == center {
        has_radius(around.neighborhoods, radius)
      }
    }
  } by {
    if others.find_last_where(neighbor => neighbor.distance == radius) is some(last) {
      // The disc holds every neighbor up to the last at its radius, so those are within the size
      // limit.
      prove every neighbor in others[..last + 1] {
        places.has(neighbor.place) and neighbor.place != center
      }

      pigeonhole(others[..last + 1], neighbor => Int(neighbor.place), places[1..])
    }
  }
}
