// Checks that each cluster costs only what's around it, however large the map.

import clusterscan { Limits }
import ./support/scans { Scan, on_a_road }

fn list_a_checkerboard() {
  limits = Limits { max_places: 1, max_radius: 0.0, max_periods: 1 }
  ten = Scan {
    ..on_a_road(5000, 52, limits, (place, period) => (place + period) % 2),
    simulations: 16,
  }

  clusters = Scan { ..ten, max_clusters: 1_000_000 }.run_within(2, ten, "every cluster").clusters
  if clusters.size != 5000 * 26 { panic("there should be a cluster for each event") }

  for at, found in clusters {
    place = at / 26
    if (found.places, found.first_period) != ([place], 2 * (at % 26) + 1 - place % 2)
        or found.score.to_fixed(4) != "0.1931" {
      panic("the clusters should tie, and so go by place and then by period")
    }
  }
}

fn main() { list_a_checkerboard() }
