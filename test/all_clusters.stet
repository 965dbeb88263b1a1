// Checks that each cluster costs only what's around it, however large the map.

import clusterscan { AllowFor, Limits }
import random
import ./support/scans { Scan, counts_by }

fn list_a_checkerboard() {
  ten = Scan {
    counts: counts_by(5000, 52, (place, period) => (place + period) % 2),
    limits: Limits { max_places: 1, max_radius: 0.0, max_periods: 1 },
    simulations: 16,
  }

  clusters = Scan { ..ten, max_clusters: 1_000_000 }.run_within(2, ten, "every cluster").clusters
  if clusters.size != 5000 * 26 { panic("there should be a cluster for each event") }

  for at, found in clusters {
    place = at / 26
    if (found.places, found.first_period) != ([place], 2 * (at % 26) + 1 - place % 2)
        or found.score.to_fixed(4) != "0.1931" {
      panic("the clusters should tie, and so go by place and then by period")
    }
  }
}

// Listing all of a map's clusters costs a few searches of it, whichever way the map is large.
fn list_any_map(places: Size, periods: Size, limits: Limits, seed: u64) {
  var rng = random.new(seed)
  most = [1, 6, 1000][rng.below(3)]
  ten = Scan {
    counts: counts_by(places, periods, (_, _) => rng.between(0, most)),
    spots: List.filled_by(places, _ => (rng.float(), rng.float())),
    limits,
    simulations: 0,
    allow_for: AllowFor.all[rng.below(4)],
  }

  what = "the clusters of {places} places and {periods} periods, with seed {seed}"
  _ = Scan { ..ten, max_clusters: places * periods }.run_within(4, ten, what)
}

fn main() {
  for round in 0..3 {
    seed = u64(round)
    list_any_map(4, 20_000, Limits { max_places: 3, max_periods: 4 }, seed)
    list_any_map(3000, 40, Limits { max_places: 5, max_radius: 0.03, max_periods: 4 }, seed)
    list_any_map(4, 1000, Limits { max_places: 3 }, seed)
    list_any_map(500, 1000, Limits { max_places: 40, max_periods: 2, ongoing_only: true }, seed)
  }

  list_a_checkerboard()
}
