// A function that takes a closure is only proved for the closures that it's given. This gives
// `scan` one that can return anything for any pair of places, so that its claims hold for all
// distances.

import random { Rng }
import ./clusterscan { AllowFor, Limits, Report, scan }
import ./internal/tables { events_in }

pub fn scan_any_distances(
  counts: [List<Int>],
  levels: [List<F64>],
  distances: [List<F64>],
  limits: Limits,
  edit rng: Rng,
  simulations: Size,
  max_clusters: Size,
  allow_for: AllowFor,
) -> Report {
  // No event is reported twice.
  claim if succeeds {
    every i, a in result.clusters {
      every j, b in result.clusters {
        every place in a.places {
          i == j
            or not b.places.has(place)
            or a.last_period < b.first_period
            or b.last_period < a.first_period
        }
      }
    }
  }

  // A cluster only has places that are on the map, each once, and none beyond `max_radius`.
  claim if succeeds {
    every cluster in result.clusters {
      every at, place in cluster.places {
        0 <= place < counts.size
          and not cluster.places[..at].has(place)
          and (at == 0 or look_up(distances, cluster.places[0], place) <= limits.max_radius)
      }
    }
  }

  // No crew is sent out for fewer events than the least, going by the caller's own counts.
  claim if succeeds {
    every cluster in result.clusters {
      events_in(counts, cluster.places, cluster.first_period, cluster.last_period + 1)
        >= limits.min_events
    }
  }

  scan(
    counts,
    levels,
    (from, to) => look_up(distances, from, to),
    limits,
    edit rng,
    simulations,
    max_clusters,
    allow_for,
  )
}

// This can't panic, so no claim has to assume that a distance exists.
fn look_up(distances: [List<F64>], from: Int, to: Int) -> F64 {
  distances.get(from)?.get(to) else F64.nan()
}
