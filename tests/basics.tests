// What a caller sees from a plain scan, and from its defaults.

import clusterscan { AllowFor, Limits, Report, scan }
import random
import /test/support/scans { Scan, at_miles, counts_by, miles_apart }

test "a planted cluster is found, with its members and its excess" {
  report = Scan {
    counts: [[2, 2, 2, 2], [2, 12, 12, 2], [2, 12, 12, 2], [2, 2, 2, 2], [2, 2, 2, 2]],
    levels: List.filled(5, List.filled(4, 2.0)),
    spots: at_miles([0.0, 3.0, 4.0, 6.0, 9.0]),
    limits: Limits { max_places: 3 },
  }.run()

  [cluster] = report.clusters else panic("there should be one cluster")
  expect cluster.places == [1, 2] and cluster.radius == 1.0
  expect cluster.first_period == 1 and cluster.last_period == 2
  expect cluster.observed == 48 and cluster.expected == 16.0 and cluster.excess == 32.0
  expect (cluster.score - (48.0 * 3.0.ln() + 32.0 * 0.5.ln())).abs() < 1e-7
  expect cluster.probability == 0.001 and report.simulated_scores.size == 999
}

test "a lone event is no surprise, since every simulated map ties with it" {
  report = Scan {
    counts: counts_by(7, 3, (place, period) => Int(place == 4 and period == 1)),
    levels: List.filled(7, List.filled(3, 0.1)),
    limits: Limits { max_places: 3 },
    simulations: 50,
  }.run(seed: 2)

  expect report.clusters.map(cluster => cluster.probability) == [1.0]
}

test "a lone event is no surprise where every place expects the same, however that's split" {
  (usual, other) = each(([0.1, 0.1], [0.2, 0.0]), ([0.1, 0.2], [0.15, 0.15]))
  var levels: List<List<F64>> = List.filled(500, usual)
  var counts: List<List<Int>> = List.filled(500, [0, 0])
  (levels[7], counts[7]) = (other, [1, 0])

  limits = Limits { max_places: 1, min_periods: 2 }
  report = Scan { counts, levels, limits, simulations: 50 }.run()
  expect report.clusters.map(cluster => cluster.probability) == [1.0]
}

test "a probability that can be worked out by hand is matched" {
  // Three events land in the same one of four places once in 16 maps.
  report = Scan { counts: [[0], [3], [0], [0]], simulations: 19_999 }.run(seed: 3)
  expect (report.clusters[0].probability - 1.0 / 16.0).abs() < 0.005
}

test "by default, a scan allows for nothing, simulates 999 maps and reports the 10 strongest" {
  counts: List<List<Int>> = List.filled_by(12, place => [20 + place, 0])
  levels = List.filled(12, List.filled(2, 1.0))
  limits = Limits { max_places: 1 }
  var rng = random.new(9), twin = random.new(9)
  report = scan(counts, levels, miles_apart, limits, edit rng)
  all = Scan {
    counts,
    levels,
    limits,
    simulations: 999,
    max_clusters: 99,
    allow_for: :nothing,
  }.run_with(edit twin)

  expect all.clusters.size == 12
  expect report == Report { ..all, clusters: copy all.clusters[..10] }
}

test "by default, only the number of places is limited" {
  expect Limits { max_places: 2 } == Limits {
    max_places: 2,
    max_radius: F64.infinity(),
    min_periods: 1,
    max_periods: Int.max_value(),
    ongoing_only: false,
    min_events: 1,
  }
}

test "with no simulations every probability is 1, and with no clusters the maps are still searched" {
  var rng = random.new(10)
  town = Scan { counts: [[50, 0, 40]], levels: [[1.0, 9.0, 1.0]] }
  unjudged = Scan { ..town, simulations: 0 }.run_with(edit rng)
  expect unjudged.clusters.map(cluster => cluster.probability) == [1.0, 1.0]

  empty = Scan { ..town, simulations: 5, max_clusters: 0 }.run_with(edit rng)
  expect empty.clusters.is_empty() and empty.simulated_scores.any(best => best > 0.0)
}

test "a map with no events has no clusters" {
  (level, allow_for) = (each(0.0, 1.0), each(AllowFor.all))
  expect Scan { counts: [[0, 0]], levels: [[level, level]], simulations: 2, allow_for }.run(seed: 6)
    == Report { clusters: [], simulated_scores: [0.0, 0.0], expected: [[0.0, 0.0]] }
}
