// The same random numbers give the same answers, to the last digit.

import clusterscan { Limits }
import random
import /test/support/scans { Scan }

test "the same random numbers give the same report, and later ones give other maps" {
  town = Scan {
    counts: [[30, 41], [52, 33]],
    levels: [[1.0, 1.1], [1.2, 1.3]],
    limits: Limits { max_places: 2 },
    simulations: 20,
  }

  var rng = random.new(5), twin = random.new(5)
  first = town.run_with(edit rng)
  expect town.run_with(edit twin) == first
  expect town.run_with(edit rng).simulated_scores != first.simulated_scores
}

// Callers rely on these digits, so a failure here means that the code has to change.
test "a seed gives the answers that it always has" {
  report = Scan {
    counts: [[3, 0, 14], [250, 310, 190], [7, 1, 9]],
    levels: [[0.3, 0.0, 0.7], [21.0, 29.5, 20.1], [0.9, 0.2, 0.4]],
    limits: Limits { max_places: 2 },
    simulations: 3,
    max_clusters: 2,
  }.run(seed: 11)

  expect report.simulated_scores == [0.38471720765018247, 1.2840670297528776, 1.4663189939748127]
  expect report.clusters.map(found => (found.expected, found.excess, found.score)) == [
    (7.507523939808482, 6.49247606019152, 2.258865312695965),
    (4.290013679890562, 4.70998632010944, 1.9726800954199621),
  ]
}
