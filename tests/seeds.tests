// The same random numbers give the same answers, to the last digit.

import clusterscan { AllowFor, Limits }
import random
import /test/support/scans { Scan }

test "the same random numbers give the same report, and later ones give other maps" {
  town = Scan {
    counts: [[30, 41], [52, 33]],
    levels: [[1.0, 1.1], [1.2, 1.3]],
    limits: Limits { max_places: 2 },
    simulations: 20,
  }

  var rng = random.new(5), twin = random.new(5)
  first = town.run_with(edit rng)
  expect town.run_with(edit twin) == first
  expect town.run_with(edit rng).simulated_scores != first.simulated_scores
}

// Callers rely on these digits, so a failure here means that the code has to change.
test "a seed gives the answers that it always has" {
  report = Scan {
    counts: [[3, 0, 14], [250, 310, 190], [7, 1, 9]],
    levels: [[0.3, 0.0, 0.7], [21.0, 29.5, 20.1], [0.9, 0.2, 0.4]],
    limits: Limits { max_places: 2 },
    simulations: 3,
    max_clusters: 2,
  }.run(seed: 11)

  expect report.simulated_scores == [0.38471720765018247, 1.2840670297528776, 1.4663189939748127]
  expect report.clusters.map(found => (found.expected, found.excess, found.score)) == [
    (7.507523939808482, 6.49247606019152, 2.258865312695965),
    (4.290013679890562, 4.70998632010944, 1.9726800954199621),
  ]
}

table over_any_span(allow_for: AllowFor) -> List<F64> {
  :nothing => [2.1586332085959268, 2.950587828649529]
  :places  => [2.030761582117284, 1.377461775338476]
  :periods => [2.189076752712497, 1.9817296439586811]
  :both    => [2.220228456248448, 2.2589411722411086]
}

table over_the_last_two_periods(allow_for: AllowFor) -> List<F64> {
  :nothing => [1.1486547621033154, 1.4218286780533453]
  :places  => [0.10332577706464521, 0.2241889193803784]
  :periods => [0.08862059156640233, 0.9230107158105537]
  :both    => [1.1242941377970181, 0.2442220825912412]
}

test "a seed's simulated scores are exact under each choice, with or without pooled periods" {
  allow_for = each(AllowFor.all)
  town = Scan {
    counts: [[3, 0, 14, 2, 6], [250, 310, 190, 240, 260], [7, 1, 9, 4, 12]],
    levels: [[1.0, 0.0, 3.0, 1.0, 2.0], [21.0, 30.0, 20.0, 25.0, 22.0], [1.0, 2.0, 1.0, 1.0, 3.0]],
    limits: Limits { max_places: 2 },
    simulations: 2,
    allow_for,
  }

  expect town.run(seed: 11).simulated_scores == over_any_span(allow_for)

  watch = Scan { ..town, limits: Limits { max_places: 2, max_periods: 2, ongoing_only: true } }
  expect watch.run(seed: 11).simulated_scores == over_the_last_two_periods(allow_for)
}
