// What a caller sees when a scan allows for places or periods that differ throughout.

import clusterscan { AllowFor, Cell, Cluster, Limits, scan }
import random
import sim
import tasks
import /test/support/scans { Scan, miles_apart, summaries, uneven_road }

const many = 20_000

// Whether a probability from many simulations is within four standard errors of the exact odds.
fn has_odds(cluster: Cluster, odds: F64) -> Bool {
  (cluster.probability - odds).abs() < 4.0 * (odds * (1.0 - odds) / F64(many)).sqrt()
}

fn are_close(table: [List<F64>], exact: [List<F64>]) -> Bool {
  cells = exact.flatten()
  table.map(row => row.size) == exact.map(row => row.size)
    and every at, cell in table.flatten() { (cell - cells[at]).abs() <= 1e-15 * cells[at] }
}

test "a place that's bad throughout is a cluster, unless places are allowed for" {
  counts: List<List<Int>> = [[30, 30, 30], [10, 10, 10], [5, 5, 5]]
  town = Scan { counts, spots: uneven_road, limits: Limits { max_places: 2 } }
  plain = town.run()
  expect plain.expected == List.filled(3, List.filled(3, 15.0))
  expect summaries(plain) == ["[0] in 0 to 2: 90 for 45.0000, score 31.1916"]

  for allow_for in [AllowFor.places, :both] {
    allowed = Scan { ..town, allow_for }.run()
    expect allowed.expected == counts.map(row => row.map(count => F64(count)))
    expect allowed.clusters.is_empty()
  }
}

test "under places, only the ratios within each place matter" {
  (first, second) = each(([1.0, 3.0], [1.0, 1.0]), ([1e-200, 3e-200], [1e200, 1e200]))
  levels: List<List<F64>> = [first, second]
  report = Scan { counts: [[4, 0], [1, 3]], levels, simulations: many, allow_for: :places }.run()
  expect are_close(report.expected, [[1.0, 3.0], [2.0, 2.0]])
  expect summaries(report)
    == ["[0] in 0 to 0: 4 for 1.0000, score 3.3067", "[1] in 1 to 1: 3 for 2.0000, score 0.3048"]
  expect has_odds(report.clusters[0], 1.0 / 256.0) and has_odds(report.clusters[1], 1481.0 / 2048.0)
}

test "under places, one period gives no clusters" {
  limits = Limits { max_places: 2 }
  report = Scan { counts: [[7], [1]], levels: [[0.1], [0.3]], limits, allow_for: :places }.run()
  expect report.clusters.is_empty()
}

test "a place with no events expects none, and can still be part of a cluster" {
  level = each(0.0, 5.0)
  report = Scan {
    counts: [[6, 0], [0, 0], [6, 0]],
    levels: [[1.0, 1.0], [level, level], [1.0, 1.0]],
    spots: uneven_road,
    limits: Limits { max_places: 3 },
    allow_for: :places,
  }.run()

  expect report.expected == [[3.0, 3.0], [0.0, 0.0], [3.0, 3.0]]
  expect report.clusters.map(cluster => cluster.places) == [[0, 1, 2]]
}

test "a place with one event is measured as finely beside 2^53 others as by itself" {
  counts: List<List<Int>> = [[(1 << 53) - 2, 0, 0], [0, 1, 0], [1, 0, 0]]
  levels: List<List<F64>> = [[1.0, 0.0, 0.0], [0.1, 0.1, 0.1], [1e-300, 1.0, 1e-20]]
  report = Scan { counts, levels, allow_for: :places }.run()
  expect are_close(report.expected[1..2], [List.filled(3, 1.0 / 3.0)])

  // A tiny level is rounded up, against its own place's total.
  expect [0, 2].all(period => 1e-19 < report.expected[2][period] < 1e-18)
  expect report.clusters.map(cluster => (cluster.places[0], cluster.first_period))
    == [(2, 0), (1, 1)]
  expect (report.clusters[1].score - (3.0.ln() - 2.0 / 3.0)).abs() < 1e-14
}

test "under periods, each period's events are shared by its own levels" {
  (small, large) = each((1.0, 1.0), (1e-200, 1e200))
  levels: List<List<F64>> = [[small, large, 0.0], [2.0 * small, 3.0 * large, 0.0]]
  counts: List<List<Int>> = [[3, 2, 0], [0, 6, 0]]
  report = Scan { counts, levels, simulations: many, allow_for: :periods }.run()
  expect report.expected == [[1.0, 2.0, 0.0], [2.0, 6.0, 0.0]]
  expect summaries(report) == ["[0] in 0 to 0: 3 for 1.0000, score 1.5107"]
  expect has_odds(report.clusters[0], 3677.0 / 32768.0)
}

test "events where a given level is zero are still refused, by name" {
  levels: List<List<F64>> = [[1.0, 1.0, 0.0], [2.0, 3.0, 0.0]]
  town = Scan { counts: [[3, 2, 1], [0, 6, 0]], levels, allow_for: each(:places, :periods) }
  expect town.run() fails :unexpected_events(Cell { place: 0, period: 2 })
}

test "a period with one event is measured as finely beside 2^53 others as by itself" {
  counts: List<List<Int>> = [[(1 << 53) - 2, 0, 1], [0, 1, 0], [0, 0, 0]]
  levels: List<List<F64>> = [[1.0, 0.1, 1e-300], [0.0, 0.1, 1.0], [0.0, 0.1, 1e-20]]
  report = Scan { counts, levels, allow_for: :periods }.run()
  expect report.expected.all(row => row[1] == 1.0 / 3.0)

  // A tiny level is rounded up, against its own period's total.
  expect [0, 2].all(place => 1e-19 < report.expected[place][2] < 1e-18)
  expect report.clusters.map(cluster => (cluster.places[0], cluster.first_period))
    == [(0, 2), (1, 1)]
}

test "under periods, one place gives no clusters" {
  report = Scan { counts: [[7, 1]], levels: [[0.1, 0.3]], allow_for: :periods }.run()
  expect report.clusters.is_empty()
}

test "under both, a cell expects its place's total times its period's, over all the events" {
  report = Scan { counts: [[4, 1], [0, 5]], simulations: many, allow_for: :both }.run()
  expect report.expected == [[2.0, 3.0], [2.0, 3.0]]
  expect summaries(report)
    == ["[0] in 0 to 0: 4 for 2.0000, score 1.0465", "[1] in 1 to 1: 5 for 3.0000, score 0.8718"]
  expect report.clusters.all(cluster => has_odds(cluster, 1.0 / 21.0))
}

test "under both, an ongoing cluster is found beside a place with no events" {
  counts: List<List<Int>> = [[2, 2, 9], [1, 1, 7], [10, 12, 6], [0, 0, 0]]
  limits = Limits { max_places: 2, ongoing_only: true }
  report = Scan { counts, spots: uneven_road, limits, allow_for: :both }.run()
  expect report.expected
    == [[3.38, 3.9, 5.72], [2.34, 2.7, 3.96], [7.28, 8.4, 12.32], [0.0, 0.0, 0.0]]
  expect summaries(report) == ["[0, 1] in 2 to 2: 16 for 9.6800, score 2.2439"]
}

test "under both, one place or one period gives no clusters" {
  limits = Limits { max_places: 2 }
  expect Scan { counts: [[7], [1]], limits, allow_for: :both }.run().clusters.is_empty()
  expect Scan { counts: [[7, 1]], allow_for: :both }.run().clusters.is_empty()
}

test "under both, levels aren't silently ignored" {
  sim.allow_panics(1)
  expect tasks.isolated(() => {
    var rng = random.new(1)
    scan([[1]], [[1.0]], miles_apart, Limits { max_places: 1 }, edit rng, allow_for: :both)
  }) fails tasks.StopReport { .. }
}

test "under both, trillions of events are shuffled" {
  trillion = 1_000_000_000_000
  report = Scan { counts: [[4 * trillion, trillion], [0, 5 * trillion]], allow_for: :both }.run()
  expect report.clusters.map(
    found => (found.places[0], found.first_period, found.expected, found.probability)
  ) == [(0, 0, 2e12, 0.001), (1, 1, 3e12, 0.001)]
  expect report.clusters.map(found => (found.score / 1e12).to_fixed(4)) == ["1.0465", "0.8718"]
}
