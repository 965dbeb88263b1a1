// What a caller sees when clusters need a least number of events.

import clusterscan { AllowFor, Cluster, Limits, Report, scan }
import random
import sim
import tasks

const mileposts = [0.0, 1.0, 3.0, 7.0]

fn miles_apart(a: Int, b: Int) -> F64 { (mileposts[a] - mileposts[b]).abs() }

fn on_the_road(
  counts: [List<Int>],
  levels: [List<F64>],
  limits: Limits,
  allow_for: AllowFor = :nothing,
  simulations: Size = 19,
  max_clusters: Size = 10,
) -> Report {
  var rng = random.new(1)
  scan(counts, levels, miles_apart, limits, edit rng, simulations, max_clusters, allow_for)
}

fn at_least(min_events: Int) -> Limits { Limits { max_places: 1, min_events } }

fn summary(cluster: Cluster) -> Text {
  window = "{cluster.places} in {cluster.first_period} to {cluster.last_period}"
  "{window}: {cluster.observed} for {cluster.expected.to_fixed(2)}, score {cluster.score.to_fixed(4)}"
}

// Four districts of very different sizes.
const bursts: List<List<Int>> = [[2], [6], [9], [3]]
const pipes: List<List<F64>> = [[1.0], [49.0], [50.0], [100.0]]

test "clusters with too few events are left out, and exactly the least is enough" {
  first = "[0] in 0 to 0: 2 for 0.10, score 4.1852"
  second = "[2] in 0 to 0: 9 for 5.00, score 1.8784"
  third = "[1] in 0 to 0: 6 for 4.90, score 0.1562"
  for limits in [Limits { max_places: 1 }, at_least(2)] {
    expect on_the_road(bursts, pipes, limits).clusters.map(summary) == [first, second, third]
  }

  expect on_the_road(bursts, pipes, at_least(each(3, 6))).clusters.map(summary) == [second, third]
  expect on_the_road(bursts, pipes, at_least(each(7, 9))).clusters.map(summary) == [second]
}

test "the least changes no cell's expected events" {
  expect on_the_road(bursts, pipes, at_least(each(1, 2, 3, 6, 7, 9, 21))).expected
    == [[0.1], [4.9], [5.0], [10.0]]
}

test "a window with too few events takes no room in the list" {
  expect on_the_road(bursts, pipes, at_least(3), max_clusters: 1).clusters.map(summary)
    == ["[2] in 0 to 0: 9 for 5.00, score 1.8784"]
}

test "a least that nothing reaches gives no clusters, and isn't refused" {
  least = each(10, 21, (1 << 53) + 1, Int.max_value())
  expect on_the_road(bursts, pipes, at_least(least)).clusters.is_empty()
}

test "the least is exact at 2^53 events, on simulated maps too" {
  all = 1 << 53

  // The second place is so small that most simulated maps have every event in the first.
  levels: List<List<F64>> = [[1.0], [1e-17]]
  reached = on_the_road([[all], [0]], levels, at_least(all))
  expect reached.clusters.map(cluster => cluster.observed) == [all]
  expect reached.simulated_scores.has(reached.clusters[0].score)

  missed = on_the_road([[all], [0]], levels, at_least(each(all + 1, all + 2, Int.max_value())))
  expect missed.clusters.is_empty() and missed.simulated_scores == List.filled(19, 0.0)
}

test "a least below 1 is the caller's bug" {
  least = each(0, -1)
  sim.allow_panics(1)
  expect tasks.isolated(() => at_least(least)) fails tasks.StopReport { .. }
}

test "events are counted over all of a cluster's places" {
  expect on_the_road(bursts, pipes, Limits { max_places: 2, min_events: 10 }).clusters.map(summary)
    == ["[2, 1] in 0 to 0: 15 for 9.90, score 2.7172"]
}

test "a window with too few events doesn't hide a weaker one around it" {
  counts: List<List<Int>> = [[3, 1, 1, 0], [1, 1, 1, 2]]
  levels = [List.filled(4, 1.0), List.filled(4, 4.0)]
  limits = Limits { max_places: 1, max_periods: 2 }
  expect on_the_road(counts, levels, limits).clusters.map(summary)
    == ["[0] in 0 to 0: 3 for 0.50, score 3.2376", "[0] in 1 to 2: 2 for 1.00, score 0.4440"]
  expect on_the_road(counts, levels, Limits { ..limits, min_events: 4 }).clusters.map(summary)
    == ["[0] in 0 to 1: 4 for 1.00, score 3.1124"]
}

test "the least holds under places" {
  report = on_the_road([[4, 0], [1, 3]], [[1.0, 3.0], [1.0, 1.0]], at_least(4), :places)
  expect report.clusters.map(summary) == ["[0] in 0 to 0: 4 for 1.00, score 3.3067"]
}

test "the least holds under periods" {
  levels: List<List<F64>> = [[1.0, 1.0, 0.0], [2.0, 3.0, 0.0]]
  report = on_the_road([[3, 2, 0], [0, 6, 0]], levels, at_least(4), :periods)
  expect report.clusters.map(summary) == ["[0] in 0 to 1: 5 for 3.00, score 0.8280"]
}

test "the least holds under both" {
  counts: List<List<Int>> = [[4, 1], [0, 5]]
  expect on_the_road(counts, [], at_least(5), :both).clusters.map(summary)
    == ["[1] in 1 to 1: 5 for 3.00, score 0.8718"]
  expect on_the_road(counts, [], at_least(6), :both).clusters.is_empty()
}

test "a simulated window with too few events doesn't count against a cluster" {
  // One or two events in the small place would outscore this cluster, on over a quarter of maps.
  // Three events land in the same place with odds of 0.1^3 + 0.9^3.
  report = on_the_road([[0], [3]], [[1.0], [9.0]], at_least(3), simulations: 20_000)
  expect report.clusters.size == 1 and (report.clusters[0].probability - 0.73).abs() < 0.013
}

test "on quiet maps of rare events, a least leaves small probabilities as rare as they say" {
  set_time_limit(120s)
  var rng = random.new(4)
  levels = List.filled_by(4, place => List.filled_by(5, _ => 3.0.powi(place) * (0.5 + rng.float())))
  probabilities = List.filled_by(1000, _ => {
    // The events are dropped one by one, so as not to rely on the package's own simulation.
    var counts = List.filled(4, List.filled(5, 0))
    for _ in 0..30 {
      cell = rng.weighted(levels.flatten()) else panic("the levels are positive")
      counts[cell / 5][cell % 5] += 1
    }

    report =
      scan(counts, levels, miles_apart, Limits { max_places: 2, min_events: 8 }, edit rng, 19)
    report.clusters.first()?.probability else 1.0
  })

  // These allow three standard errors either way.
  expect 29 <= probabilities.count(p => p <= 0.05) <= 71
  expect 453 <= probabilities.count(p => p <= 0.5) <= 547
}
