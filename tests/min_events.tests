// What a caller sees when clusters need a least number of events.

import clusterscan { Limits }
import sim
import tasks
import /test/support/scans { Scan, summaries, uneven_road }

fn at_least(min_events: Int) -> Limits { Limits { max_places: 1, min_events } }

// Four districts of very different sizes.
fn districts(limits: Limits) -> Scan {
  Scan {
    counts: [[2], [6], [9], [3]],
    levels: [[1.0], [49.0], [50.0], [100.0]],
    spots: uneven_road,
    limits,
  }
}

test "clusters with too few events are left out, and exactly the least is enough" {
  first = "[0] in 0 to 0: 2 for 0.1000, score 4.1852"
  second = "[2] in 0 to 0: 9 for 5.0000, score 1.8784"
  third = "[1] in 0 to 0: 6 for 4.9000, score 0.1562"
  for limits in [Limits { max_places: 1 }, at_least(2)] {
    expect summaries(districts(limits).run()) == [first, second, third]
  }

  expect summaries(districts(at_least(each(3, 6))).run()) == [second, third]
  expect summaries(districts(at_least(each(7, 9))).run()) == [second]
}

test "the least changes no cell's expected events" {
  expect districts(at_least(each(1, 2, 3, 6, 7, 9, 21))).run().expected
    == [[0.1], [4.9], [5.0], [10.0]]
}

test "a window with too few events takes no room in the list" {
  expect summaries(Scan { ..districts(at_least(3)), max_clusters: 1 }.run())
    == ["[2] in 0 to 0: 9 for 5.0000, score 1.8784"]
}

test "a least that nothing reaches gives no clusters, and isn't refused" {
  least = each(10, 21, (1 << 53) + 1, Int.max_value())
  expect districts(at_least(least)).run().clusters.is_empty()
}

test "the least is exact at 2^53 events, on simulated maps too" {
  all = 1 << 53

  // The second place is so small that most simulated maps have every event in the first.
  town = Scan { counts: [[all], [0]], levels: [[1.0], [1e-17]], simulations: 19 }
  reached = Scan { ..town, limits: at_least(all) }.run()
  expect reached.clusters.map(cluster => cluster.observed) == [all]
  expect reached.simulated_scores.has(reached.clusters[0].score)

  missed = Scan { ..town, limits: at_least(each(all + 1, all + 2, Int.max_value())) }.run()
  expect missed.clusters.is_empty() and missed.simulated_scores == List.filled(19, 0.0)
}

test "a least below 1 is the caller's bug" {
  least = each(0, -1)
  sim.allow_panics(1)
  expect tasks.isolated(() => at_least(least)) fails tasks.StopReport { .. }
}

test "events are counted over all of a cluster's places" {
  expect summaries(districts(Limits { max_places: 2, min_events: 10 }).run())
    == ["[2, 1] in 0 to 0: 15 for 9.9000, score 2.7172"]
}

test "a window with too few events doesn't hide a weaker one around it" {
  counts: List<List<Int>> = [[3, 1, 1, 0], [1, 1, 1, 2]]
  levels: List<List<F64>> = [List.filled(4, 1.0), List.filled(4, 4.0)]
  limits = Limits { max_places: 1, max_periods: 2 }
  expect summaries(Scan { counts, levels, limits }.run())
    == ["[0] in 0 to 0: 3 for 0.5000, score 3.2376", "[0] in 1 to 2: 2 for 1.0000, score 0.4440"]
  expect summaries(Scan { counts, levels, limits: Limits { ..limits, min_events: 4 } }.run())
    == ["[0] in 0 to 1: 4 for 1.0000, score 3.1124"]
}

test "the least holds under places" {
  levels: List<List<F64>> = [[1.0, 3.0], [1.0, 1.0]]
  report = Scan { counts: [[4, 0], [1, 3]], levels, limits: at_least(4), allow_for: :places }.run()
  expect summaries(report) == ["[0] in 0 to 0: 4 for 1.0000, score 3.3067"]
}

test "the least holds under periods" {
  counts: List<List<Int>> = [[3, 2, 0], [0, 6, 0]]
  levels: List<List<F64>> = [[1.0, 1.0, 0.0], [2.0, 3.0, 0.0]]
  report = Scan { counts, levels, limits: at_least(4), allow_for: :periods }.run()
  expect summaries(report) == ["[0] in 0 to 1: 5 for 3.0000, score 0.8280"]
}

test "the least holds under both" {
  town = Scan { counts: [[4, 1], [0, 5]], allow_for: :both }
  expect summaries(Scan { ..town, limits: at_least(5) }.run())
    == ["[1] in 1 to 1: 5 for 3.0000, score 0.8718"]
  expect Scan { ..town, limits: at_least(6) }.run().clusters.is_empty()
}

test "a simulated window with too few events doesn't count against a cluster" {
  // One or two events in the small place would outscore this cluster, on over a quarter of maps.
  // Three events land in the same place with odds of 0.1^3 + 0.9^3.
  levels: List<List<F64>> = [[1.0], [9.0]]
  report = Scan { counts: [[0], [3]], levels, limits: at_least(3), simulations: 20_000 }.run()
  expect report.clusters.size == 1 and (report.clusters[0].probability - 0.73).abs() < 0.013
}
