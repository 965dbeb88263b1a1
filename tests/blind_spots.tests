// Maps that mislead, and the ways around them that README.md gives.

import clusterscan { AllowFor, Cluster, Limits, scan }
import random

fn on_the_road(
  counts: [List<Int>],
  levels: [List<F64>],
  miles: [F64],
  max_places: Int,
  allow_for: AllowFor = :nothing,
) -> List<Cluster> {
  var rng = random.new(1)
  scan(
    counts,
    levels,
    (a, b) => (miles[a] - miles[b]).abs(),
    Limits { max_places },
    edit rng,
    allow_for: allow_for,
  ).clusters
}

fn mileposts(count: Size) -> List<F64> { List.filled_by(count, place => F64(place)) }

fn summary(cluster: Cluster) -> Text {
  window = "{cluster.places} in {cluster.first_period} to {cluster.last_period}"
  "{window}: {cluster.observed} for {cluster.expected.to_fixed(2)}, score {cluster.score.to_fixed(4)}"
}

test "a year of zeros makes the next year a cluster, unless its levels are zero too" {
  set_time_limit(120s)
  var counts = List.filled(60, List.filled(24, 10)), levels = List.filled(60, List.filled(24, 1.0))
  counts[0][..12].fill(0)
  misled = on_the_road(counts, levels, mileposts(60), 10, :places)
  expect misled.map(summary) == ["[0] in 12 to 23: 120 for 60.00, score 23.3044"]
  expect misled[0].probability == 0.001

  // Both has no levels to mark them with.
  expect on_the_road(counts, [], mileposts(60), 10, :both)[0].probability == 0.001

  levels[0][..12].fill(0.0)
  expect on_the_road(counts, levels, mileposts(60), 10, :places).is_empty()
}

test "silent places raise alarms elsewhere, unless their levels are zero" {
  set_time_limit(120s)
  allow_for: AllowFor = each(:nothing, :periods)
  var counts = List.filled(20, List.filled(6, 1000)), levels = List.filled(20, List.filled(6, 1.0))
  counts[0].fill(0)
  alarm = on_the_road(counts, levels, mileposts(20), 5, allow_for)[0]
  expect alarm.probability == 0.001 and not alarm.places.has(0)

  levels[0].fill(0.0)
  expect on_the_road(counts, levels, mileposts(20), 5, allow_for)
    .all(found => found.probability == 1.0)
}

test "places at one spot are scanned alone if they can't all fit, unless they're added into one" {
  set_time_limit(120s)
  counts: List<List<Int>> = List.filled_by(100, place => [if place <= 10 { 16 } else { 10 }])
  levels = List.filled(100, List.filled(1, 1.0))
  miles = List.filled(10, 0.0) + mileposts(90)

  together = on_the_road(counts, levels, miles, 11)
  expect together.map(summary)
    == ["[0, 1, 2, 3, 4, 5, 6, 7, 8, 9, 10] in 0 to 0: 176 for 117.26, score 14.5890"]
  expect together[0].probability == 0.001

  alone = on_the_road(counts, levels, miles, 10)
  expect alone.map(summary)
    == List.filled_by(10, place => "[{place}] in 0 to 0: 16 for 10.66, score 1.1710")
  expect alone.all(found => found.probability > 0.99)

  var added_counts = copy counts[10..], added_levels = copy levels[10..]
  (added_counts[0], added_levels[0]) = ([176], [11.0])
  added = on_the_road(added_counts, added_levels, mileposts(90), 10)
  expect added.map(summary) == ["[0] in 0 to 0: 176 for 117.26, score 14.5890"]
  expect added[0].probability == 0.001
}
