// Maps that mislead, and the ways around them that README.md gives.

import clusterscan { AllowFor, Limits }
import /test/support/scans { Scan, at_miles, summaries }

test "a year of zeros makes the next year a cluster, unless its levels are zero too" {
  set_time_limit(120s)
  var counts = List.filled(60, List.filled(24, 10)), levels = List.filled(60, List.filled(24, 1.0))
  counts[0][..12].fill(0)
  town = Scan { counts, limits: Limits { max_places: 10 }, allow_for: :places }
  misled = town.run()
  expect summaries(misled) == ["[0] in 12 to 23: 120 for 60.0000, score 23.3044"]
  expect misled.clusters[0].probability == 0.001

  // Both has no levels to mark them with.
  expect Scan { ..town, allow_for: :both }.run().clusters[0].probability == 0.001

  levels[0][..12].fill(0.0)
  expect Scan { ..town, levels }.run().clusters.is_empty()
}

test "silent places raise alarms elsewhere, unless their levels are zero" {
  set_time_limit(120s)
  allow_for: AllowFor = each(:nothing, :periods)
  var counts = List.filled(20, List.filled(6, 1000)), levels = List.filled(20, List.filled(6, 1.0))
  counts[0].fill(0)
  town = Scan { counts, limits: Limits { max_places: 5 }, allow_for }
  alarm = town.run().clusters[0]
  expect alarm.probability == 0.001 and not alarm.places.has(0)

  levels[0].fill(0.0)
  expect Scan { ..town, levels }.run().clusters.all(found => found.probability == 1.0)
}

test "places at one spot are scanned alone if they can't all fit, unless they're added into one" {
  set_time_limit(120s)
  counts: List<List<Int>> = List.filled_by(100, place => [if place <= 10 { 16 } else { 10 }])
  levels = List.filled(100, List.filled(1, 1.0))
  spots = at_miles(List.filled(10, 0.0) + List.filled_by(90, mile => F64(mile)))

  together = Scan { counts, levels, spots, limits: Limits { max_places: 11 } }.run()
  expect summaries(together)
    == ["[0, 1, 2, 3, 4, 5, 6, 7, 8, 9, 10] in 0 to 0: 176 for 117.2600, score 14.5890"]
  expect together.clusters[0].probability == 0.001

  limits = Limits { max_places: 10 }
  alone = Scan { counts, levels, spots, limits }.run()
  expect summaries(alone)
    == List.filled_by(10, place => "[{place}] in 0 to 0: 16 for 10.6600, score 1.1710")
  expect alone.clusters.all(found => found.probability > 0.99)

  var added_counts = copy counts[10..], added_levels = copy levels[10..]
  (added_counts[0], added_levels[0]) = ([176], [11.0])
  added = Scan { counts: added_counts, levels: added_levels, limits }.run()
  expect summaries(added) == ["[0] in 0 to 0: 176 for 117.2600, score 14.5890"]
  expect added.clusters[0].probability == 0.001
}
