// Maps that mislead, and the ways around them that README.md gives.

import clusterscan { AllowFor, Limits }
import /test/support/scans { Scan, at_miles, counts_by, summaries }

test "a year of zeros makes the next year a cluster, unless its levels are zero too" {
  set_time_limit(120s)
  var counts = List.filled(60, List.filled(24, 10)), levels = List.filled(60, List.filled(24, 1.0))
  counts[0][..12].fill(0)
  town = Scan { counts, limits: Limits { max_places: 10 }, allow_for: :places }
  misled = town.run()
  expect summaries(misled) == ["[0] in 12 to 23: 120 for 60.0000, score 23.3044"]
  expect misled.clusters[0].probability == 0.001

  // Both has no levels to mark them with.
  expect Scan { ..town, allow_for: :both }.run().clusters[0].probability == 0.001

  levels[0][..12].fill(0.0)
  expect Scan { ..town, levels }.run().clusters.is_empty()
}

test "silent places raise alarms elsewhere, unless their levels are zero" {
  set_time_limit(120s)
  allow_for: AllowFor = each(:nothing, :periods)
  var counts = List.filled(20, List.filled(6, 1000)), levels = List.filled(20, List.filled(6, 1.0))
  counts[0].fill(0)
  town = Scan { counts, limits: Limits { max_places: 5 }, allow_for }
  alarm = town.run().clusters[0]
  expect alarm.probability == 0.001 and not alarm.places.has(0)

  levels[0].fill(0.0)
  expect Scan { ..town, levels }.run().clusters.all(found => found.probability == 1.0)
}

test "places at one spot are scanned alone if they can't all fit, unless they're added into one" {
  set_time_limit(120s)
  counts: List<List<Int>> = List.filled_by(100, place => [if place <= 10 { 16 } else { 10 }])
  levels = List.filled(100, List.filled(1, 1.0))
  spots = at_miles(List.filled(10, 0.0) + List.filled_by(90, mile => F64(mile)))

  together = Scan { counts, levels, spots, limits: Limits { max_places: 11 } }.run()
  expect summaries(together)
    == ["[0, 1, 2, 3, 4, 5, 6, 7, 8, 9, 10] in 0 to 0: 176 for 117.2600, score 14.5890"]
  expect together.clusters[0].probability == 0.001

  limits = Limits { max_places: 10 }
  alone = Scan { counts, levels, spots, limits }.run()
  expect summaries(alone)
    == List.filled_by(10, place => "[{place}] in 0 to 0: 16 for 10.6600, score 1.1710")
  expect alone.clusters.all(found => found.probability > 0.99)

  var added_counts = copy counts[10..], added_levels = copy levels[10..]
  (added_counts[0], added_levels[0]) = ([176], [11.0])
  added = Scan { counts: added_counts, levels: added_levels, limits }.run()
  expect summaries(added) == ["[0] in 0 to 0: 176 for 117.2600, score 14.5890"]
  expect added.clusters[0].probability == 0.001
}

test "a watch stretches an outbreak that has ended to the last period" {
  counts = counts_by(6, 12, (place, period) => if place == 2 and period is 4..=5 { 40 } else { 10 })
  limits = Limits { max_places: 2, max_periods: 8 }
  expect summaries(Scan { counts, limits }.run())
    == ["[2] in 4 to 5: 80 for 21.6667, score 48.4702"]
  expect summaries(Scan { counts, limits: Limits { ..limits, ongoing_only: true } }.run())
    == ["[2] in 4 to 11: 140 for 86.6667, score 15.9129"]
}

table despite_late_reports(allow_for: AllowFor) -> List<Text> {
  :nothing => ["[2] in 11 to 11: 100 for 96.5278, score 0.0626"]
  :places  => []
  :periods => ["[2] in 11 to 11: 100 for 58.3333, score 12.3592"]
  :both    => ["[2] in 11 to 11: 100 for 60.4317, score 10.9112"]
}

test "late reports hide a new outbreak, unless periods are allowed for" {
  allow_for = each(AllowFor.all)

  // Only half of the last period's reports are in, and place 2's events have doubled.
  counts = counts_by(6, 12, (place, period) => if period == 11 and place != 2 { 50 } else { 100 })
  limits = Limits { max_places: 1, max_periods: 1, ongoing_only: true }
  expect summaries(Scan { counts, limits, allow_for }.run()) == despite_late_reports(allow_for)
}

test "only exactly equal distances tie, so their unit can change the clusters" {
  town = Scan { counts: [[10], [10], [30], [30], [10], [10]], limits: Limits { max_places: 2 } }
  expect summaries(town.run()) == [
    "[2] in 0 to 0: 30 for 16.6667, score 5.4289",
    "[3] in 0 to 0: 30 for 16.6667, score 5.4289",
  ]

  // Rounding puts place 3 nearer to place 2 than place 1 is.
  expect summaries(Scan { ..town, spots: at_miles([0.0, 0.1, 0.2, 0.3, 0.4, 0.5]) }.run())
    == ["[2, 3] in 0 to 0: 60 for 33.3333, score 14.8342"]
}

test "a large outbreak hides a modest one, unless it's marked as missing" {
  var counts = List.filled(10, List.filled(1, 20)), levels = List.filled(10, List.filled(1, 1.0))
  counts[1][0] = 40
  expect summaries(Scan { counts }.run()) == ["[1] in 0 to 0: 40 for 22.0000, score 6.7576"]

  counts[8][0] = 200
  expect summaries(Scan { counts }.run()) == ["[8] in 0 to 0: 200 for 40.0000, score 204.3302"]

  (counts[8][0], levels[8][0]) = (0, 0.0)
  expect summaries(Scan { counts, levels }.run()) == ["[1] in 0 to 0: 40 for 22.2222, score 6.6538"]
}
