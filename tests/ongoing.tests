// What a caller sees when some periods are too early for any cluster to reach.

import clusterscan { AllowFor, Limits }
import /test/support/scans { Scan, summaries }

table answer(allow_for: AllowFor) -> (Str, F64) {
  :nothing => ("[0] in 3 to 3: 3 for 0.7692, score 2.1465", 0.0616)
  :places  => ("[0] in 3 to 3: 3 for 1.0000, score 1.5366", 0.0777)
  :periods => ("[0] in 2 to 3: 4 for 1.6667, score 1.5309", 0.0453)
  :both    => ("[0] in 2 to 3: 4 for 2.5000, score 0.5412", 0.2063)
}

test "early periods still count toward what's expected, and toward a cluster's chance" {
  set_time_limit(120s)
  allow_for = each(AllowFor.all)
  report = Scan {
    counts: [[1, 0, 1, 3], [2, 2, 0, 1]],
    levels: [[1.0, 2.0, 1.0, 1.0], [3.0, 1.0, 2.0, 2.0]],
    limits: Limits { max_places: 1, max_periods: 2, ongoing_only: true },
    simulations: 99_999,
    allow_for,
  }.run()

  (summary, chance) = answer(allow_for)
  expect summaries(report) == [summary] and (report.clusters[0].probability - chance).abs() < 0.006
}
