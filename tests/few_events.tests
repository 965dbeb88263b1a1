// What a caller sees on a nearly empty map. test/few_events.stet times such maps.

import clusterscan { AllowFor, Limits }
import /test/support/scans { Scan }

table lone_score(allow_for: AllowFor) -> Str {
  :nothing => "8.9619"
  :places  => "4.3599"
  :periods => "4.6077"
  :both    => "0.2877"
}

test "two lone events are two clusters, and no surprise" {
  allow_for = each(AllowFor.all)
  var counts = List.filled(200, List.filled(156, 0))
  (counts[60][50], counts[140][100]) = (1, 1)
  limits = Limits { max_places: 3, max_periods: 3 }
  report = Scan { counts, limits, simulations: 19, allow_for }.run()

  expect report.clusters.map(found => (found.places, found.first_period, found.last_period))
    == [([60], 50, 50), ([140], 100, 100)]
  for found in report.clusters {
    expect found.score.to_fixed(4) == lone_score(allow_for) and found.probability == 1.0
  }
}
