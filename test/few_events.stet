// Checks that a map with few events takes no longer than a busy one.

import clusterscan { AllowFor, Limits }
import ./support/scans { Scan, on_a_road }

fn scan_two_returns(allow_for: AllowFor) {
  limits = Limits { max_places: 25 }
  busy = on_a_road(50, 52, limits, (place, period) => (place + period) % 7)
  usual = Scan { ..busy, allow_for, simulations: 256 }
  var counts = List.filled(50, List.filled(52, 0))
  (counts[15][16], counts[35][33]) = (1, 1)

  report = Scan { ..usual, counts }.run_within(1, usual, "two events under {allow_for}")
  listed = report.clusters.map(found => (found.places, found.first_period, found.probability))
  if listed != [([15], 16, 1.0), ([35], 33, 1.0)] { panic("the two events weren't listed") }
}

fn main() {
  for allow_for in AllowFor.all { scan_two_returns(allow_for) }
}
