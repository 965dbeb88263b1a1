// Scans a map of a realistic size. Tests run parallel loops in order, so this is also the one place
// where a scan on several threads is compared with a scan on one.

import clusterscan { AllowFor, Limits, Report }
import random
import tasks

const side = 30
const period_count = 52

// Each cell of a square of places expects 5 events. A cross of five places gets more for 4 periods.
fn scan_square(allow_for: AllowFor) -> Report {
  var rng = random.new(1), counts = List.filled(side * side, List.filled(period_count, 0))
  for _ in 0..5 * side * side * period_count {
    counts[rng.below(side * side)][rng.below(period_count)] += 1
  }

  for place in [100, 99, 101, 100 - side, 100 + side] {
    for period in 20..24 { counts[place][period] += 10 }
  }

  clusterscan.scan(
    counts,
    if allow_for is :both { [] } else { List.filled(side * side, List.filled(period_count, 5.0)) },
    (a, b) => F64(a / side - b / side).hypot(F64(a % side - b % side)),
    Limits { max_places: 25, max_periods: 8 },
    edit rng,
    simulations: 199,
    allow_for: allow_for,
  )
}

fn check(allow_for: AllowFor) {
  report = scan_square(allow_for)
  top = report.clusters[0]
  if top.places != [100, 70, 99, 101, 130] or (top.first_period, top.last_period) != (20, 23) {
    panic("the planted cluster wasn't the strongest")
  }

  if top.probability != 0.005 { panic("a simulated map matched the planted cluster") }
  if report.clusters[1].probability <= 0.05 { panic("noise was taken for a cluster") }

  // An isolated call runs its parallel loops on one thread.
  if tasks.isolated(() => scan_square(allow_for)) != report {
    panic("the report depends on the threads")
  }
}

fn main() {
  for allow_for in AllowFor.all { check(allow_for) }
}
