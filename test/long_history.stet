// Checks that periods which no cluster can reach add nothing to the cost of a simulation.

import clusterscan { Limits }
import ./support/scans { Scan, on_a_road, summary }

// Place 7 has 15 extra events on the last day.
fn daily_watch(places: Size, days: Size) -> Scan {
  limits = Limits { max_places: 10, max_periods: 7, ongoing_only: true }
  on_a_road(places, days, limits, (place, day) => {
    (place + day) % 7 + if (place, day) == (7, days - 1) { 15 } else { 0 }
  })
}

fn watch_ten_years() {
  report = daily_watch(3000, 3650).run_within(2, daily_watch(3000, 7), "ten years of history")
  top = report.clusters[0]
  if summary(top) != "[7] in 3649 to 3649: 17 for 3.0000, score 15.4882"
      or top.probability >= 0.02 {
    panic("the outbreak wasn't found")
  }

  if report.expected.any(row => row.size != 3650) { panic("the expected table lost some periods") }
}

fn main() { watch_ten_years() }
