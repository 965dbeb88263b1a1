// Checks that periods which no cluster can reach add nothing to the cost of a simulation.

import clusterscan { AllowFor, Limits }
import random
import ./support/scans { Scan, on_a_road, summary }

// Place 7 has 15 extra events on the last day.
fn daily_watch(places: Size, days: Size) -> Scan {
  limits = Limits { max_places: 10, max_periods: 7, ongoing_only: true }
  on_a_road(places, days, limits, (place, day) => {
    (place + day) % 7 + if (place, day) == (7, days - 1) { 15 } else { 0 }
  })
}

fn watch_ten_years() {
  report = daily_watch(3000, 3650).run_within(2, daily_watch(3000, 7), "ten years of history")
  top = report.clusters[0]
  if summary(top) != "[7] in 3649 to 3649: 17 for 3.0000, score 15.4882"
      or top.probability >= 0.02 {
    panic("the outbreak wasn't found")
  }

  if report.expected.any(row => row.size != 3650) { panic("the expected table lost some periods") }
}

// The same last periods cost as much to watch after any history, under any choice and limits.
fn watch_any_map(allow_for: AllowFor, seed: u64) {
  var rng = random.new(seed)
  (places, recent) = (rng.between(20, 60), rng.between(1, 12))
  limits = Limits {
    max_places: rng.between(1, places),
    min_periods: rng.between(1, recent),
    max_periods: recent,
    ongoing_only: true,
    min_events: rng.between(1, 20),
  }

  (periods, most) = (recent + rng.between(200, 400), [1, 10, 1_000_000][rng.below(3)])
  long = Scan {
    counts: List.filled_by(places, _ => List.filled_by(periods, _ => rng.between(0, most))),
    levels: List.filled_by(places, _ => List.filled_by(periods, _ => 0.5 + rng.float())),
    spots: List.filled_by(places, _ => (rng.float(), rng.float())),
    limits,
    allow_for,
  }

  short = Scan {
    ..long,
    counts: long.counts.map(row => copy row.last_items(recent + 1)),
    levels: long.levels.map(row => copy row.last_items(recent + 1)),
  }

  _ = long.run_within(2, short, "the history under {allow_for}, with seed {seed}")
}

fn main() {
  for at, allow_for in AllowFor.all {
    for round in 0..4 { watch_any_map(allow_for, u64(4 * at + round)) }
  }

  watch_ten_years()
}
