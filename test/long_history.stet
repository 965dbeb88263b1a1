// Checks that periods which no cluster can reach add nothing to the cost of a simulation.

import clusterscan { AllowFor, Limits }
import random
import ./support/scans { Scan, counts_by, summaries }

// Place 7 has 15 extra events on the last day.
fn daily_watch(places: Size, days: Size) -> Scan {
  counts = counts_by(places, days, (place, day) => {
    (place + day) % 7 + if (place, day) == (7, days - 1) { 15 } else { 0 }
  })

  Scan { counts, limits: Limits { max_places: 10, max_periods: 7, ongoing_only: true } }
}

fn watch_ten_years() {
  report = daily_watch(3000, 3650).run_within(2, daily_watch(3000, 7), "ten years of history")
  if summaries(report)[0] != "[7] in 3649 to 3649: 17 for 3.0000, score 15.4882"
      or report.clusters[0].probability >= 0.02 {
    panic("the outbreak wasn't found")
  }

  if report.expected.any(row => row.size != 3650) { panic("the expected table lost some periods") }
}

// The same last periods cost as much to watch after any history, under any choice and limits.
fn watch_any_map(allow_for: AllowFor, seed: u64) {
  var rng = random.new(seed)
  (places, recent) = (rng.between(20, 60), rng.between(1, 12))
  limits = Limits {
    max_places: rng.between(1, places),
    min_periods: rng.between(1, recent),
    max_periods: recent,
    ongoing_only: true,
    min_events: rng.between(1, 20),
  }

  (periods, most) = (recent + rng.between(200, 400), [1, 10, 1_000_000][rng.below(3)])
  counts = counts_by(places, periods, (_, _) => rng.between(0, most))
  levels = List.filled_by(places, _ => List.filled_by(periods, _ => 0.5 + rng.float()))
  long = Scan {
    counts,
    levels,
    spots: List.filled_by(places, _ => (rng.float(), rng.float())),
    limits,
    allow_for,
  }

  short = Scan {
    ..long,
    counts: counts.map(row => copy row.last_items(recent + 1)),
    levels: levels.map(row => copy row.last_items(recent + 1)),
  }

  _ = long.run_within(2, short, "the history under {allow_for}, with seed {seed}")
}

fn main() {
  for at, allow_for in AllowFor.all {
    for round in 0..4 { watch_any_map(allow_for, u64(4 * at + round)) }
  }

  watch_ten_years()
}
