// Checks that a map with few events takes no longer than a busy one.

import clusterscan { AllowFor, Limits }
import random
import ./support/scans { Scan, counts_by }

fn scan_two_returns(allow_for: AllowFor) {
  usual = Scan {
    counts: counts_by(50, 52, (place, period) => (place + period) % 7),
    limits: Limits { max_places: 25 },
    simulations: 256,
    allow_for,
  }

  var counts = List.filled(50, List.filled(52, 0))
  (counts[15][16], counts[35][33]) = (1, 1)

  report = Scan { ..usual, counts }.run_within(1, usual, "two events under {allow_for}")
  listed = report.clusters.map(found => (found.places, found.first_period, found.probability))
  if listed != [([15], 16, 1.0), ([35], 33, 1.0)] { panic("the two events weren't listed") }
}

// Up to 64 events lie anywhere, or in a few places or periods, under any limits and uneven levels.
fn scan_any_few(allow_for: AllowFor, seed: u64) {
  var rng = random.new(seed)
  (places, periods) = [(30, 30), (150, 2), (4, 150)][rng.below(3)]
  min_periods = if rng.chance(0.6) { 1 } else { rng.between(1, periods) }
  events = rng.between(1, 1 << rng.between(1, 6))
  limits = Limits {
    max_places: rng.between(places / 4, places),
    min_periods,
    max_periods: if rng.chance(0.7) { periods } else { rng.between(min_periods, periods) },
    ongoing_only: rng.chance(0.2),
    min_events: if rng.chance(0.6) { 1 } else { rng.between(1, events) },
  }

  spread = [0.0, 0.5, 2.0][rng.below(3)]
  usual = Scan {
    counts: counts_by(places, periods, (_, _) => rng.below(7)),
    levels: List.filled_by(
      places,
      _ => List.filled_by(periods, _ => (spread * rng.normal()).exp()),
    ),
    spots: List.filled_by(places, _ => (rng.float(), rng.float())),
    limits,
    simulations: 256,
    allow_for,
  }

  some_places = List.filled_by([2, places][rng.below(2)], _ => rng.below(places))
  some_periods = List.filled_by([2, periods][rng.below(2)], _ => rng.below(periods))
  var counts = List.filled(places, List.filled(periods, 0))
  for _ in 0..events {
    counts[some_places[rng.below(some_places.size)]][
      some_periods[rng.below(some_periods.size)]
    ] += 1
  }

  _ = Scan { ..usual, counts }.run_within(
    1,
    usual,
    "few events under {allow_for}, with seed {seed}",
  )
}

fn main() {
  for at, allow_for in AllowFor.all {
    for round in 0..15 { scan_any_few(allow_for, u64(15 * at + round)) }
  }

  for allow_for in AllowFor.all { scan_two_returns(allow_for) }
}
