// Times scans of several shapes of map, each with 999 simulations and one planted cluster. It
// takes the name of what to allow for, which is nothing by default.

import clusterscan { AllowFor, Limits }
import random

fn time(
  allow_for: AllowFor,
  name: Str,
  place_count: Size,
  period_count: Size,
  mean: F64,
  limits: Limits,
) {
  var rng = random.new(1)
  spots = List.filled_by(place_count, _ => (rng.float(), rng.float()))
  levels =
    List.filled_by(place_count, _ => List.filled(period_count, mean * (0.2 + 1.6 * rng.float())))

  // Rounding at random keeps the mean, and the noise is roughly that of real counts.
  var counts = levels.map(row => row.map(level => {
    noise = if level > 1.0 { level.sqrt() * rng.normal() } else { 0.0 }
    (level + noise + rng.float()).to_int_clamped(0)
  }))

  counts[7][period_count - 1] += (10.0 + 12.0 * mean.sqrt()).to_int()
    else panic("the mean is finite")

  start = Clock.monotonic()
  report = clusterscan.scan(
    counts,
    if allow_for is :both { [] } else { levels },
    (a, b) => (spots[a].0 - spots[b].0).hypot(spots[a].1 - spots[b].1),
    limits,
    edit rng,
    allow_for: allow_for,
  )
  took = Clock.monotonic() - start
  found = report.clusters.first().map(top => "{top.places} at p = {top.probability}") else "nothing"
  Console.print("{name}: {took}, found {found}, checksum {report.simulated_scores.sum()}")
}

fn main() {
  allow_for = match Env.args() {
    [name] => AllowFor.from_name("{name}") else panic("choose nothing, places, periods or both")
    else => AllowFor.nothing
  }

  time(allow_for, "100 places, 52 periods", 100, 52, 3.0, Limits { max_places: 10, max_periods: 8 })
  time(allow_for, "1,000 places, 104 periods", 1000, 104, 3.0, Limits {
    max_places: 30,
    max_periods: 12,
  })

  time(allow_for, "The same, with rare events", 1000, 104, 0.01, Limits {
    max_places: 30,
    max_periods: 12,
  })

  time(allow_for, "The same, with 10^11 events", 1000, 104, 1e6, Limits {
    max_places: 30,
    max_periods: 12,
  })

  time(allow_for, "3,000 places, 1 period", 3000, 1, 20.0, Limits { max_places: 1500 })
  time(allow_for, "20 places, 1,000 periods", 20, 1000, 3.0, Limits { max_places: 5 })
  time(allow_for, "10,000 places, 100 periods, ongoing", 10_000, 100, 0.5, Limits {
    max_places: 50,
    max_periods: 14,
    ongoing_only: true,
  })
}
