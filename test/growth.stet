// Checks that a scan's time grows no faster than README.md says.

import clusterscan { AllowFor, Limits }
import random
import ./support/scans { Scan, counts_by }

data Job {
  places: Size = 1000,
  periods: Size = 20,
  limits: Limits = Limits { max_places: 10, max_periods: 4 },
  simulations: Size = 0,
  max_clusters: Size = 1,
  allow_for: AllowFor = :nothing,
  // Each count is from 10 to 30 times this.
  events: Int = 1,
}

fn draw(job: Job) -> Scan {
  var rng = random.new(1)
  spots = List.filled_by(job.places, _ => (rng.float(), rng.float()))
  Scan {
    counts: counts_by(job.places, job.periods, (_, _) => job.events * rng.between(10, 30)),
    spots,
    limits: job.limits,
    simulations: job.simulations,
    max_clusters: job.max_clusters,
    allow_for: job.allow_for,
  }
}

fn expect_growth(what: Str, small: Job, large: Job, factor: Int) {
  found = draw(large).run_within(factor, draw(small), what).clusters
  if found.size < large.max_clusters { panic("the map has too few clusters for the job") }
}

fn main() {
  expect_growth("clusters", Job { max_clusters: 250 }, Job { max_clusters: 5000 }, 20)
  expect_growth("simulations", Job { simulations: 64 }, Job { simulations: 1024 }, 16)

  // A larger map has more clusters to list, so these grow together.
  base = Job { places: 200, periods: 40, simulations: 16, max_clusters: 400 }
  expect_growth("places", base, Job { ..base, places: 1600, max_clusters: 3200 }, 8 * 8)
  expect_growth("periods", base, Job { ..base, periods: 320, max_clusters: 3200 }, 8 * 8)

  wider = Limits { ..base.limits, max_places: 160 }
  expect_growth("max_places", base, Job { ..base, limits: wider }, 16)

  longer = Limits { ..base.limits, max_periods: 40 }
  expect_growth("max_periods", base, Job { ..base, limits: longer }, 10)

  // A high least leaves few windows, and some maps' best scores far below the others'. This map has
  // about 20,000 events.
  long = Job {
    places: 1,
    periods: 1000,
    limits: Limits { max_places: 1 },
    simulations: 128,
    max_clusters: 0,
  }

  for min_events in [5, 5000, 10_000, 1 << 53] {
    limits = Limits { ..long.limits, min_events }
    expect_growth("a least of {min_events} events", long, Job { ..long, limits }, 1)
  }

  // What a scan allows for should hardly matter, and nor should having nearly 2^53 events.
  plain = Job { places: 200, simulations: 256 }
  one_period = Job {
    periods: 1,
    limits: Limits { max_places: 500 },
    simulations: 512,
    max_clusters: 0,
  }

  for allow_for in [AllowFor.places, :periods, :both] {
    allowing = Job { ..plain, allow_for }
    expect_growth("allowing for {allow_for}", plain, allowing, 2)
    expect_growth(
      "events under {allow_for}",
      allowing,
      Job { ..allowing, events: 100_000_000_000 },
      2,
    )
    expect_growth("one period under {allow_for}", one_period, Job { ..one_period, allow_for }, 2)
  }
}
