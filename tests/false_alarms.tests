// On maps with nothing going on, small probabilities have to be as rare as they say.

import clusterscan { AllowFor, Limits }
import random { Rng }
import /test/support/scans { Scan, uneven_road }

// The bounds below are for this many maps, and allow three standard errors either way.
const map_count = 1000
const most_alarms = 71

// With this many, each probability is a twentieth, or a multiple of one.
const simulations = 19

fn expect_evenly_spread(probabilities: [F64]) {
  expect 29 <= probabilities.count(p => p <= 0.05) <= most_alarms
  expect 453 <= probabilities.count(p => p <= 0.5) <= 547
}

// The events are dropped one by one, so as not to rely on the package's own simulation.
fn drop_events(events: Size, rates: [List<F64>], edit rng: Rng) -> List<List<Int>> {
  (cells, period_count) = (rates.flatten(), rates[0].size)
  var counts = List.filled(rates.size, List.filled(period_count, 0))
  for _ in 0..events {
    cell = rng.weighted(cells) else panic("the rates are positive")
    counts[cell / period_count][cell % period_count] += 1
  }

  counts
}

test "where nothing is going on, small probabilities are as rare as they say" {
  set_time_limit(120s)
  var rng = random.new(4)
  levels = List.filled_by(6, _ => List.filled_by(3, _ => 0.2 + 3.0 * rng.float()))
  limits = Limits { max_places: 3 }
  expect_evenly_spread(List.filled_by(map_count, _ => {
    counts = drop_events(60, levels, edit rng)
    Scan { counts, levels, limits, simulations }.run_with(edit rng).clusters[0].probability
  }))
}

test "on quiet maps of rare events, a least leaves small probabilities as rare as they say" {
  set_time_limit(120s)
  var rng = random.new(4)
  levels = List.filled_by(4, place => List.filled_by(5, _ => 3.0.powi(place) * (0.5 + rng.float())))
  limits = Limits { max_places: 2, min_events: 8 }
  expect_evenly_spread(List.filled_by(map_count, _ => {
    counts = drop_events(30, levels, edit rng)
    report = Scan { counts, levels, spots: uneven_road, limits, simulations }.run_with(edit rng)
    report.clusters.first()?.probability else 1.0
  }))
}

// A factor for each of some places or periods.
fn factors(count: Size, spread: F64, edit rng: Rng) -> List<F64> {
  List.filled_by(count, _ => if spread == 0.0 { 1.0 } else { (spread * rng.normal()).exp() })
}

test "differences that are allowed for raise no more alarms than the probabilities say" {
  set_time_limit(120s)
  allow_for: AllowFor = each(:places, :periods, :both)
  spread = each(0.3, 2.0)
  var rng = random.new(4)
  levels = List.filled_by(4, _ => List.filled_by(5, _ => {
    if allow_for is :both { 1.0 } else { 0.2 + 3.0 * rng.float() }
  }))

  var probabilities = List<F64>(), untied = List<F64>()
  for _ in 0..map_count {
    by_place = factors(4, if allow_for is :periods { 0.0 } else { spread }, edit rng)
    by_period = factors(5, if allow_for is :places { 0.0 } else { spread }, edit rng)
    rates = List.filled_by(4, place => List.filled_by(5, period => {
      levels[place][period] * by_place[place] * by_period[period]
    }))

    report = Scan {
      counts: drop_events(200, rates, edit rng),
      levels,
      spots: uneven_road,
      limits: Limits { max_places: 2 },
      simulations,
      max_clusters: 1,
      allow_for,
    }.run_with(edit rng)

    strength = report.clusters.first()?.score else 0.0
    stronger = report.simulated_scores.count(best => best > strength + 1e-7)
    tied = report.simulated_scores.count(best => (best - strength).abs() <= 1e-7)
    probabilities.push(report.clusters.first()?.probability else 1.0)
    untied.push(F64(1 + stronger + rng.below(tied + 1)) / F64(1 + simulations))
  }

  expect probabilities.count(p => p <= 0.05) <= most_alarms

  // Lopsided totals leave few possible maps, and their ties make alarms rarer still. With ties
  // broken at random, each of the 20 ranks is as likely as any other.
  expect_evenly_spread(untied)
}
