// Finds areas and time spans that have more events than expected, and says how likely each is to
// have arisen by luck. This is Kulldorff's space-time scan statistic for Poisson counts.
//
//     var rng = random.new(2027)
//     limits = clusterscan.Limits { max_places: 10, max_periods: 4 }
//     report = clusterscan.scan(
//       counts, levels, (a, b) => miles.get(a)?.get(b) else F64.nan(), limits, edit rng,
//     )
//     for cluster in report.clusters {
//       Console.print("{cluster.places}: {cluster.excess} too many, p = {cluster.probability}")
//     }

pub module

part proofs/clusterscan

import random { Rng }
import ./internal/discs { are_distinct_places, are_valid_distances, is_disc }
import ./internal/grid { Grid, rows_hold_the_tally, whole_periods_are_even, whole_places_are_even }
import ./internal/problem
import ./internal/score { excess_events, expected_events }
import ./internal/simulated { simulated_scores }
import ./internal/strongest { Candidate, is_unbeaten, strongest }
import ./internal/tables { are_valid_counts, are_valid_tables, events_in }
import ./internal/windows { Windows, are_valid_limits }

// Which neighborhoods and time spans may be clusters. Only `max_places` has no default.
pub type Limits = windows.Limits

// Which differences a scan takes as given, and so doesn't look for. Choose before you see the data.
// - `:nothing` trusts the levels as they are.
// - `:places` keeps each place's total, and only uses the ratios of the levels within each place.
// - `:periods` does the same for each period.
// - `:both` keeps the totals of both, and takes no levels.
pub type AllowFor = grid.AllowFor

// A whole number that's at least 1.
pub type Positive = windows.Positive

// Why a scan was refused. It prints as a sentence that names the cell or the limit at fault.
pub type Problem = problem.Problem

// One place in one period.
pub type Cell = problem.Cell

// Some neighboring places over a span of periods. Places and periods are numbered from 0.
pub data Cluster {
  // The center comes first, and then the others in order of their distance from it.
  places: List<Int>,
  // The distance from the center to the last of the places.
  radius: F64,
  first_period: Int,
  // This period is part of the cluster too.
  last_period: Int,
  observed: Int,
  // The sum of its cells' expected events.
  expected: F64,
  // The observed events less the expected ones.
  excess: F64,
  // The log likelihood ratio. Higher is stronger.
  score: F64,
  // The chance that luck alone would give a cluster at least this strong, anywhere on the map.
  probability: F64,
}

pub data Report {
  // The strongest comes first. Even a map with nothing unusual has some, with high probabilities.
  clusters: List<Cluster>,
  // The best score of each simulated map, in the order that they were made.
  simulated_scores: List<F64>,
  // Each cell's expected events, in the shape of the counts. Clusters are measured against these.
  expected: List<List<F64>> = [],
}

// Finds the strongest clusters, and judges them against `simulations` maps that have the same
// number of events, redistributed at random within the totals that `allow_for` keeps. The smallest
// probability is 1 / (simulations + 1).
//
// The tables are indexed by place and then by period. `expected` holds levels, and not events as in
// a report. Only their ratios matter, so they can be forecasts, populations, miles of pipe or units
// sold. `distance` is given a center and another place, and may return infinity to keep the two
// apart.
//
// Under `allow_for: :both` there are no levels, so pass `[]` for them.
pub fn scan(
  counts: [List<Int>],
  expected: [List<F64>],
  distance: pure fn(Int, Int) -> F64,
  limits: Limits,
  edit rng: Rng,
  simulations: Size = 999,
  max_clusters: Size = 10,
  allow_for: AllowFor = :nothing,
) -> Report fails Problem {
  require allow_for != :both or expected.is_empty(), "a scan that allows for both takes no levels"

  // Only bad input is refused.
  claim succeeds
    == ((if allow_for is :both {
      are_valid_counts(counts)
    } else {
      are_valid_tables(counts, expected)
    })
      and are_valid_limits(limits, counts[0].size)
      and are_valid_distances(distance, counts.size))

  // A scan takes one number from the generator, and a refused scan takes none.
  claim identical(rng, if succeeds { after_one_number(old rng) } else { old rng })

  claim if succeeds {
    every i, cluster in result.clusters {
      every earlier in result.clusters[..i] { not share_a_cell(cluster, earlier) }
    }
  }

  claim if succeeds { result.clusters.size <= max_clusters }
  claim if succeeds {
    every cluster in result.clusters { is_within(cluster, limits, counts[0].size) }
  }

  claim if succeeds {
    every cluster in result.clusters {
      are_distinct_places(cluster.places, counts.size)
        and is_disc(cluster.places, cluster.radius, counts.size, distance)
    }
  }

  claim if succeeds {
    every cluster in result.clusters {
      cluster.observed
        == events_in(counts, cluster.places, cluster.first_period, cluster.last_period + 1)
    }
  }

  // What the choice holds fixed is never listed.
  claim if succeeds and allow_for is :places | :both {
    every cluster in result.clusters {
      cluster.last_period - cluster.first_period + 1 < counts[0].size
    }
  }

  claim if succeeds and allow_for is :periods | :both {
    every cluster in result.clusters { cluster.places.size < counts.size }
  }

  // The search is given every neighborhood that the limits allow.
  claim before strongest(_, windows, _) {
    every center, each in windows.around {
      each.has_every_disc(center, counts.size, distance, limits)
    }
  }

  // Each cluster is the strongest window that's clear of those before it, and none is left out.
  claim if succeeds {
    any strongest(grid, windows, _) returned found {
      grid.has_rows(counts)
        and found.size == result.clusters.size
        and (every i, cluster in result.clusters {
          is_report_of(cluster, found[i]) and is_unbeaten(cluster.score, grid, windows, found[..i])
        })
        and (found.size == max_clusters or is_unbeaten(0.0, grid, windows, found))
    }
  }

  claim if succeeds {
    every i in 1..result.clusters.size { result.clusters[i - 1].score >= result.clusters[i].score }
  }

  // The simulated maps have the caller's totals and choice, and get the observed map's windows.
  claim if succeeds {
    any simulated_scores(grid, windows, _, _) returned best {
      identical(best, result.simulated_scores)
        and grid.counts.sum() == counts.sum(row => row.sum())
        and grid.has_rows(counts)
        and grid.allow_for == allow_for
        and identical(windows.spans.limits, limits)
        and any strongest(observed_grid, observed_windows, _) returned _ {
          identical(observed_grid, grid) and identical(observed_windows, windows)
        }
    }
  }

  // The caller's tables and distances are laid out only once. The simulation may pool that grid's
  // early periods, as `simulated_scores` claims, but it can't weigh the cells or find windows anew.
  claim Grid.new.calls.size <= 1 and Windows.new.calls.size <= 1

  claim if succeeds { result.simulated_scores.size == simulations }
  claim if succeeds {
    every cluster in result.clusters {
      cluster.probability
        == F64(1 + result.simulated_scores.count(best => best >= cluster.score - 1e-7))
          / F64(1 + simulations)
    }
  }

  claim if succeeds {
    every cluster in result.clusters { 0.0 < cluster.probability <= 1.0 }
  }

  claim if succeeds {
    result.expected.size == counts.size
      and every row in result.expected { row.size == counts[0].size }
  }

  grid = Grid.new(counts, expected, allow_for)
  windows = Windows.new(grid.place_count, grid.period_count, distance, limits)
  scores = simulated_scores(grid, windows, simulations, rng.next())
  candidates = strongest(grid, windows, max_clusters)
  proof candidates_match_the_input(candidates, counts, distance, grid, windows)
  proof candidates_are_not_held_fixed(candidates, grid, windows)
  clusters = candidates.map(found => judge(found, grid, scores))

  // Without these, the proof that nothing stronger is missed is close to the prover's limit.
  prove every i, cluster in clusters { is_report_of(cluster, candidates[i]) }
  prove every i, cluster in clusters { is_unbeaten(cluster.score, grid, windows, candidates[..i]) }
  Report { clusters, simulated_scores: scores, expected: expected_table(grid) }
}

pub spec fn share_a_cell(a: Cluster, b: Cluster) -> Bool {
  any place in a.places { b.places.has(place) }
    and any period in a.first_period..=a.last_period { b.first_period <= period <= b.last_period }
}

pub spec fn is_within(cluster: Cluster, limits: Limits, period_count: Int) -> Bool {
  1 <= cluster.places.size <= limits.max_places
    and cluster.radius <= limits.max_radius
    and cluster.observed >= limits.min_events
    and limits.min_periods <= cluster.last_period - cluster.first_period + 1 <= limits.max_periods
    and 0 <= cluster.first_period
    and cluster.last_period < period_count
    and (not limits.ongoing_only or cluster.last_period == period_count - 1)
}

spec fn is_report_of(cluster: Cluster, found: Candidate) -> Bool {
  cluster.places == found.places
    and cluster.first_period == found.start
    and cluster.last_period + 1 == found.end
    and cluster.score == found.score
}

// Only `scan`'s claims use this.
fn after_one_number(take rng: Rng) -> Rng {
  _ = rng.next()
  rng
}

fn judge(found: Candidate, grid: Grid, scores: [F64]) -> Cluster {
  Cluster {
    places: found.places,
    radius: found.radius,
    first_period: found.start,
    last_period: found.end - 1,
    observed: found.tally.events,
    expected: expected_events(found.tally.weight, grid.total),
    excess: excess_events(found.tally, grid.total),
    score: found.score,
    probability: probability(found.score, scores),
  }
}

fn expected_table(grid: Grid) -> List<List<F64>> {
  List.filled_by(grid.place_count, place => {
    grid.weights.chunk(place, grid.period_count).map(weight => expected_events(weight, grid.total))
  })
}

// Scores that should tie can differ in their last digits, as when one window's levels are 0.1 and
// 0.2 and another's is 0.3. This is far above that rounding, and far below any evidence that
// matters.
const tie_margin = 1e-7

// The observed map counts as one of the maps, and a tie counts against the cluster. So luck gives a
// probability of p or less at most p of the time.
fn probability(strength: F64, scores: [F64]) -> F64 {
  claim 0.0 < result <= 1.0

  F64(1 + scores.count(best => best >= strength - tie_margin)) / F64(1 + scores.size)
}
