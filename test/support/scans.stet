// Scans for the scripts to time. One is timed against another, so that no script depends on how
// fast the machine is.

import clusterscan { AllowFor, Cluster, Limits, Report }
import cores
import random
import tasks

pub data Scan {
  counts: List<List<Int>>,
  // These are left out under `:both`.
  levels: List<List<F64>>,
  spots: List<(F64, F64)>,
  limits: Limits,
  simulations: Size = 999,
  max_clusters: Size = 10,
  allow_for: AllowFor = :nothing,
}

pub fn Scan.run(self) -> Report {
  var rng = random.new(1)
  clusterscan.scan(
    @counts,
    if @allow_for is :both { @levels[..0] } else { @levels[..] },
    (a, b) => (@spots[a].0 - @spots[b].0).hypot(@spots[a].1 - @spots[b].1),
    @limits,
    edit rng,
    @simulations,
    @max_clusters,
    @allow_for,
  )
}

// Runs a scan that should take about `factor` times as long as the usual one, or less. It gets
// three times that. Its limit is on CPU time, so that other work on the machine doesn't count
// against it.
pub fn Scan.run_within(self, factor: Int, usual: Scan, what: Str) -> Report {
  // An isolated call has one thread, so the usual scan is timed on one too.
  cores.at_most(1)
  start = Clock.monotonic()
  _ = usual.run()
  limits = tasks.Limits { cpu: :total((Clock.monotonic() - start) * (3 * factor)) }
  tasks.isolated(limits: limits, () => @run()) catch tasks.StopReport(_) {
    Log.line("the time grows too fast with {what}")
    panic("a scan took far longer than it should")
  }
}

// Place `p` is at mile `p` of a road, and the levels are equal.
pub fn on_a_road(places: Size, periods: Size, limits: Limits, count: fn(Int, Int) -> Int) -> Scan {
  Scan {
    counts: List.filled_by(
      places,
      place => List.filled_by(periods, period => count(place, period)),
    ),
    levels: List.filled(places, List.filled(periods, 1.0)),
    spots: List.filled_by(places, place => (F64(place), 0.0)),
    limits,
  }
}

pub fn summary(cluster: Cluster) -> Text {
  window = "{cluster.places} in {cluster.first_period} to {cluster.last_period}"
  "{window}: {cluster.observed} for {cluster.expected.to_fixed(4)}, score {cluster.score.to_fixed(4)}"
}
