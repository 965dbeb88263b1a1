// A scan that's written out as data, for the tests in tests/ and the scripts in test/.

import clusterscan { AllowFor, Cluster, Limits, Report }
import cores
import random { Rng }
import tasks

pub data Scan {
  counts: List<List<Int>>,
  // Without these, the levels are equal. Under `:both`, none are passed.
  levels: List<List<F64>>? = none,
  // Without these, place `p` is at mile `p` of a road.
  spots: List<(F64, F64)>? = none,
  limits: Limits = Limits { max_places: 1 },
  simulations: Size = 999,
  max_clusters: Size = 10,
  allow_for: AllowFor = :nothing,
}

pub fn Scan.run(self, seed: u64 = 1) -> Report {
  var rng = random.new(seed)
  @run_with(edit rng)
}

pub fn Scan.run_with(self, edit rng: Rng) -> Report {
  clusterscan.scan(
    @counts,
    if @allow_for is :both { [] } else { @levels else @counts.map(row => row.map(_ => 1.0)) },
    (a, b) => @distance(a, b),
    @limits,
    edit rng,
    @simulations,
    @max_clusters,
    @allow_for,
  )
}

fn Scan.distance(self, a: Int, b: Int) -> F64 {
  spots = @spots else return miles_apart(a, b)
  (spots[a].0 - spots[b].0).hypot(spots[a].1 - spots[b].1)
}

// Runs a scan that should take about `factor` times as long as the usual one, or less. It gets
// three times that, so no script depends on how fast the machine is. Its limit is on CPU time, so
// that other work on the machine doesn't count against it.
pub fn Scan.run_within(self, factor: Int, usual: Scan, what: Str) -> Report {
  // An isolated call has one thread, so the usual scan is timed on one too.
  cores.at_most(1)
  start = Clock.monotonic()
  _ = usual.run()
  limits = tasks.Limits { cpu: :total((Clock.monotonic() - start) * (3 * factor)) }
  tasks.isolated(limits: limits, () => @run()) catch tasks.StopReport(_) {
    Log.line("the time grows too fast with {what}")
    panic("a scan took far longer than it should")
  }
}

// The distance on a road where place `p` is at mile `p`.
pub fn miles_apart(a: Int, b: Int) -> F64 { F64(a - b).abs() }

pub fn at_miles(miles: [F64]) -> List<(F64, F64)> { miles.map(mile => (mile, 0.0)) }

// Four places on a road, at distances that never tie.
pub const uneven_road: List<(F64, F64)> = at_miles([0.0, 1.0, 3.0, 7.0])

pub fn counts_by(places: Size, periods: Size, count: fn(Int, Int) -> Int) -> List<List<Int>> {
  List.filled_by(places, place => List.filled_by(periods, period => count(place, period)))
}

fn summary(cluster: Cluster) -> Text {
  window = "{cluster.places} in {cluster.first_period} to {cluster.last_period}"
  events = "{cluster.observed} for {cluster.expected.to_fixed(4)}"
  "{window}: {events}, score {cluster.score.to_fixed(4)}"
}

pub fn summaries(report: Report) -> List<Text> { report.clusters.map(summary) }
