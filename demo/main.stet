// Looks for unusual runs of burst pipes in a town of eight districts, over twelve months.

import clusterscan { Cluster, Limits }
import random

data District { name: Text, east_km: F64, north_km: F64, pipe_km: F64, bursts: List<Int> }

const districts: List<District> = [
  district("Old Town", 0.0, 0.0, 60.0, [7, 5, 4, 3, 2, 3, 4, 2, 3, 4, 5, 6]),
  district("Harbor", 1.1, -0.6, 40.0, [4, 3, 3, 2, 1, 2, 8, 9, 7, 2, 3, 4]),
  district("Docks", 1.9, -1.2, 30.0, [3, 2, 2, 1, 2, 1, 6, 5, 7, 1, 2, 3]),
  district("Market", -0.9, 0.5, 50.0, [5, 6, 3, 2, 3, 2, 2, 3, 2, 3, 4, 5]),
  district("Hillside", -1.4, 2.3, 20.0, [2, 1, 1, 5, 1, 0, 1, 1, 0, 1, 2, 2]),
  district("Parkway", 0.8, 1.7, 45.0, [4, 5, 3, 2, 2, 3, 1, 2, 3, 2, 3, 5]),
  district("Mill End", -2.6, -0.4, 35.0, [3, 3, 2, 2, 1, 2, 2, 1, 2, 2, 3, 4]),
  district("Newfield", 2.9, 1.5, 55.0, [6, 4, 4, 3, 3, 2, 3, 2, 3, 3, 4, 5]),
]

const months: List<Text> = [
  "Jan", "Feb", "Mar", "Apr", "May", "Jun", "Jul", "Aug", "Sep", "Oct", "Nov", "Dec",
]

// Frost bursts pipes everywhere. Expecting that keeps the winter from being reported as a cluster.
const frost = [2.0, 1.8, 1.3, 1.0, 1.0, 1.0, 1.0, 1.0, 1.0, 1.1, 1.5, 1.9]

fn district(name: Str, east_km: F64, north_km: F64, pipe_km: F64, bursts: [Int]) -> District {
  District { name, east_km, north_km, pipe_km, bursts }
}

fn km_apart(a: District, b: District) -> F64 {
  (a.east_km - b.east_km).hypot(a.north_km - b.north_km)
}

fn print_cluster(cluster: Cluster) {
  names = cluster.places.map(place => districts[place].name).join(", ")
  until = if cluster.last_period > cluster.first_period {
    " to {months[cluster.last_period]}"
  } else {
    ""
  }

  verdict = if cluster.probability <= 0.05 { "worth a look" } else { "could well be luck" }
  Console.print("{names} ({months[cluster.first_period]}{until}): {verdict}")

  amounts = "{cluster.observed} bursts, {cluster.excess.to_fixed(1)} more than expected"
  Console.print("  {amounts}, probability {cluster.probability.to_fixed(3)}")
}

fn main() {
  var rng = random.new(2027)
  report = clusterscan.scan(
    districts.map(place => place.bursts),
    districts.map(place => frost.map(factor => place.pipe_km * factor)),
    (from, to) => km_apart(districts[from], districts[to]),
    Limits { max_places: 4, max_periods: 6 },
    edit rng,
    max_clusters: 3,
  )

  for cluster in report.clusters { print_cluster(cluster) }
}
