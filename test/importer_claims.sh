#!/bin/sh
# Proves a user's own claims that rest on `scan`'s. Stet proves this package's claims again for that,
# with the user's `distance`, so they can fail there even though they pass here.
set -eu

package=$PWD
work=$(mktemp -d)
trap 'rm -rf "$work"' EXIT

cd "$work"
stet new user tool empty
cd user
stet add "$package" local/clusterscan
rm -f src/main.tests
cat > src/main.stet <<'END'
import random { Rng }
import local/clusterscan { Limits, Report, is_within, share_a_cell }

fn scan_roads(
  counts: [List<Int>],
  levels: [List<F64>],
  miles: [List<F64>],
  limits: Limits,
  edit rng: Rng,
) -> Report {
  claim if counts.is_empty() { fails }
  claim if fails { identical(rng, old rng) }
  claim if succeeds { result.clusters.size <= 10 and result.simulated_scores.size == 999 }
  claim if succeeds {
    every i, cluster in result.clusters {
      0.0 < cluster.probability <= 1.0
        and is_within(cluster, limits, counts[0].size)
        and (every place in cluster.places { 0 <= place < counts.size })
        and (i == 0 or result.clusters[i - 1].score >= cluster.score)
        and every earlier in result.clusters[..i] { not share_a_cell(cluster, earlier) }
    }
  }

  clusterscan.scan(counts, levels, (a, b) => miles.get(a)?.get(b) else F64.nan(), limits, edit rng)
}

fn main() {
  var rng = random.new(1)
  report = scan_roads([[1, 9]], [[1.0, 1.0]], [[0.0]], Limits { max_places: 1 }, edit rng)
  Console.print("{report.clusters.size}")
}
END

stet prove --thorough
