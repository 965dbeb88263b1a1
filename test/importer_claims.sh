#!/bin/sh
# Proves a user's own claims that rest on `scan`'s. Stet proves this package's claims again for that,
# with the user's `distance`, so they can fail there even though they pass here.
set -eu

package=$PWD
work=$(mktemp -d)
trap 'rm -rf "$work"' EXIT

cd "$work"
stet new user tool empty
cd user
stet add "$package" local/clusterscan
rm -f src/main.tests
cat > src/main.stet <<'END'
import random
import local/clusterscan { Limits, Report }

fn scan_road(counts: [List<Int>], levels: [List<F64>]) -> Report {
  claim if succeeds { every cluster in result.clusters { cluster.probability > 0.0 } }

  var rng = random.new(1)
  clusterscan.scan(counts, levels, (a, b) => F64(a - b).abs(), Limits { max_places: 3 }, edit rng)
}

fn main() { Console.print("{scan_road([[1, 9]], [[1.0, 1.0]]).clusters.size}") }
END

stet prove --thorough
