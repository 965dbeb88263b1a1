// Repeats the search on simulated maps.

import parallel
import random
import ./grid { Grid, Tally }
import ./redistribute { redistribute }
import ./score { score }
import ./windows { Windows }

// The best score of each simulated map. Each map has its own stream of random numbers, so the
// scores don't depend on how the work is shared among cores.
pub fn simulated_scores(grid: Grid, windows: Windows, map_count: Size, seed: u64) -> List<F64> {
  claim result.size == map_count

  parallel.filled_by(map_count, index => {
    var rng = random.stream(seed, index)
    best_score(redistribute(grid, edit rng), grid, windows)
  })
}

fn best_score(counts: [Int], grid: Grid, windows: Windows) -> F64 {
  spans = windows.spans
  var best = 0.0
  for around in windows.around {
    for neighborhood in around.neighborhoods {
      for end in spans.first_end()..=grid.period_count {
        for start in spans.first_start(end)..=spans.last_start(end) {
          var tally = Tally { events: 0, weight: 0 }
          for place in around.nearest[..neighborhood.size] {
            row = place * grid.period_count
            tally.events += counts[row + start..row + end].sum()
            tally.weight += grid.weights[row + start..row + end].sum()
          }

          best = max(best, score(tally, grid.total))
        }
      }
    }
  }

  best
}
