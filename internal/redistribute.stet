// Makes the maps that chance alone would give.

import random { Rng }
import ./binomial { binomial }
import ./grid { Grid }

// Returns a count for each of the grid's cells, as if each observed event had landed in a cell of
// its own choosing, with chances in proportion to the shares.
pub fn redistribute(grid: Grid, edit rng: Rng) -> List<Int> {
  claim result.sum() == grid.counts.sum()
  claim result.size == grid.counts.size
  claim every cell, count in result { count >= 0 and (count == 0 or grid.shares[cell] > 0) }

  // Each cell in turn takes its share of the events that are left.
  var counts = List<Int>(), events_left = grid.total.events, share_left = grid.shares.sum()
  for share in grid.shares {
    count = if share == 0 {
      0
    } else if share == share_left {
      events_left
    } else if share > share_left - share {
      // A chance near 1 would round away the later cells' share, so that share is what's drawn.
      events_left - binomial(events_left, F64(share_left - share) / F64(share_left), edit rng)
    } else {
      binomial(events_left, F64(share) / F64(share_left), edit rng)
    }

    counts.push(count)
    events_left -= count
    share_left -= share
  }

  counts
}
