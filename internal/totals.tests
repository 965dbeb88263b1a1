// Totals for the tests of scores and sieves, which need no map.

import ./tally { Tally, Total }

// A total whose rate is its own events and weight, as when nothing is allowed for.
pub fn plain_total(events: Int, weight: i128) -> Total {
  Total { events, weight, rate: Tally { events, weight } }
}
