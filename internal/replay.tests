// Makes a scan's simulated maps again, so that tests can search them in other ways.

import random
import ./grid { Grid }
import ./model { World }
import ./redistribute { redistribute }

// The cells of the map that a scan simulates from this stream of random numbers.
pub fn simulated_cells(world: World, streams: u64, index: Int) -> List<Int> {
  grid = Grid.new(world.counts, world.expected, world.allow_for)
  early = if world.limits.ongoing_only { grid.period_count - world.limits.max_periods } else { 0 }
  var rng = random.stream(streams, index)
  if early <= 1 { return redistribute(grid, edit rng) }

  // The map doesn't say how its events fall among the early periods. These ways keep its totals.
  pooled = grid.pooled(early)
  drawn = redistribute(pooled, edit rng)
  var cells = List<Int>(), deck = List.filled_by(early, period => world.events_in_period(period))
  for place in 0..grid.place_count {
    row = drawn.chunk(place, pooled.period_count)
    var left = row[0]
    for period in 0..early {
      count = match world.allow_for {
        :nothing | :places => if world.expected[place][period] > 0.0 { left } else { 0 }
        :periods => world.counts[place][period]
        :both => min(left, deck[period])
      }

      cells.push(count)
      left -= count
      deck[period] -= count
    }

    cells.extend(row[1..])
  }

  expect cells.sum() == world.events()
  cells
}
