// Makes again what a scan makes of one of the model's worlds, so that tests can search it in other
// ways.

import random
import ./grid { Grid }
import ./model { World }
import ./redistribute { redistribute }
import ./windows { Windows }

pub fn grid_of(world: World) -> Grid {
  Grid.new(world.counts, world.given_levels(), world.allow_for)
}

pub fn windows_of(world: World) -> Windows {
  (place_count, period_count) = (world.counts.size, world.counts[0].size)
  Windows.new(place_count, period_count, (a, b) => world.distances[a][b], world.limits)
}

// The cells of the map that a scan simulates from this stream of random numbers.
pub fn simulated_cells(world: World, streams: u64, index: Int) -> List<Int> {
  grid = grid_of(world)
  early = if world.limits.ongoing_only { grid.period_count - world.limits.max_periods } else { 0 }
  var rng = random.stream(streams, index)
  if early <= 1 { return redistribute(grid, edit rng) }

  // The map doesn't say how its events fall among the early periods. These ways keep its totals.
  pooled = grid.pooled(early)
  drawn = redistribute(pooled, edit rng)
  var cells = List<Int>(), deck = List.filled_by(early, period => world.events_in_period(period))
  for place in 0..grid.place_count {
    row = drawn.chunk(place, pooled.period_count)
    var left = row[0]
    for period in 0..early {
      count = match world.allow_for {
        :nothing | :places => if world.levels[place][period] > 0.0 { left } else { 0 }
        :periods => world.counts[place][period]
        :both => min(left, deck[period])
      }

      cells.push(count)
      left -= count
      deck[period] -= count
    }

    cells.extend(row[1..])
  }

  expect cells.sum() == world.events()
  cells
}
