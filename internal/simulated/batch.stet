// Packs simulated maps side by side in the lanes of vectors, so that one search serves them all.

import random
import ../grid { Grid }
import ../redistribute { keeps_totals, redistribute }
import ../weighing { are_placed }

pub const lane_count = 16

// A number of events for each map in a batch. Floats hold these exactly, since a grid has at most
// 2^53, and they compare faster than Ints.
pub type Lanes = [F64; lane_count]

// Some of a batch's maps, with a bit for each lane.
pub type LaneSet = u32

pub const every_lane = LaneSet.max_value()

// The last `period_count` periods of `size` maps, which are drawn in full from the grid. A search
// sees only those periods, and numbers them from 0. The lanes beyond `size` are empty.
pub type Batch {
  pub readonly grid: read Grid,
  pub readonly period_count: Size,
  pub readonly size: Size,
  cells: List<Lanes>,
} where period_count <= grid.period_count
  // Every map that's searched has exactly the observed number of events, and so does each of its
  // places or periods that's allowed for.
  claim every lane in 0..@size { holds_a_map(@cells, lane, @grid, @period_count) }

// Draws the maps numbered from `first` on. Each has its own stream of random numbers.
pub fn Batch.draw(grid: Grid, period_count: Size, seed: u64, first: Size, size: Size) -> Batch {
  require period_count <= grid.period_count, size <= lane_count
  claim identical(result.grid, grid) and result.period_count == period_count and result.size == size

  var cells = List.filled(grid.place_count * period_count, [0.0; lane_count])
  for lane in 0..size {
    // Filling one lane leaves the earlier ones as they were.
    invariant every done in 0..lane { holds_a_map(cells, done, grid, period_count) }

    var rng = random.stream(seed, first + lane)
    fill_lane(edit cells, lane, redistribute(grid, edit rng), grid, period_count)
  }

  Batch { grid, period_count, size, cells }
}

// A place's events in each period.
pub inline fn Batch.events_at(self, place: Size) -> [Lanes] { @cells.chunk(place, @period_count) }

// A place's weight in each period, which is the same in every map.
pub inline fn Batch.weights_at(self, place: Size) -> [i128] {
  @grid.weights.chunk(place, @grid.period_count)[@grid.period_count - @period_count..]
}

fn fill_lane(edit cells: [Lanes], lane: Int, counts: [Int], grid: Grid, period_count: Size) {
  proved require 0 <= lane < lane_count and period_count <= grid.period_count
  proved require counts.size == grid.counts.size and cells.size == grid.place_count * period_count
  claim lane_is(cells, lane, counts, grid, period_count)
  claim every cell in 0..cells.size {
    every other in 0..lane_count {
      other == lane or identical(cells[cell][other], (old cells)[cell][other])
    }
  }

  for place in 0..grid.place_count {
    row = counts.chunk(place, grid.period_count)[grid.period_count - period_count..]
    edit packed = cells.chunk(place, period_count)
    for period in 0..period_count { packed[period][lane] = F64(row[period]) }
  }
}

// Whether a lane holds the last periods of a map that has exactly the observed totals.
spec fn holds_a_map(cells: [Lanes], lane: Int, grid: Grid, period_count: Int) -> Bool {
  any counts: List<Int> {
    is_redistribution(counts, grid) and lane_is(cells, lane, counts, grid, period_count)
  }
}

spec fn is_redistribution(counts: [Int], grid: Grid) -> Bool {
  counts.sum() == grid.counts.sum()
    and counts.size == grid.counts.size
    and keeps_totals(counts, grid)
    and (every count in counts { count >= 0 })
    and (grid.allow_for is :both or are_placed(counts, grid.shares))
}

spec fn lane_is(cells: [Lanes], lane: Int, counts: [Int], grid: Grid, period_count: Int) -> Bool {
  0 <= lane < lane_count
    and 0 <= period_count <= grid.period_count
    and cells.size == grid.place_count * period_count
    and counts.size == grid.place_count * grid.period_count
    and every place in 0..grid.place_count {
      every period in 0..period_count {
        identical(
          cells[place * period_count + period][lane],
          F64(counts[(place + 1) * grid.period_count - period_count + period]),
        )
      }
    }
}
