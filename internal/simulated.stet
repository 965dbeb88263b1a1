// Repeats the search on simulated maps, which is where nearly all of a scan's time goes.
//
// This shares the maps out among the cores, in batches. The modules in simulated/ draw a batch and
// search it.

import parallel
import ./grid { Grid }
import ./simulated/batch { Batch, lane_count }
import ./simulated/search { best_scores }
import ./windows { Spans, Surroundings, Windows }

// The best score of each simulated map. Each map has its own stream of random numbers, so the
// scores don't depend on how the work is shared among lanes and cores.
pub fn simulated_scores(grid: Grid, windows: Windows, map_count: Size, seed: u64) -> List<F64> {
  require windows.around.size == grid.place_count, windows.spans.period_count == grid.period_count
  claim result.size == map_count

  // Only the periods that no window reaches are pooled and left out, and nothing else changes.
  claim any simulate(drawn, centers, spans, _, _) returned best {
    early = windows.spans.early_periods()
    identical(best, result)
      and (identical(drawn, grid) or drawn.is_pooling_of(grid, early))
      and identical(centers, windows.around[..])
      and identical(spans.limits, windows.spans.limits)
      and spans.period_count == grid.period_count - early
  }

  // No window reaches the early periods. So they're drawn as one, which only has to keep the
  // totals, and they aren't searched at all. A single one isn't pooled, since under `:periods` that
  // would replace its shares, and so change a seed's maps.
  early = windows.spans.early_periods()
  spans = windows.spans.without_early_periods()
  if early > 1 {
    simulate(grid.pooled(early), windows.around, spans, map_count, seed)
  } else {
    simulate(grid, windows.around, spans, map_count, seed)
  }
}

// Draws maps from the grid, and searches as many of their last periods as the spans cover.
fn simulate(
  grid: Grid,
  centers: [Surroundings],
  spans: Spans,
  map_count: Size,
  seed: u64,
) -> List<F64> {
  require centers.size == grid.place_count, spans.period_count <= grid.period_count
  claim result.size == map_count

  batches = parallel.filled_by(map_count.ceil_div(lane_count), index => {
    first = index * lane_count
    size = min(lane_count, map_count - first)
    best_scores(Batch.draw(grid, spans.period_count, seed, first, size), centers, spans)
  })

  List.filled_by(map_count, index => batches[index / lane_count][index % lane_count])
}
