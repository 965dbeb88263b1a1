import random
import ./grid { AllowFor }
import ./model { is_close, random_world }
import ./redistribute { redistribute }
import ./replay { grid_of, simulated_cells, windows_of }
import ./score { score }
import ./tally { Tally }
import ./windows { Limits }

// Scores every window of one map, adding up its cells afresh each time.
fn plain_best_score(counts: [Int], grid: Grid, windows: Windows) -> F64 {
  spans = windows.spans
  var best = 0.0
  for around in windows.around {
    for neighborhood in around.neighborhoods {
      for end in spans.first_end()..=grid.period_count {
        for start in spans.first_start(end)..=spans.last_start(end) {
          var tally = Tally { events: 0, weight: 0 }
          for place in around.nearest[..neighborhood.size] {
            row = place * grid.period_count
            tally.events += counts[row + start..row + end].sum()
            tally.weight += grid.weights[row + start..row + end].sum()
          }

          if tally.events >= spans.limits.min_events { best = max(best, score(tally, grid.total)) }
        }
      }
    }
  }

  best
}

fn simulated_map(grid: Grid, seed: u64, index: Int) -> List<Int> {
  var rng = random.stream(seed, index)
  redistribute(grid, edit rng)
}

test "each score is the model's best on that simulated map" (seed: u64) {
  var rng = random.new(seed)
  world = random_world(edit rng).with_any_least(edit rng)
  grid = grid_of(world)
  windows = windows_of(world)
  for index, best in simulated_scores(grid, windows, rng.between(1, 20), seed) {
    expect is_close(best, world.with_cells(simulated_cells(world, seed, index)).best_score([]))
  }
}

test "the sieve and the lanes change no score, however many events there are" {
  events = each(1, 2, 9, 300, 100_000, 1 << 53)
  spread = each(0.0, 1.0, 12.0)
  min_events = each(1, events / 3 + 2, events)
  var rng = random.new(events), counts = List.filled(12, List.filled(6, 0))
  counts[0][0] = events
  grid = Grid.new(counts, counts.map(row => row.map(_ => (spread * rng.normal()).exp())))
  limits = Limits { max_places: 12, min_events }
  windows = Windows.new(12, 6, (a, b) => F64(a * a - b * b).abs(), limits)

  // That's two full batches and part of a third.
  map_count = 2 * lane_count + 3
  expect simulated_scores(grid, windows, map_count, 7) == List.filled_by(
    map_count,
    index => plain_best_score(simulated_map(grid, 7, index), grid, windows),
  )
}

// Such a map has many windows with the same events, which tie or differ only by rounding.
test "a nearly empty map gets exactly its best score, however faint some levels are" (seed: u64) {
  var rng = random.new(seed)
  (place_count, period_count) = (rng.between(1, 7), rng.between(1, 8))
  faint = [0.0, 1e-300, 1e-17, 1e-15, 1e-13, 1e-11, 1.0][rng.below(7)]
  var levels = List.filled_by(place_count, _ => List.filled_by(period_count, _ => {
    if rng.chance(0.7) { faint * rng.float() } else { rng.float() }
  }))

  var counts = List.filled(place_count, List.filled(period_count, 0))
  for _ in 0..rng.between(1, 6) {
    (place, period) = (rng.below(place_count), rng.below(period_count))
    counts[place][period] += 1
    levels[place][period] = 0.5 + rng.float()
  }

  min_periods = if rng.chance(0.5) { 1 } else { rng.between(1, period_count) }
  ongoing_only = rng.chance(0.3)
  limits = Limits {
    max_places: rng.between(1, place_count),
    min_periods,
    max_periods: rng.between(if ongoing_only { period_count } else { min_periods }, period_count),
    ongoing_only,
    min_events: rng.between(1, 2),
  }

  miles = List.filled_by(place_count, _ => F64(rng.below(6)))
  allow_for = AllowFor.all[rng.below(4)]
  grid = Grid.new(counts, if allow_for is :both { [] } else { levels }, allow_for)
  windows = Windows.new(place_count, period_count, (a, b) => (miles[a] - miles[b]).abs(), limits)
  map_count = lane_count + 3
  expect simulated_scores(grid, windows, map_count, seed) == List.filled_by(
    map_count,
    index => plain_best_score(simulated_map(grid, seed, index), grid, windows),
  )
}

test "a window that rounding makes stronger with a faint cell isn't passed over" {
  var rng = random.new(1), padded_wins = 0
  for _ in 0..300 {
    // The faint cell is in the next period, or in the next place.
    (heavy, faint) = (0.1 + rng.float(), 3e-16 * rng.float())
    grid = if rng.chance(0.5) {
      Grid.new([[9, 0], [11, 0]], [[heavy, faint], [1.0, 0.0]])
    } else {
      Grid.new([[9], [0], [11]], [[heavy], [faint], [1.0]])
    }

    windows = Windows.new(grid.place_count, grid.period_count, (a, b) => F64(a + b), Limits {
      max_places: 2,
    })

    cells = Windows.new(grid.place_count, grid.period_count, (a, b) => F64(a + b), Limits {
      max_places: 1,
      max_periods: 1,
    })

    for index, best in simulated_scores(grid, windows, 4, 7) {
      map = simulated_map(grid, 7, index)
      expect best == plain_best_score(map, grid, windows)
      if best > plain_best_score(map, grid, cells) { padded_wins += 1 }
    }
  }

  expect padded_wins > 10
}
