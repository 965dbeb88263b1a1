import random
import ./model { Window, World, is_close, random_world }
import ./replay { grid_of, windows_of }
import ./windows { Limits }

// Searches places that are a mile apart along a road.
fn clusters_in(counts: [List<Int>], levels: [List<F64>], max_count: Size) -> List<Window> {
  grid = Grid.new(counts, levels)
  limits = Limits { max_places: 3 }
  windows = Windows.new(grid.place_count, grid.period_count, (a, b) => F64(a - b).abs(), limits)
  strongest(grid, windows, max_count).map(candidate => candidate.window())
}

fn Candidate.window(self) -> Window {
  Window { places: @places.sorted(), first: @start, last: @end - 1 }
}

fn even(counts: [List<Int>]) -> List<List<F64>> { counts.map(row => row.map(_ => 1.0)) }

test "a place can be in two clusters, at different times" {
  counts: List<List<Int>> = [[9, 0, 0, 0, 7], [9, 0, 0, 0, 0], [0, 0, 0, 0, 0]]
  expect clusters_in(counts, even(counts), 9)
    == [Window { places: [0, 1], first: 0, last: 0 }, Window { places: [0], first: 4, last: 4 }]
  expect clusters_in(counts, even(counts), 1).size == 1
}

test "a map that's just as expected has no clusters" {
  expect clusters_in([[1, 1, 1], [1, 1, 1]], [[0.1, 0.1, 0.1], [0.1, 0.1, 0.1]], 9).is_empty()
  expect clusters_in([[0], [0]], [[0.0], [0.0]], 9).is_empty()
}

test "a cluster isn't padded with cells where nothing is expected" {
  counts: List<List<Int>> = [[0, 0, 0], [0, 5, 0], [0, 0, 0], [0, 0, 0]]
  levels: List<List<F64>> = [[0.0, 0.0, 0.0], [0.0, 1.0, 0.0], [0.0, 0.0, 0.0], [1.0, 1.0, 1.0]]
  expect clusters_in(counts, levels, 9) == [Window { places: [1], first: 1, last: 1 }]
}

test "equal clusters come in order of center, and then of time" {
  counts: List<List<Int>> = [[4, 0, 0, 0, 4], [0, 0, 0, 0, 0], [0, 0, 0, 0, 0], [0, 0, 4, 0, 0]]
  found = clusters_in(counts, even(counts), 9)
  expect found.map(window => (window.places[0], window.first)) == [(0, 0), (0, 4), (3, 2)]
}

test "each window is the model's strongest of those that are left" (seed: u64) {
  var rng = random.new(seed)
  world = random_world(edit rng).with_any_least(edit rng)
  grid = grid_of(world)
  windows = windows_of(world)

  var taken = List<Window>()
  for candidate in strongest(grid, windows, 99) {
    window = candidate.window()
    expect world.windows().has(window) and not taken.any(other => window.overlaps(other))
    expect candidate.tally.events == world.observed_in(window)
    expect is_close(candidate.score, world.score(window))
    expect is_close(candidate.score, world.best_score(taken))
    taken.push(window)
  }

  expect world.best_score(taken) == 0.0
}

test "on a long map too, each window is the strongest that's left, and ties go by the rules" (
  seed: u64,
) {
  var rng = random.new(seed)
  (place_count, period_count) = (rng.between(1, 3), rng.between(10, 70))
  counts = List.filled_by(place_count, _ => List.filled_by(period_count, _ => 2 * rng.below(2)))
  min_periods = if rng.chance(0.6) { 1 } else { rng.between(1, period_count) }
  limits = Limits {
    max_places: rng.between(1, 3),
    min_periods,
    max_periods: min_periods + rng.below(1 << rng.below(6)),
    ongoing_only: rng.chance(0.2),
    min_events: rng.between(1, 8),
  }

  distances = List.filled_by(place_count, _ => List.filled_by(place_count, _ => rng.float()))
  world = World { counts, levels: even(counts), distances, limits }
  grid = grid_of(world)

  // The package's own score is used here, so that the same windows tie.
  var ranked = List<(F64, Int, Int, Int, Int, Window)>()
  for center in 0..place_count {
    for window in world.windows_around(center) {
      weight = grid.weights[0] * window.places.size * window.length()
      strength = score(Tally { events: world.observed_in(window), weight }, grid.total)
      if strength > 0.0 {
        ranked.push((-strength, window.places.size, window.length(), center, window.first, window))
      }
    }
  }

  var taken = List<Window>()
  for entry in ranked.sorted_by(each => (each.0, each.1, each.2, each.3, each.4)) {
    if not taken.any(other => entry.5.overlaps(other)) { taken.push(entry.5) }
  }

  expect strongest(grid, windows_of(world), 999).map(candidate => candidate.window()) == taken
}
