import random
import ./model { Window, is_close, random_world }
import ./windows { Limits }

// Searches places that are a mile apart along a road.
fn on_a_road(counts: [List<Int>], expected: [List<F64>], max_count: Size) -> List<Window> {
  grid = Grid.new(counts, expected)
  limits = Limits { max_places: 3 }
  windows = Windows.new(grid.place_count, grid.period_count, (a, b) => F64(a - b).abs(), limits)
  strongest(grid, windows, max_count).map(candidate => candidate.window())
}

fn Candidate.window(self) -> Window {
  Window { places: @places.sorted(), first: @start, last: @end - 1 }
}

fn even(counts: [List<Int>]) -> List<List<F64>> { counts.map(row => row.map(_ => 1.0)) }

test "a place can be in two clusters, at different times" {
  counts: List<List<Int>> = [[9, 0, 0, 0, 7], [9, 0, 0, 0, 0], [0, 0, 0, 0, 0]]
  expect on_a_road(counts, even(counts), 9)
    == [Window { places: [0, 1], first: 0, last: 0 }, Window { places: [0], first: 4, last: 4 }]
  expect on_a_road(counts, even(counts), 1).size == 1
}

test "a map that's just as expected has no clusters" {
  expect on_a_road([[1, 1, 1], [1, 1, 1]], [[0.1, 0.1, 0.1], [0.1, 0.1, 0.1]], 9).is_empty()
  expect on_a_road([[0], [0]], [[0.0], [0.0]], 9).is_empty()
}

test "a cluster isn't padded with cells where nothing is expected" {
  counts: List<List<Int>> = [[0, 0, 0], [0, 5, 0], [0, 0, 0], [0, 0, 0]]
  expected: List<List<F64>> = [[0.0, 0.0, 0.0], [0.0, 1.0, 0.0], [0.0, 0.0, 0.0], [1.0, 1.0, 1.0]]
  expect on_a_road(counts, expected, 9) == [Window { places: [1], first: 1, last: 1 }]
}

test "equal clusters come in order of center, and then of time" {
  counts: List<List<Int>> = [[4, 0, 0, 0, 4], [0, 0, 0, 0, 0], [0, 0, 0, 0, 0], [0, 0, 4, 0, 0]]
  found = on_a_road(counts, even(counts), 9)
  expect found.map(window => (window.places[0], window.first)) == [(0, 0), (0, 4), (3, 2)]
}

test "each window is the model's strongest of those that are left" (seed: u64) {
  var rng = random.new(seed)
  world = random_world(edit rng).with_any_least(edit rng)
  grid = Grid.new(world.counts, world.expected, world.allow_for)
  windows =
    Windows.new(grid.place_count, grid.period_count, (a, b) => world.distances[a][b], world.limits)

  var taken = List<Window>()
  for candidate in strongest(grid, windows, 99) {
    window = candidate.window()
    expect world.windows().has(window) and not taken.any(other => window.overlaps(other))
    expect candidate.tally.events == world.observed_in(window)
    expect is_close(candidate.score, world.score(window))
    expect is_close(candidate.score, world.best_score(taken))
    taken.push(window)
  }

  expect world.best_score(taken) == 0.0
}
