// Whole scans of maps that the slow model makes or judges. Worked examples are in tests/.

import random
import ./internal/model { Window, World, is_close, random_world }
import ./internal/replay { simulated_cells }

fn scan_world(world: World, seed: u64, simulations: Size) -> Report {
  var rng = random.new(seed)
  scan_world_with(world, edit rng, simulations)
}

fn scan_world_with(world: World, edit rng: Rng, simulations: Size) -> Report {
  scan(
    world.counts,
    world.given_levels(),
    (a, b) => world.distances[a][b],
    world.limits,
    edit rng,
    simulations,
    99,
    world.allow_for,
  )
}

fn Cluster.window(self) -> Window {
  Window { places: @places.sorted(), first: @first_period, last: @last_period }
}

test "a report agrees with the model" (seed: u64, simulations: u8) {
  var rng = random.new(seed)
  world = random_world(edit rng).with_any_least(edit rng)
  report = scan_world(world, seed, simulations % 20)
  expect report.simulated_scores.size == simulations % 20

  var taken = List<Window>()
  for cluster in report.clusters {
    window = cluster.window()
    expect world.windows().has(window) and not taken.any(other => window.overlaps(other))
    expect is_close(cluster.score, world.best_score(taken))
    expect is_close(cluster.score, world.score(window))
    expect cluster.observed == world.observed_in(window)
    expect is_close(cluster.expected, world.expected_in(window))
    expect is_close(cluster.excess, F64(cluster.observed) - world.expected_in(window))

    away = [0.0] + cluster.places[1..].map(place => world.distances[cluster.places[0]][place])
    expect away.is_sorted() and away.last() == cluster.radius

    rank = 1 + report.simulated_scores.count(best => best >= cluster.score - 1e-7)
    expect cluster.probability == F64(rank) / F64(simulations % 20 + 1)
    taken.push(window)
  }

  expect world.best_score(taken) == 0.0
}

test "a report has the model's expected events for each cell" (seed: u64) {
  var rng = random.new(seed)
  world = random_world(edit rng).with_any_least(edit rng)
  table = scan_world(world, seed, 0).expected
  expect table.map(row => row.size) == world.counts.map(row => row.size)
  for place, row in table {
    for period, events in row { expect is_close(events, world.expected_at(place, period)) }
  }
}

test "ties go to fewer places, fewer periods, the lower center and then the earlier span" (
  seed: u64,
) {
  // With equal levels, many windows tie by expecting as many events and having as many.
  var rng = random.new(seed)
  drawn = random_world(edit rng)
  world = World {
    ..drawn,
    counts: drawn.counts.map(row => row.map(_ => 3 * rng.below(2))),
    levels: drawn.levels.map(row => row.map(_ => 1.0)),
  }.with_any_least(edit rng)

  var taken = List<Window>()
  for cluster in scan_world(world, seed, 0).clusters {
    window = cluster.window()
    center = cluster.places[0]
    for rival_center in 0..world.counts.size {
      for rival in world.windows_around(rival_center) {
        is_tied = is_close(world.expected_in(rival), world.expected_in(window))
          and world.observed_in(rival) == cluster.observed
        if is_tied and not taken.any(other => rival.overlaps(other)) {
          expect (window.places.size, window.length(), center, window.first)
            <= (rival.places.size, rival.length(), rival_center, rival.first)
        }
      }
    }

    listed = cluster.places[1..].map(place => (world.distances[center][place], place))
    expect listed.is_sorted()
    taken.push(window)
  }
}

test "each simulated map gets the model's search, under all of the caller's limits" (seed: u64) {
  var rng = random.new(seed), twin = random.new(seed)
  world = random_world(edit rng).with_any_least(edit rng)
  streams = twin.next()
  for index, best in scan_world(world, seed, rng.between(1, 20)).simulated_scores {
    expect is_close(best, world.with_cells(simulated_cells(world, streams, index)).best_score([]))
  }
}

// With few events and small whole levels, many windows tie that are made of different cells.
fn sparse_world(edit rng: Rng) -> World {
  world = random_world(edit rng)
  levels = world.levels.map(row => row.map(_ => F64(rng.between(1, 3))))
  var cells = List.filled(levels.flatten().size, 0)
  for _ in 0..rng.between(1, 4) { cells[rng.below(cells.size)] += 1 }
  World { ..world, levels }.with_cells(cells)
}

test "every map that's as strong as a cluster counts against it, in any unit of the levels" (
  seed: u64,
) {
  var rng = random.new(seed), twin = random.new(seed)
  streams = twin.next()
  for _ in 0..10 {
    whole = sparse_world(edit rng).with_any_least(edit rng)
    unit = (10.0 * rng.normal()).exp()
    scaled = World { ..whole, levels: whole.levels.map(row => row.map(level => level * unit)) }
    rivals = List.filled_by(9, index => {
      whole.with_cells(simulated_cells(scaled, streams, index)).best_score([])
    })

    for cluster in scan_world(scaled, seed, 9).clusters {
      strength = whole.score(cluster.window())
      rank = 1 + rivals.count(best => best > strength or is_close(best, strength))
      expect cluster.probability == F64(rank) / 10.0
    }
  }
}

// Counts and levels of every magnitude that's accepted, which the model's floats couldn't follow.
fn extreme_world(edit rng: Rng) -> World {
  world = random_world(edit rng)
  most = (1 << 53) / world.counts.flatten().size
  (spread, middle) = ([1, 30, 70, 2000][rng.below(4)], rng.between(-1074, 1023))
  levels = world.levels.map(row => row.map(level => {
    exponent = (middle + rng.between(-spread, spread)).clamp(-1074, 1023)
    if level == 0.0 { 0.0 } else { (1.0 + rng.float()).ldexp(exponent) }
  }))

  counts = world.counts.map(row => row.map(count => {
    if count == 0 { 0 } else { most >> [0, rng.below(54)][rng.below(2)] }
  }))

  World { ..world, counts, levels }
}

// The two searches are meant to be one and the same, so they can't differ even by rounding.
test "a simulated map gets exactly the best score that it would if it had been observed" (
  seed: u64,
) {
  var rng = random.new(seed), twin = random.new(seed)
  drawn = if rng.chance(0.5) { random_world(edit rng) } else { extreme_world(edit rng) }
  world = drawn.with_any_least(edit rng)
  streams = twin.next()
  for index, best in scan_world(world, seed, rng.between(1, 18)).simulated_scores {
    observed = scan_world(world.with_cells(simulated_cells(world, streams, index)), seed, 0)
    expect best == (observed.clusters.first()?.score else 0.0)
  }
}

test "extreme counts and levels give finite numbers that add up" (seed: u64) {
  var rng = random.new(seed)
  report = scan_world(extreme_world(edit rng), seed, 3)
  expect report.simulated_scores.all(best => best.is_finite() and best >= 0.0)
  for cluster in report.clusters {
    expect cluster.score.is_finite() and cluster.expected > 0.0 and cluster.excess > 0.0
    expect ((cluster.expected + cluster.excess) / F64(cluster.observed) - 1.0).abs() < 1e-14
  }
}

test "what a choice holds fixed is never listed, not even through rounding" (seed: u64) {
  var rng = random.new(seed)
  world = if rng.chance(0.5) { random_world(edit rng) } else { extreme_world(edit rng) }
  (place_count, period_count) = (world.counts.size, world.counts[0].size)

  // With only such spans to choose from, no stronger cluster can hide one.
  whole_spans = Limits { max_places: place_count, min_periods: period_count }
  if world.allow_for is :places | :both {
    expect scan_world(World { ..world, limits: whole_spans }, seed, 0).clusters.is_empty()
  }

  for cluster in scan_world(world, seed, 0).clusters {
    if world.allow_for is :places | :both { expect cluster.window().length() < period_count }
    if world.allow_for is :periods | :both { expect cluster.places.size < place_count }
  }
}

test "a place or a period that's allowed for can have a unit of its own" (seed: u64) {
  var rng = random.new(seed)
  world = World { ..random_world(edit rng), allow_for: each(:places, :periods) }
  exponents = List.filled_by(6, _ => rng.between(-1000, 1000))
  var levels = world.levels
  for place, edit row in levels {
    for period, edit level in row {
      level = level.ldexp(exponents[if world.allow_for is :places { place } else { period }])
    }
  }

  expect scan_world(World { ..world, levels }, seed, 3) == scan_world(world, seed, 3)
}

// This goes by the model's own list of maps, so it knows nothing of how the package makes them.
fn expect_the_chances_of_every_map(world: World, seed: u64) {
  outcomes = world.every_map().map((map, chance) => (world.with_cells(map).best_score([]), chance))
  scores = scan_world(world, seed, 4000).simulated_scores
  for bar in Set.of(outcomes.map(((best, _)) => best.bits())).keys().map(F64.from_bits) {
    exact = outcomes.sum(((best, chance)) => if best >= bar - 1e-9 { chance } else { 0.0 })

    // A right simulation strays this far less than once in 5,000 seeds.
    expect (F64(scores.count(best => best >= bar - 1e-9)) / 4000.0 - exact).abs() < 0.035
  }

  expect scores.all(found => outcomes.any(((best, _)) => is_close(found, best)))
}

test "simulated scores come up as often as they do over all possible maps, under each limit" {
  limits = each(
    Limits { max_places: 3 },
    Limits { max_places: 1 },
    Limits { max_places: 3, max_radius: 1.0 },
    Limits { max_places: 3, min_periods: 2 },
    Limits { max_places: 3, max_periods: 1 },
    Limits { max_places: 3, ongoing_only: true },
    Limits { max_places: 1, min_events: 2 },
  )
  world = World {
    counts: [[0, 3], [0, 0], [0, 0]],
    levels: [[1.0, 2.0], [1.5, 3.0], [0.7, 2.5]],
    distances: [[0.0, 1.0, 3.0], [1.0, 0.0, 2.0], [3.0, 2.0, 0.0]],
    limits,
  }

  expect_the_chances_of_every_map(world, 8)
}

test "however long the history, simulated scores come up as often as over all possible maps" {
  set_time_limit(120s)
  seed = u64(each(0..12))
  var rng = random.new(seed)
  (place_count, recent) = (rng.between(2, 3), rng.between(1, 3))
  period_count = recent + rng.between(1, 4)

  // Each period has a scale of its own, and some cells before the last period expect nothing.
  scales = List.filled_by(period_count, _ => rng.normal().exp())
  levels = List.filled_by(place_count, _ => List.filled_by(period_count, period => {
    if period < period_count - 1 and rng.chance(0.2) { return 0.0 }
    scales[period] * (0.2 + rng.float())
  }))

  var cells = List.filled(place_count * period_count, 0)
  cells[period_count - 1] = 1
  for _ in 0..3 {
    cells[rng.weighted(levels.flatten()) else panic("some level is positive")] += 1
  }

  world = World {
    counts: levels.map(row => row.map(_ => 0)),
    levels,
    distances: List.filled_by(place_count, _ => List.filled_by(place_count, _ => rng.float())),
    limits: Limits {
      max_places: rng.between(1, 2),
      min_periods: rng.between(1, recent),
      max_periods: recent,
      ongoing_only: true,
      min_events: rng.between(1, 2),
    },
    allow_for: each(AllowFor.all),
  }.with_cells(cells)

  expect_the_chances_of_every_map(world, seed)
}

test "a scan takes one number from the generator, however much it simulates" (seed: u64) {
  var rng = random.new(seed), twin = random.new(seed)
  world = random_world(edit rng)
  _ = random_world(edit twin)
  _ = scan_world_with(world, edit rng, each(0, 1, 17))
  _ = twin.next()
  expect rng.next() == twin.next()
}

test "a map with exactly the expected events has no clusters" (seed: u64) {
  var rng = random.new(seed)
  world = random_world(edit rng)
  levels = world.counts.map(row => row.map(count => F64(count)))
  allow_for: AllowFor = each(:nothing, :places, :periods)
  expect scan_world(World { ..world, levels, allow_for }, seed, 1).clusters.is_empty()
}

test "under both, a map whose places all follow one pattern is just as expected" (seed: u64) {
  var rng = random.new(seed)
  world = random_world(edit rng)
  pattern = world.counts[0].map(_ => rng.below(1 << rng.below(25)))
  sizes = world.counts.map(_ => rng.below(1 << rng.below(25)))
  counts = sizes.map(size => pattern.map(count => size * count))
  report = scan_world(World { ..world, counts, allow_for: :both }, seed, 1)
  expect report.clusters.is_empty()
  expect report.expected == counts.map(row => row.map(count => F64(count)))
}

test "a cluster that only the rounding of levels makes has a probability of 1" (seed: u64) {
  var rng = random.new(seed)
  world = random_world(edit rng)
  unit = (10.0 * rng.normal()).exp()
  levels = world.counts.map(row => row.map(count => F64(count) * unit))
  allow_for: AllowFor = each(:nothing, :places, :periods)
  for cluster in scan_world(World { ..world, levels, allow_for }, seed, 9).clusters {
    expect cluster.probability == 1.0 and cluster.excess < 1e-9 * cluster.expected
  }
}
