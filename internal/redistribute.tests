import random
import ./model { random_world }
import ./replay { grid_of }

test "a simulated map has the observed events, and none where none are expected" (seed: u64) {
  var rng = random.new(seed)
  world = random_world(edit rng)
  counts = redistribute(grid_of(world), edit rng)
  expect counts.sum() == world.events()
  for cell, level in world.levels.flatten() {
    expect counts[cell] >= 0 and (level > 0.0 or counts[cell] == 0 or world.allow_for is :both)
  }
}

test "a simulated map has exactly the totals that are allowed for" (seed: u64) {
  var rng = random.new(seed)
  world = random_world(edit rng)
  map = world.with_cells(redistribute(grid_of(world), edit rng))
  if world.allow_for is :places | :both {
    expect map.counts.map(row => row.sum()) == world.counts.map(row => row.sum())
  }

  if world.allow_for is :periods | :both {
    for period in 0..world.counts[0].size {
      expect map.events_in_period(period) == world.events_in_period(period)
    }
  }
}

test "cells vary and covary as they do in a multinomial distribution" {
  events = each(3, 100, 1_000_000_000_000)
  shares = [0.1, 0.6, 0.05, 0.25]
  grid = Grid.new([[events, 0], [0, 0]], [[2.0, 12.0], [1.0, 5.0]])
  var rng = random.new(3)
  maps = List.filled_by(10_000, _ => redistribute(grid, edit rng))

  // Scaled this way, every average below has a standard error of 0.005 or less.
  errors = maps.map(counts => {
    List.filled_by(4, cell => (F64(counts[cell]) - F64(events) * shares[cell]) / F64(events).sqrt())
  })

  for a in 0..4 {
    expect (errors.sum(error => error[a]) / 10_000.0).abs() < 0.02
    for b in 0..4 {
      covariance = (if a == b { shares[a] } else { 0.0 }) - shares[a] * shares[b]
      expect (errors.sum(error => error[a] * error[b]) / 10_000.0 - covariance).abs() < 0.015
    }
  }
}

test "a cell with a tiny level gets its share, before or after one that has nearly all the weight" {
  tiny_cell = each(0, 1)
  level = each(5e-17, 1.6e-16, 3e-15)
  var levels: List<F64> = [1.0, 1.0], counts: List<Int> = [1 << 53, 1 << 53]
  (levels[tiny_cell], counts[tiny_cell]) = (level, 0)
  grid = Grid.new([counts], [levels])
  var rng = random.new(4)
  mean = F64(List.filled_by(10_000, _ => redistribute(grid, edit rng)[tiny_cell]).sum()) / 10_000.0

  // That's four standard errors, and one step of the weights.
  share = level.ldexp(53)
  expect (mean - share).abs() < 0.04 * share.sqrt() + 1.0 / 128.0
}

test "under both, each map comes up as often as it does over all shuffles of the periods" {
  grid = Grid.new([[2, 0, 1], [0, 0, 0], [0, 1, 0], [1, 1, 0]], [], :both)
  places = [0, 0, 0, 2, 3, 3]
  var shuffles = Map<List<Int>, Int>()
  for way in 0..720 {
    var periods: List<Int> = [0, 0, 0, 1, 1, 2], cells = List.filled(12, 0), choices = way
    for place in places {
      at = choices % periods.size
      choices /= periods.size
      cells[3 * place + periods.remove(at)] += 1
    }

    shuffles.increment(cells)
  }

  var rng = random.new(5), seen = Map<List<Int>, Int>()
  for _ in 0..36_000 { seen.increment(redistribute(grid, edit rng)) }

  expect seen.size == shuffles.size
  for cells, ways in shuffles {
    // That's four standard errors.
    expect F64(seen[cells] - 50 * ways).abs() < 4.0 * F64(50 * ways).sqrt()
  }
}
