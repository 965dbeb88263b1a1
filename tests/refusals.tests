// What a caller sees when a scan's input is bad.

import clusterscan { AllowFor, Limits, scan }
import random

// Unlike a `Scan`, this can hold distances that no map has.
data Input {
  counts: List<List<Int>>,
  levels: List<List<F64>>,
  distances: List<List<F64>>,
  limits: Limits,
  allow_for: AllowFor = :nothing,
}

// Returns the message of a scan's refusal, and expects it to have left the generator alone.
fn refusal(input: Input) -> Text? {
  var rng = random.new(7), twin = random.new(7)
  _ = scan(
    input.counts,
    if input.allow_for is :both { [] } else { input.levels },
    (a, b) => input.distances[a][b],
    input.limits,
    edit rng,
    allow_for: input.allow_for,
  ) catch e {
    expect rng.next() == twin.next()
    return "{e}"
  }

  none
}

test "a refusal says what's wrong and where, and takes no random number" {
  good = Input {
    counts: [[0, 2], [1, 0]],
    levels: [[1.0, 1.0], [1.0, 1.0]],
    distances: [[F64.nan(), 1.0], [1.0, -1.0]],
    limits: Limits { max_places: 2 },
    allow_for: each(AllowFor.all),
  }

  // A place's distance to itself is never asked for.
  expect refusal(good) is none

  expect refusal(Input { ..good, counts: [], levels: [] })
    == "a map needs at least one place and one period"
  expect refusal(Input { ..good, counts: [[0, 2], [1]] })
    == "the counts and expected levels must all cover the same places and periods"
  expect refusal(Input { ..good, counts: [[0, 2], [-1, 0]] })
    == "the count at place 1, period 0 is negative"
  if good.allow_for is not :both {
    expect refusal(Input { ..good, levels: [[1.0, 1.0], [1.0]] })
      == "the counts and expected levels must all cover the same places and periods"
    expect refusal(Input { ..good, levels: [[1.0, 1.0], [-1.0, 1.0]] })
      == "the expected level at place 1, period 0 is negative or isn't finite"
    expect refusal(Input { ..good, levels: [[1.0, 0.0], [1.0, 1.0]] })
      == "there are events at place 0, period 1, where the expected level is zero"
  }

  expect refusal(Input { ..good, counts: [[0, 1 << 53], [1, 0]] })
    == "the counts add up to more than 2^53"
  expect refusal(Input { ..good, distances: [[0.0, 1.0], [-1.0, 0.0]] })
    == "the distance from place 1 to place 0 is negative or NaN"
  expect refusal(Input { ..good, limits: Limits { max_places: 2, max_radius: -1.0 } })
    == "max_radius is negative or NaN"
  expect refusal(Input { ..good, limits: Limits { max_places: 2, min_periods: 3 } })
    == "min_periods is more than max_periods, or than the map has"
}

test "where several things are wrong, the cells come first, then the limits and the distances" {
  var input = Input {
    counts: [[0, 2], [-1, 0]],
    levels: [[1.0, 0.0], [1.0, 1.0]],
    distances: [[-1.0, -1.0], [-1.0, -1.0]],
    limits: Limits { max_places: 2, max_radius: -1.0, min_periods: 3 },
  }

  expect refusal(input) == "there are events at place 0, period 1, where the expected level is zero"
  input.levels[0][1] = 1.0
  expect refusal(input) == "the count at place 1, period 0 is negative"
  input.counts[1][0] = 1
  expect refusal(input) == "max_radius is negative or NaN"
  input.limits = Limits { max_places: 2, min_periods: 3 }
  expect refusal(input) == "min_periods is more than max_periods, or than the map has"
  input.limits = Limits { max_places: 2 }
  expect refusal(input) == "the distance from place 0 to place 1 is negative or NaN"
}
