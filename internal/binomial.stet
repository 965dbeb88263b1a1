// Draws from the binomial distribution, in a time that hardly grows with the number of trials.

import random { Rng }

// Below this mean, adding up the probabilities is faster than splitting the trials.
const small_mean = 30.0

// How many of the trials succeed, if each has this chance.
pub fn binomial(trials: Size, chance: F64, edit rng: Rng) -> Size {
  claim result <= trials

  // Think of each trial as a uniform number that succeeds if it's below the chance. Drawing the
  // one of a given rank settles all those on one side of it. A rank near the mean leaves a new mean
  // of about its square root. (Devroye, Non-Uniform Random Variate Generation, X.4.3.)
  var successes: Size = 0, open = trials, open_chance = chance
  loop {
    invariant successes + open <= trials
    decreases open

    mean = F64(open) * open_chance
    if open_chance <= 0.5 and mean < small_mean {
      return successes + by_inversion(open, open_chance, rng.float())
    }

    if F64(open) - mean < small_mean {
      return successes + open - by_inversion(open, 1.0 - open_chance, rng.float())
    }

    rank = mean.to_int(1, open) else panic("a mean is at most the number of trials")
    pivot = beta(F64(rank), F64(open + 1 - rank), edit rng)
    if pivot < open_chance {
      successes += rank
      open -= rank
      open_chance = (open_chance - pivot) / (1.0 - pivot)
    } else {
      open = rank - 1
      open_chance /= pivot
    }
  }
}

// The first count whose cumulative probability is above `uniform`.
fn by_inversion(trials: Size, chance: F64, uniform: F64) -> Size {
  claim result <= trials

  // No success is at least this likely, which settles most cells of a sparse map without a log.
  if uniform < 1.0 - F64(trials) * chance { return 0 }

  odds = chance / (1.0 - chance)
  var mass = (F64(trials) * (-chance).log1p()).exp(), cumulative = 0.0
  for count in 0..trials {
    // Rounding can keep the sum just short of 1, so it also ends once it has stopped growing.
    if uniform < cumulative + mass or cumulative + mass == cumulative { return count }
    cumulative += mass
    mass *= odds * F64(trials - count) / F64(count + 1)
  }

  trials
}

fn beta(a: F64, b: F64, edit rng: Rng) -> F64 {
  first = gamma(a, edit rng)
  first / (first + gamma(b, edit rng))
}

// Marsaglia and Tsang's method, for a shape of at least 1.
fn gamma(shape: F64, edit rng: Rng) -> F64 {
  center = shape - 1.0 / 3.0
  spread = 1.0 / (9.0 * center).sqrt()
  loop {
    normal = rng.normal()
    root = 1.0 + spread * normal
    if root <= 0.0 { continue }

    cube = root * root * root
    square = normal * normal
    uniform = rng.float()
    if uniform < 1.0 - 0.0331 * square * square
        or uniform.ln() < square / 2.0 + center * (1.0 - cube + cube.ln()) {
      return center * cube
    }
  }
}
