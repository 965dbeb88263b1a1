// Draws from the binomial distribution, in a time that hardly grows with the number of trials.

import random { Rng }

// Below this mean, adding up the probabilities is faster than splitting the trials.
const small_mean = 30.0

// How many of the trials succeed, if each has this chance.
pub fn binomial(trials: Size, chance: F64, edit rng: Rng) -> Size {
  claim result <= trials

  if chance > 0.5 { return trials - binomial(trials, 1.0 - chance, edit rng) }

  mean = F64(trials) * chance
  if mean < small_mean { return by_inversion(trials, chance, rng.float()) }

  // Think of each trial as a uniform number that succeeds if it's below the chance. Drawing the
  // one of a given rank settles all those on one side of it. A rank near the mean leaves a new mean
  // of about its square root. (Devroye, Non-Uniform Random Variate Generation, X.4.3.)
  rank = mean.to_int(1, trials) else panic("a mean is at most the number of trials")
  pivot = beta(F64(rank), F64(trials + 1 - rank), edit rng)
  if pivot < chance {
    rank + binomial(trials - rank, (chance - pivot) / (1.0 - pivot), edit rng)
  } else {
    rank - 1 - binomial(rank - 1, (pivot - chance) / pivot, edit rng)
  }
}

// The first count whose cumulative probability is above `uniform`.
fn by_inversion(trials: Size, chance: F64, uniform: F64) -> Size {
  claim result <= trials

  // No success is at least this likely, which settles most cells of a sparse map without a log.
  if uniform < 1.0 - F64(trials) * chance { return 0 }

  odds = chance / (1.0 - chance)
  var mass = (F64(trials) * (-chance).log1p()).exp(), cumulative = 0.0
  for count in 0..trials {
    // Rounding can keep the sum just short of 1, so it also ends once it has stopped growing.
    if uniform < cumulative + mass or cumulative + mass == cumulative { return count }
    cumulative += mass
    mass *= odds * F64(trials - count) / F64(count + 1)
  }

  trials
}

fn beta(a: F64, b: F64, edit rng: Rng) -> F64 {
  first = gamma(a, edit rng)
  first / (first + gamma(b, edit rng))
}

// Marsaglia and Tsang's method, for a shape of at least 1.
fn gamma(shape: F64, edit rng: Rng) -> F64 {
  center = shape - 1.0 / 3.0
  spread = 1.0 / (9.0 * center).sqrt()
  loop {
    normal = rng.normal()
    root = 1.0 + spread * normal
    if root <= 0.0 { continue }

    cube = root * root * root
    square = normal * normal
    uniform = rng.float()
    if uniform < 1.0 - 0.0331 * square * square
        or uniform.ln() < square / 2.0 + center * (1.0 - cube + cube.ln()) {
      return center * cube
    }
  }
}
