import random

const draws = 20_000

fn probability(trials: Int, chance: F64, count: Int) -> F64 {
  (n, k) = (F64(trials), F64(count))
  ways = (n + 1.0).ln_gamma() - (k + 1.0).ln_gamma() - (n - k + 1.0).ln_gamma()
  (ways + k * chance.ln() + (n - k) * (1.0 - chance).ln()).exp()
}

// A right sampler strays this far from the true distribution less than once in 5,000 seeds.
const max_gap = 2.2 / F64(draws).sqrt()

test "draws follow the exact distribution" {
  (trials, chance) =
    each((1, 0.3), (5, 0.01), (20, 0.9), (59, 0.5), (60, 0.5), (100, 0.69), (5000, 0.2))
  var rng = random.new(1), seen = List.filled(trials + 1, 0)
  for _ in 0..draws { seen[binomial(trials, chance, edit rng)] += 1 }

  var gap = 0.0
  for count, times in seen {
    gap += F64(times) / F64(draws) - probability(trials, chance, count)
    expect gap.abs() < max_gap
  }
}

// A binomial draw only uses ratios of large gamma draws, which hide most of a slip in them.
test "gamma draws follow the exact distribution" {
  shape = each(1, 2, 30)
  var rng = random.new(3)
  for rank, draw in List.filled_by(draws, _ => gamma(F64(shape), edit rng)).sorted_by(x => x) {
    // A draw is larger than this one as often as a Poisson count with this mean is below the shape.
    var term = (-draw).exp(), larger = 0.0
    for count in 0..shape {
      larger += term
      term *= draw / F64(count + 1)
    }

    expect (F64(rank) / F64(draws) - (1.0 - larger)).abs() < max_gap
  }
}

test "huge numbers of trials have the right mean and variance" {
  (trials, chance) = each((1_000_000_000, 0.25), (1 << 53, 0.5), (1 << 53, 1e-15), (1 << 53, 1e-13))
  var rng = random.new(2)
  mean = F64(trials) * chance
  deviation = (mean * (1.0 - chance)).sqrt()
  standard =
    List.filled_by(draws, _ => (F64(binomial(trials, chance, edit rng)) - mean) / deviation)
  expect standard.sum().abs() / F64(draws) < 0.03
  expect (standard.sum(z => z * z) / F64(draws) - 1.0).abs() < 0.04
}

test "certain outcomes are certain" (trials: Size, seed: u64) {
  var rng = random.new(seed)
  expect binomial(trials, 0.0, edit rng) == 0
  expect binomial(trials, 1.0, edit rng) == trials
}

test "the largest random number gives a count in the tail, and not far beyond it" {
  chance = each(1e-15, 2e-15, 3e-15)
  expect 30 < by_inversion(1 << 53, chance, 1.0 - F64.epsilon() / 2.0) < 100
}
