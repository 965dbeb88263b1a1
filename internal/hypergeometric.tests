import random

const draws = 20_000

// A right sampler strays this far from the true distribution less than once in 5,000 seeds.
const max_gap = 2.2 / F64(draws).sqrt()

// Each count's probability, from the ratios of neighboring ones. It stops at `last`.
fn probabilities(drawn: Int, marked: Int, total: Int, last: Int) -> List<F64> {
  first = max(0, drawn + marked - total)
  var logs = List.filled(first, -F64.infinity()) + [0.0]
  for count in first..last {
    ways = F64(drawn - count) * F64(marked - count)
    logs.push(logs[count] + (ways / F64(count + 1) / F64(total - drawn - marked + count + 1)).ln())
  }

  top = logs.max() else panic("there's a first count")
  masses = logs.map(log => (log - top).exp())
  sum = masses.sum()
  masses.map(mass => mass / sum)
}

test "draws follow the exact distribution" {
  (drawn, marked, total) = each(
    (1, 1, 2),
    (5, 4, 10),
    (7, 3, 9),
    (3, 18, 20),
    (90, 70, 100),
    (59, 60, 120),
    (60, 60, 120),
    (70, 900, 2000),
    (300, 3000, 300_000),
    (5000, 8000, 11_000),
    (5, 1 << 51, 1 << 53),
    (200, 1 << 51, 1 << 53),
    (300_000_000, 400_000_000, 1 << 53),
    (900_000_000, 800_000_000, 1 << 53),
  )
  last = min(min(drawn, marked), 5000)
  var rng = random.new(1), seen = List.filled(last + 1, 0)
  for _ in 0..draws { seen[hypergeometric(drawn, marked, total, edit rng)] += 1 }

  var gap = 0.0
  for count, probability in probabilities(drawn, marked, total, last) {
    gap += F64(seen[count]) / F64(draws) - probability
    expect gap.abs() < max_gap
  }
}

test "huge draws have the right mean, variance and tails, and are odd as often as even" {
  (drawn, marked, total) = each(
    (1_000_000, 3_000_000, 10_000_000),
    (1 << 52, 1 << 52, 1 << 53),
    ((1 << 53) - 1_000_000, 1 << 51, 1 << 53),
    (7 << 50, 5 << 50, 1 << 53),
  )
  part = F64(marked) / F64(total)
  deviation = (F64(drawn) * part * (1.0 - part) * F64(total - drawn) / F64(total - 1)).sqrt()
  var rng = random.new(2)
  counts = List.filled_by(draws, _ => hypergeometric(drawn, marked, total, edit rng))
  standard = counts.map(count => (F64(count) - F64(drawn) * part) / deviation)

  // These allow about four standard errors.
  expect standard.sum().abs() / F64(draws) < 0.03
  expect (standard.sum(z => z * z) / F64(draws) - 1.0).abs() < 0.04
  expect 25 <= standard.count(z => z.abs() > 3.0) <= 83
  expect 9700 <= counts.count(count => count % 2 == 0) <= 10_300
}

test "certain outcomes are certain" (some_items: u32, other_items: u32, seed: u64) {
  var rng = random.new(seed)
  (part, total) = (Int(some_items), Int(some_items) + other_items)
  expect hypergeometric(0, part, total, edit rng) == 0
  expect hypergeometric(part, 0, total, edit rng) == 0
  expect hypergeometric(total, part, total, edit rng) == part
  expect hypergeometric(part, total, total, edit rng) == part
}

test "the largest random number gives a count in the tail, and not far beyond it" {
  small = each(300_000_000, 400_000_000, 500_000_000)
  expect 30 < by_inversion(small, 500_000_000, 1 << 53, 1.0 - F64.epsilon() / 2.0) < 100
}

// The answers were worked out with 60-digit decimals.
test "ratios of factorials keep their digits at any size" {
  (from, step, answer) = each(
    (0, 3, 1.791759469228055),
    (19, -3, 0.31917273954315173),
    (19, 4, 0.2838622863489156),
    (30, -30, 28.361379785724225),
    (100, 22, 2.1401726455369805),
    (100, 23, 2.3372364840681388),
    (5_000, -70, 0.499252183700208),
    (1_000_000_000, 40_000, 0.7999693331466888),
    (2_251_799_813_685_248, -100_000_000, 2.2204461043239783),
    (9_007_198_254_740_992, 500_000_000, 13.877789064012294),
    (4_503_599_627_370_496, 7, 4.662936703425654e-15),
  )
  expect (bend(from, step) - answer).abs() < 1e-12
}
