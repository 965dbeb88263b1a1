test "levels of any magnitude keep their ratios" {
  level = each(5e-324, 1e-300, 0.1, 1e300, F64.max_value() / 2.0)
  shares = to_shares([level, 2.0 * level, level])
  expect shares[0] >= 1 << 58
  expect shares == [shares[0], 2 * shares[0], shares[0]]
}

test "a level that's tiny beside the rest still has a share" {
  expect to_shares([1e300, 1e-300, 0.0])[1..] == [1, 0]
}

test "levels are rounded up, to steps of less than 10^-18 of their total" {
  largest = each(1.0, 1.49, 1.99)
  shares = to_shares([largest, 2.25.ldexp(-60)])
  expect shares.sum() > 1_000_000_000_000_000_000
  expect shares == [largest.ldexp(60).to_int_clamped(0), 3]
}
