test "events are divided exactly, and a share gets no weight only if it's zero" (
  levels: List<u16>,
  few: u8,
) {
  shares = to_shares([1e-300] + levels.map(level => F64(level)) + [1e-300])
  events = each(Int(few) + 1, (1 << 53) - Int(few))
  weights = apportion(events, shares)
  expect weights.sum() == events * event_weight
  expect weights.map(weight => weight > 0) == shares.map(share => share > 0)
}

test "shares that expect a whole number of events get exactly their weight" {
  weights = apportion(3, [1, 3, 1, 2, 2])
  expect weights[1] == event_weight and weights[2] + weights[3] == event_weight
}
