import ./totals { plain_total }

fn tally(events: Int, weight: i128) -> Tally { Tally { events, weight } }

// The answers were worked out with 60-digit decimals.
test "scores match the textbook formula, even with huge counts" {
  (window, total, answer) = each(
    (tally(20, 1), plain_total(100, 10), 4.44030075868823),
    (tally(5, 1), plain_total(5, 4), 6.931471805599453),
    (tally(1, 1), plain_total(1000, 1_000_000_000), 12.816011723714325),
    (tally(1_000_000_100_000_000, 1), plain_total(4_000_000_000_000_000, 4), 6.666666518518527),
    (tally((1 << 53) - 1, 1), plain_total(1 << 53, 2), 6243314768165321.0),
    (tally(122, 1), plain_total(1000, 10), 2.5309117797977407),
    (tally(123, 1), plain_total(1000, 10), 2.7591677092561113),
    (tally((1 << 52) + 1, 1), plain_total(1 << 53, 2), 2.220446049250313e-16),
  )
  expect (score(window, total) / answer - 1.0).abs() < 1e-14
}

test "a window with no excess scores nothing" {
  window = each(tally(10, 1), tally(9, 1), tally(0, 0), tally(100, 10))
  expect score(window, plain_total(100, 10)) == 0.0
  expect score(tally(0, 0), plain_total(0, 0)) == 0.0
}

test "expected and excess events make up the observed ones" {
  expect expected_events(1, plain_total(100, 8)) == 12.5
  expect excess_events(tally(20, 1), plain_total(100, 8)) == 7.5
}

test "another event raises a score, and more weight lowers it" (
  inside: u8,
  outside: u8,
  part: u8,
  rest: u8,
) {
  window = tally(Int(inside), Int(part) + 1)
  total = plain_total(window.events + Int(outside) + 1, window.weight + Int(rest) + 2)
  before = score(window, total)
  if before > 0.0 {
    expect score(tally(window.events + 1, window.weight), total) > before
    expect score(tally(window.events, window.weight + 1), total) < before
  }
}
