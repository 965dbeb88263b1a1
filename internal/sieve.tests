import random { Rng }
import ./score { expected_events }
import ./totals { plain_total }

// A number from 1 to `most`, in which every magnitude is about as likely.
fn any_magnitude(most: Int, edit rng: Rng) -> Int {
  rng.between(1, max(1, most >> rng.below(64 - u64(most).leading_zeros())))
}

fn expect_a_safe_sieve(seed: u64) {
  var rng = random.new(seed)
  total = plain_total(any_magnitude(1 << 53, edit rng), any_magnitude(1 << 61, edit rng))
  floor = if rng.chance(0.1) { 0.0 } else { 40.0 * rng.float() }
  sieve = Sieve.new(floor, total)
  for _ in 0..100 {
    all = Int(total.weight)
    part = any_magnitude(all, edit rng)
    power_of_two = 1 << (63 - u64(part).leading_zeros())
    for weight in [part, power_of_two, power_of_two - 1, all - part, all] {
      events = sieve.threshold(weight).to_int_clamped(0, total.events)
      expect score(Tally { events, weight }, total) <= floor
    }
  }
}

test "no window that's ruled out scores above the floor" (seed: u64) { expect_a_safe_sieve(seed) }

test "a floor of zero survives rounding, in the threshold and in the score" {
  expect_a_safe_sieve(each(5693361857818929718, 14202301010048304126))
}

test "a rough weight rules out no window whose exact weight scores above the floor" (seed: u64) {
  var rng = random.new(seed)
  events = any_magnitude(1 << 53, edit rng)
  unit: i128 = if rng.chance(0.5) { 1 << 72 } else { events }
  total = Total { events, weight: events * unit, rate: Tally { events: 1, weight: unit } }
  floor = if rng.chance(0.1) { 0.0 } else { 40.0 * rng.float() }
  sieve = Sieve.new(floor, total)
  for _ in 0..100 {
    even = any_magnitude(events, edit rng) * unit
    part = even >> rng.below(80)
    for weight in [even, even - 1, part, total.weight - part, total.weight] {
      most = sieve.threshold(rough(weight, total)).to_int_clamped(0, events)
      expect score(Tally { events: most, weight }, total) <= floor
    }
  }
}

test "a window may beat any best that's no higher than its own score" (seed: u64) {
  var rng = random.new(seed)
  events = any_magnitude(1 << 53, edit rng)
  unit: i128 = if rng.chance(0.5) { 1 << 72 } else { events }
  total = if rng.chance(0.5) {
    plain_total(events, any_magnitude(1 << 61, edit rng))
  } else {
    Total { events, weight: events * unit, rate: Tally { events: 1, weight: unit } }
  }

  sieve = Sieve.new(0.0, total)
  for _ in 0..100 {
    part = max(1, total.weight / any_magnitude(1 << 61, edit rng))
    for weight in [part, max(1, total.weight - part), total.weight] {
      expected = expected_events(weight, total).to_int() else panic("it's at most all the events")
      for extra in [0, 1, any_magnitude(events, edit rng), events] {
        window = Tally { events: min(events, expected + extra), weight }
        own = score(window, total)
        best = if rng.chance(0.2) { 0.0 } else { own }
        expect own == 0.0 or sieve.may_beat(best, F64(window.events), rough(weight, total))
      }
    }
  }
}

test "a large window can't beat a best that's a little above its score" {
  total = plain_total(each(100_000, 1 << 50), 10 << 57)
  tenths = each(1, 5, 9)
  window = Tally { events: total.events / 10 * tenths + total.events.isqrt(), weight: tenths << 57 }
  best = 1.05 * score(window, total)
  expect not Sieve.new(0.0, total).may_beat(best, F64(window.events), tenths << 57)
}

test "windows well under the floor are ruled out" {
  total = plain_total(each(100, 100_000, 1 << 50), 3 << 59)
  sieve = Sieve.new(10.0, total)
  for weight in [3 << 50, 5 << 53, 7 << 55] {
    events = sieve.threshold(weight).to_int() else panic("a threshold is finite")
    expect score(Tally { events: events + 2, weight }, total) > 9.0
  }
}

test "a window with every event and nearly all of the weight isn't ruled out by rounding" {
  total = plain_total(each(1, 1000, 1 << 53), each(1 << 61, (1 << 60) + 999))
  expect Sieve.new(0.0, total).threshold(Int(total.weight) - 1) < F64(total.events)
}
