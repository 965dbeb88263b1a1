// Rules out weak windows without taking a log.
//
// The score is a convex function of a window's events and weight. So if two windows both score no
// more than some floor, then so does any that lies on or under the straight line between them. A
// sieve has such a line for each doubling of the weight. It goes by rough weights, which are
// faster.
//
// A batch of maps shares one floor, which can be far below some of their best scores, as when few
// windows have enough events. So what gets through is then tried against its own map's best.

import ./score { score }
import ./tally { Tally, Total }

// The lines are drawn for a slightly lower floor, which leaves room for rounding in the scores.
const floor_margin = 0.999

// They're also a little too shallow, so that rounding can't lift a threshold to the next event.
const slope_margin = 1.0 - 1e-14

data Line { from_weight: Int = 0, events: F64 = 0.0, slope: F64 = 0.0 }

// A line's index is the number of leading zeros in the weights that it covers.
pub type Sieve {
  pub readonly floor: F64,
  lines: [Line; 65],
  all_events: F64,
  // The events that a unit of rough weight expects. It has the slope's margin, so it's never too
  // high.
  rate: F64,
}

// How many of a weight's low bits have to go for any sum of them to fit in an Int.
fn spare_bits(total: Total) -> Int { 64 - u64(total.weight >> 63).leading_zeros() }

// A weight without those bits. It's rounded down, so it can only make a window look stronger.
pub fn rough(weight: i128, total: Total) -> Int { Int(weight >> spare_bits(total)) }

pub fn Sieve.new(floor: F64, total: Total) -> Sieve {
  whole = rough(total.weight, total)
  var lines = [Line {}; 65], from_weight = 0, from_events = 0
  while from_weight < whole {
    weight = from_weight + min(max(1, from_weight), whole - from_weight)
    exact_weight = i128(weight) << spare_bits(total)
    events = most_events(exact_weight, from_events, floor * floor_margin, total)
    slope = slope_margin * F64(events - from_events) / F64(weight - from_weight)
    lines[line_index(from_weight)] = Line { from_weight, events: F64(from_events), slope }
    (from_weight, from_events) = (weight, events)
  }

  all_events = F64(total.events)
  rate = slope_margin * (all_events / F64(total.weight)).ldexp(spare_bits(total))
  Sieve { floor, lines, all_events, rate }
}

// A window of this rough weight can only score above the floor if it has more events than this.
pub inline fn Sieve.threshold(self, weight: Int) -> F64 {
  line = @lines[line_index(weight)]
  line.events + (line.slope * F64(weight - line.from_weight)).floor()
}

// Whether a window of this rough weight could score above `best`. With c of the N events where e
// are expected, its score is the integral of N (c - t) / (t (N - t)) for t from e to c. That's at
// most N (c - e)^2 / (2 e (N - c)), which is close when c is near e.
pub inline fn Sieve.may_beat(self, best: F64, events: F64, weight: Int) -> Bool {
  expected = @rate * F64(weight)
  excess = events - expected
  @all_events * excess * excess.abs()
    > 2.0 * floor_margin * expected * best * (@all_events - events)
}

inline fn line_index(weight: Int) -> Int { u64(weight).leading_zeros() }

// The most events that a window of this weight can have without scoring above the floor, given a
// number that's known to be safe.
fn most_events(weight: i128, known_safe: Int, floor: F64, total: Total) -> Int {
  var safe = known_safe, too_many = total.events + 1
  while too_many - safe > 1 {
    events = safe + (too_many - safe) / 2
    if score(Tally { events, weight }, total) <= floor { safe = events } else { too_many = events }
  }

  safe
}
