// Kulldorff's scan statistic for Poisson counts.

import ./tally { Tally, Total }

// The share of all the events that goes with this much weight.
pub fn expected_events(weight: i128, total: Total) -> F64 {
  // A map with no events may have no weight at all.
  if weight == 0 { return 0.0 }

  // Where the rate is one event's weight, a whole number of events can be given exactly.
  if total.rate.events == 1 {
    return to_float(weight / total.rate.weight) + at_the_rate(weight % total.rate.weight, total)
  }

  at_the_rate(weight, total)
}

fn at_the_rate(weight: i128, total: Total) -> F64 {
  F64(total.rate.events) * to_float(weight) / to_float(total.rate.weight)
}

// How many more events the window has than expected. The sign is exact.
pub fn excess_events(window: Tally, total: Total) -> F64 {
  F64(scaled_excess(window, total)) / to_float(total.rate.weight)
}

// Gives the same as `F64(weight)`, and much sooner for a weight that fits in an Int.
fn to_float(weight: i128) -> F64 {
  if Int.of(weight) is some(small) { F64(small) } else { F64(weight) }
}

pub fn has_excess(window: Tally, total: Total) -> Bool { scaled_excess(window, total) > 0 }

// The excess times the rate's weight, which is a whole number.
fn scaled_excess(window: Tally, total: Total) -> i128 {
  window.events * total.rate.weight - total.rate.events * window.weight
}

// The log of how much likelier the map is with a higher rate inside the window than with one rate
// everywhere. It's 0 for a window that has no more events than expected.
pub fn score(window: Tally, total: Total) -> F64 {
  claim if total.is_even(window) { result == 0.0 }

  if not has_excess(window, total) { return 0.0 }

  outside = Tally { events: total.events - window.events, weight: total.weight - window.weight }
  excess = excess_events(window, total)
  deviance(window, total, excess) + deviance(outside, total, -excess)
}

// Returns events * ln(events / expected) - excess, which is never negative. The two excesses in a
// score cancel, and leaving them in would drown a small score in their rounding.
fn deviance(part: Tally, total: Total, excess: F64) -> F64 {
  if part.events == 0 { return -excess }

  events = F64(part.events)
  expected = at_the_rate(part.weight, total)
  gap = excess / (events + expected)
  if gap.abs() >= 0.1 { return events * (events / expected).ln() - excess }

  // The log is 2 * (gap + gap^3 / 3 + gap^5 / 5 + …), and its first term absorbs the excess.
  // (Loader, Fast and Accurate Computation of Binomial Probabilities.)
  var tail = 0.0
  for term in reverse 1..9 { tail = (tail + 1.0 / F64(2 * term + 1)) * gap * gap }
  gap * (excess + 2.0 * events * tail)
}
