// Kulldorff's scan statistic for Poisson counts.

import ./grid { Tally }

// The share of all the events that goes with this much weight.
pub fn expected_events(weight: Int, total: Tally) -> F64 {
  // A map with no events may have no weight at all.
  if weight == 0 { return 0.0 }

  F64(total.events) * F64(weight) / F64(total.weight)
}

// How many more events the window has than expected. The sign is exact.
pub fn excess_events(window: Tally, total: Tally) -> F64 {
  F64(scaled_excess(window, total)) / F64(total.weight)
}

// The excess times the total weight, which is a whole number.
fn scaled_excess(window: Tally, total: Tally) -> i128 {
  i128(window.events) * i128(total.weight) - i128(total.events) * i128(window.weight)
}

// The log of how much likelier the map is with a higher rate inside the window than with one rate
// everywhere. It's 0 for a window that has no more events than expected.
pub fn score(window: Tally, total: Tally) -> F64 {
  if scaled_excess(window, total) <= 0 { return 0.0 }

  outside = Tally { events: total.events - window.events, weight: total.weight - window.weight }
  excess = excess_events(window, total)
  deviance(window, total, excess) + deviance(outside, total, -excess)
}

// Returns events * ln(events / expected) - excess, which is never negative. The two excesses in a
// score cancel, and leaving them in would drown a small score in their rounding.
fn deviance(part: Tally, total: Tally, excess: F64) -> F64 {
  if part.events == 0 { return -excess }

  events = F64(part.events)
  expected = expected_events(part.weight, total)
  gap = excess / (events + expected)
  if gap.abs() >= 0.1 { return events * (events / expected).ln() - excess }

  // The log is 2 * (gap + gap^3 / 3 + gap^5 / 5 + …), and its first term absorbs the excess.
  // (Loader, Fast and Accurate Computation of Binomial Probabilities.)
  var tail = 0.0
  for term in reverse 1..9 { tail = (tail + 1.0 / F64(2 * term + 1)) * gap * gap }
  gap * (excess + 2.0 * events * tail)
}
