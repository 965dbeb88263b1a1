// Kulldorff's scan statistic for Poisson counts.

import ./grid { Tally }

// The window's share of all the events, going by its weight.
pub fn expected_events(window: Tally, total: Tally) -> F64 {
  F64(total.events) * F64(window.weight) / F64(total.weight)
}

// How many more events the window has than expected. The sign is exact.
pub fn excess_events(window: Tally, total: Tally) -> F64 {
  F64(scaled_excess(window, total)) / F64(total.weight)
}

// The excess times the total weight, which is a whole number.
fn scaled_excess(window: Tally, total: Tally) -> i128 {
  i128(window.events) * i128(total.weight) - i128(total.events) * i128(window.weight)
}

// The log of how much likelier the map is with a higher rate inside the window than with one rate
// everywhere. It's 0 for a window that has no more events than expected.
pub fn score(window: Tally, total: Tally) -> F64 {
  if scaled_excess(window, total) <= 0 { return 0.0 }

  outside = Tally { events: total.events - window.events, weight: total.weight - window.weight }
  excess = excess_events(window, total)
  log_likelihood(window, total, excess) + log_likelihood(outside, total, -excess)
}

// Returns events * ln(events / expected). Where that ratio is close to 1, as it is with large
// counts, the log is taken from the excess so that its digits aren't lost.
fn log_likelihood(part: Tally, total: Tally, excess: F64) -> F64 {
  if part.events == 0 { return 0.0 }

  events = F64(part.events)
  expected = expected_events(part, total)
  events
    * if excess.abs() < expected / 2.0 {
      (excess / expected).log1p()
    } else {
      (events / expected).ln()
    }
}
