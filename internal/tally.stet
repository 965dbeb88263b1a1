// What a window or a whole map holds. A weight is a whole number that's in proportion to the
// expected events.

// The events and the weight in some set of cells.
pub data Tally { events: Int, weight: i128 }

// The whole map's tally. Its `rate` is the same ratio of events to weight, in numbers that are
// small enough for `events * rate.weight` to fit in an i128.
pub data Total { events: Int, weight: i128, rate: Tally }

// Whether a window expects exactly the events that it has.
pub spec fn Total.is_even(self, window: Tally) -> Bool {
  window.events * @rate.weight == @rate.events * window.weight
}
