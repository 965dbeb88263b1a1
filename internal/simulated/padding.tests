import random
import ../score { score }
import ../tally { Tally }
import ../totals { plain_total }

test "padding that isn't faint never raises a score, at any magnitude" (seed: u64) {
  var rng = random.new(seed)
  for _ in 0..200 {
    (events, weight) = (rng.between(1, 1 << rng.below(54)), rng.between(1 << 60, 1 << 61))
    total = plain_total(events, weight)
    padding = (weight >> faint_bits) + 1
    part = rng.between(1, (weight - padding) >> rng.below(60))
    fair = Int(i128(events) * part / weight)
    window = Tally {
      events: rng.between(fair, fair + ((events - fair) >> rng.below(54))),
      weight: part,
    }

    expect score(Tally { ..window, weight: part + padding }, total) <= score(window, total)
  }
}
