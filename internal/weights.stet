// Turns levels into whole numbers. Sums of those are exact in any order, so a window has the same
// weight on the observed map as on a simulated one.

// The shares add up to about 2^61 at most, which leaves room in an Int for rounding them up.
const share_bits = 61

// The weight of one expected event, where places or periods have totals of their own. It's far
// finer than one event's shares, and 2^53 times it fits in an i128.
pub const event_weight: i128 = 1 << 72

// Scales by a power of two, which keeps the exact ratios of levels such as populations.
pub fn to_shares(levels: [F64]) -> List<Int> {
  claim result.size == levels.size
  claim every cell, share in result { share >= 0 and (share > 0) == (levels[cell] > 0.0) }

  // The levels are brought below 1 before they're added, since their own sum could overflow.
  (_, largest_exponent) = (levels.max() else panic("a map has at least one cell")).frexp()
  (_, sum_exponent) = levels.sum(level => level.ldexp(-largest_exponent)).frexp()
  shift = share_bits - largest_exponent - sum_exponent

  levels.map(level => {
    share = level.ldexp(shift).ceil().to_int(0) else panic("a checked level scales to an Int")
    if level > 0.0 { max(share, 1) } else { 0 }
  })
}

// Divides the weight of some events in proportion to the shares. It's the running totals that are
// rounded, so the weights add up exactly, and so does any run of them that expects whole events.
pub fn apportion(events: Int, shares: [Int]) -> List<i128> {
  claim result.size == shares.size
  claim result.sum() == events * event_weight
  claim if events >= 0 and shares.all(share => share >= 0) {
    every weight in result { weight >= 0 }
  }

  if events == 0 { return List.filled(shares.size, 0) }

  all_shares = shares.sum()
  if all_shares <= 0 { panic("where there are events, there's a share") }

  // Dividing this first keeps each product within an i128, which is far faster to divide.
  whole = events * event_weight
  (per_share, left_over) = (whole.floor_div(all_shares), whole.floor_mod(all_shares))

  var weights = List<i128>(), shares_so_far = 0, weight_so_far: i128 = 0
  for at, share in shares {
    invariant if events >= 0 and shares.all(each => each >= 0) {
      every weight in weights { weight >= 0 }
    }

    invariant shares_so_far == shares[..at].sum() and weight_so_far == weights.sum()
    invariant weight_so_far * all_shares
      <= events * event_weight * shares_so_far
      < (weight_so_far + 1) * all_shares

    shares_so_far += share
    through = per_share * shares_so_far + (left_over * shares_so_far).floor_div(all_shares)
    prove if events >= 0 and share >= 0 { through >= weight_so_far }
    weights.push(through - weight_so_far)
    weight_so_far = through
  }

  weights
}
