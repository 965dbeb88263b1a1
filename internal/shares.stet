// Turns levels into whole numbers. Sums of those are exact in any order, so a window has the same
// weight on the observed map as on a simulated one.

// The shares add up to about 2^61 at most, which leaves room in an Int for rounding them up.
const share_bits = 61

// Scales by a power of two, which keeps the exact ratios of levels such as populations.
pub fn to_shares(levels: [F64]) -> List<Int> {
  claim result.size == levels.size
  claim every cell, share in result { share >= 0 and (share > 0) == (levels[cell] > 0.0) }

  // The levels are brought below 1 before they're added, since their own sum could overflow.
  (_, largest_exponent) = (levels.max() else panic("a map has at least one cell")).frexp()
  (_, sum_exponent) = levels.sum(level => level.ldexp(-largest_exponent)).frexp()
  shift = share_bits - largest_exponent - sum_exponent

  levels.map(level => {
    share = level.ldexp(shift).ceil().to_int(0) else panic("a checked level scales to an Int")
    if level > 0.0 { max(share, 1) } else { 0 }
  })
}
