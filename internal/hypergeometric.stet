// Draws from the hypergeometric distribution, in a time that hardly grows with the number of items.

import random { Rng }

// Below this mean, adding up the probabilities is faster than rejection.
const small_mean = 30.0

// How many marked items there are among some that are drawn without being put back.
pub fn hypergeometric(drawn: Size, marked: Size, total: Size, edit rng: Rng) -> Size {
  require drawn <= total, marked <= total
  claim result <= drawn and result <= marked and drawn - result <= total - marked

  // It's as good to draw the items that are left, or to count the unmarked ones, if they're fewer.
  few_drawn = min(drawn, total - drawn)
  few_marked = min(marked, total - marked)
  count = overlap(min(few_drawn, few_marked), max(few_drawn, few_marked), total, edit rng)
  marked_in_few = if few_marked == marked { count } else { few_drawn - count }
  if few_drawn == drawn { marked_in_few } else { marked - marked_in_few }
}

// How many items two random subsets have in common, if neither has more than half of the total.
fn overlap(small: Size, large: Size, total: Size, edit rng: Rng) -> Size {
  claim result <= small

  if small == 0 { return 0 }

  mean = F64(small) * F64(large) / F64(total)
  if mean >= small_mean { return by_rejection(small, large, total, edit rng) }

  // An empty overlap is at least this likely, which settles most cells of a sparse map.
  uniform = rng.float()
  if uniform < 1.0 - mean { 0 } else { by_inversion(small, large, total, uniform) }
}

// The first count whose cumulative probability is above `uniform`.
fn by_inversion(small: Size, large: Size, total: Size, uniform: F64) -> Size {
  claim result <= small

  // The overlap is empty if each of the small subset's items is outside the large one.
  in_neither = total - small - large
  last_misses = (-F64(large) / F64(total - small + 1)).log1p()
  log_empty = F64(small) * last_misses + bend(in_neither, small) - bend(total - small, small)

  var mass = log_empty.exp(), cumulative = 0.0
  for count in 0..small {
    // Rounding can keep the sum just short of 1, so it also ends once it has stopped growing.
    if uniform < cumulative + mass or cumulative + mass == cumulative { return count }
    cumulative += mass
    mass *= F64(small - count) * F64(large - count) / (F64(count + 1) * F64(in_neither + count + 1))
  }

  small
}

// Stadlober's method. (The Ratio of Uniforms Approach for Generating Discrete Random Variates.) It
// works in steps from the mode, since a float near 2^51 has no room for a fraction.
fn by_rejection(small: Size, large: Size, total: Size, edit rng: Rng) -> Size {
  claim result <= small

  mode = Int(i128(small + 1) * (large + 1) / (total + 2))
  center = F64(i128(small) * large - i128(mode) * total) / F64(total) + 0.5
  (small_part, large_part) = (F64(small) / F64(total), F64(large) / F64(total))
  variance =
    F64(small) * large_part * (1.0 - large_part) * (1.0 - small_part) * F64(total) / F64(total - 1)

  // The constants are 2 * sqrt(2 / e) and 3 - 2 * sqrt(3 / e).
  width = 1.7155277699214135 * (variance + 0.5).sqrt() + 0.8989161620588988

  // A count's probability is inversely proportional to the factorials of the items that are in
  // both subsets, in neither, and in each one alone. These are their numbers at the mode.
  (in_neither, only_small, only_large) = (total - small - large + mode, small - mode, large - mode)
  slope = (F64(mode + 1) * F64(in_neither + 1) / (F64(only_small + 1) * F64(only_large + 1))).ln()
  loop {
    height = 1.0 - rng.float()
    offset = (center + width * (rng.float() - 0.5) / height).floor()
    step = offset.to_int(-mode, only_small) else continue
    log_drop = F64(step) * slope
      + bend(mode, step)
      + bend(in_neither, step)
      + bend(only_small, -step)
      + bend(only_large, -step)
    if 2.0 * height.ln() <= -log_drop { return mode + step }
  }
}

// Returns ln((from + step)! / from!) - step * ln(from + 1). The log of a factorial can be 10^17, so
// subtracting two of those would leave nothing but their rounding.
fn bend(from: Int, step: Int) -> F64 {
  (start, end) = (F64(from + 1), F64(from + step + 1))
  gap = F64(step) / (start + end)
  if start < 20.0 or gap.abs() >= 0.1 {
    return end.ln_gamma() - start.ln_gamma() - F64(step) * start.ln()
  }

  // This is Stirling's formula, with ln(end / start) as 2 * (gap + gap^3 / 3 + gap^5 / 5 + …).
  square = gap * gap
  var tail = 0.0
  for term in reverse 1..8 { tail = (tail + 1.0 / F64(2 * term + 1)) * square }
  gap * (F64(step - 1) + (2.0 * end - 1.0) * tail) + stirling_error(end) - stirling_error(start)
}

// What Stirling's formula leaves out of ln_gamma(x), to within 10^-13 for an x of 16 or more.
fn stirling_error(x: F64) -> F64 {
  inverse = 1.0 / x
  square = inverse * inverse
  inverse * (1.0 / 12.0 - square * (1.0 / 360.0 - square * (1.0 / 1260.0 - square / 1680.0)))
}
