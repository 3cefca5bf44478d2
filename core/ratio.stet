// Scales a number by a fraction, using only multiplications and shifts.
//
// The usual 32-bit multiplier makes a clock drift by up to a second in a few years. This one has
// 128 bits after the point and is rounded up, so its error in a product with any u64 is under
// 2^-64. A true product is at least 1/denominator below the next integer, so the error never shows.

// The fraction is whole + high / 2^64 + low / 2^128.
pub type Ratio { whole: u64, high: u64, low: u64 }

pub fn Ratio.new(numerator: u64, denominator: u64) -> Ratio {
  require denominator > 0

  (high, rest) = (numerator % denominator).div_wide(0, denominator)

  // Adding denominator - 1 before the last division rounds it up.
  (low, _) = rest.div_wide(denominator - 1, denominator)
  Ratio { whole: numerator / denominator, high, low }
}

// Returns n * numerator / denominator, rounded down, or none if that doesn't fit in a u64.
pub fn Ratio.scale(self, n: u64) -> u64? {
  // The top 64 bits of the 192-bit product of n and the part after the point.
  middle = n *% @high
  carry = middle +% n.mul_high(@low) < middle
  fraction = n.mul_high(@high) + u64(carry)

  (try n.checked_mul(@whole)).checked_add(fraction)
}
