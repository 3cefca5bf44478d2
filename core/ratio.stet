// Scales a number by a fraction, using only multiplications and shifts.
//
// The usual 32-bit multiplier makes a clock drift by up to a second in a few years. This one has
// 128 bits after the point and is rounded up, so its error in a product with any u64 is under
// 2^-64. A true product is at least 1/denominator below the next integer, so the error never shows.

// The fraction is whole + high / 2^64 + low / 2^128.
pub type Ratio { whole: u64, high: u64, low: u64 }

pub fn Ratio.new(numerator: u64, denominator: u64) -> Ratio {
  require denominator > 0
  claim result.stands_for(numerator, denominator)

  (high, rest) = (numerator % denominator).div_wide(0, denominator)

  // Adding denominator - 1 before the last division rounds it up.
  (low, _) = rest.div_wide(denominator - 1, denominator)
  Ratio { whole: numerator / denominator, high, low }
}

// Returns n * numerator / denominator, rounded down, or none if that doesn't fit in a u64.
pub fn Ratio.scale(self, n: u64) -> u64? {
  claim if result is some(scaled) { scaled == @times(n) } else { @times(n) > u64.max_value() }

  // The top 64 bits of the 192-bit product of n and the part after the point.
  middle = n *% @high
  carry = middle +% n.mul_high(@low) < middle
  fraction = n.mul_high(@high) + u64(carry)

  (try n.checked_mul(@whole)).checked_add(fraction)
}

// With the claims of `new` and `scale`, this says that scaling always equals exact division.
pub proof fn scaling_is_exact(ratio: Ratio, n: u64, numerator: u64, denominator: u64) {
  require ratio.stands_for(numerator, denominator)
  claim ratio.times(n) == n * numerator / denominator

  rounding_never_shows(n, ratio.multiplier(), numerator, denominator)
}

spec fn word() -> Int { 1 << 64 }

// The fraction, shifted left by 128 bits.
spec fn Ratio.multiplier(self) -> Int { (@whole * word() + @high) * word() + @low }

pub spec fn Ratio.times(self, n: Int) -> Int { n * @multiplier() / (word() * word()) }

pub spec fn Ratio.stands_for(self, numerator: Int, denominator: Int) -> Bool {
  0 <= @multiplier() * denominator - numerator * word() * word() < denominator
}

proof fn rounding_never_shows(n: Int, multiplier: Int, numerator: Int, denominator: Int) {
  require 0 <= n < word(), numerator >= 0, 0 < denominator < word()
  require 0 <= multiplier * denominator - numerator * word() * word() < denominator
  claim n * multiplier / (word() * word()) == n * numerator / denominator

  spec one = word() * word()
  spec error = multiplier * denominator - numerator * one
  spec quotient = n * numerator / denominator

  // Even n times the error is less than one, so the product stays below the next integer.
  prove 0 <= n * error < one
  prove 0 <= n * multiplier - quotient * one < one
}
