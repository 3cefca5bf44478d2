import random

// The plain version, which divides the whole 128-bit product.
fn divided(n: u64, numerator: u64, denominator: u64) -> u64? {
  top = n.mul_high(numerator)
  if top < denominator { top.div_wide(n *% numerator, denominator).0 } else { none }
}

test "a second of ticks is exactly a second" {
  hz: u64 = each(1, 3, 32_768, 1_193_182, 19_200_000, 24_000_000, 2_999_999_999, 5_400_000_000)
  expect Ratio.new(1_000_000_000, hz).scale(hz) == 1_000_000_000
}

test "scaling agrees with division" (n: u64, numerator: u64, denominator: u64) {
  if denominator == 0 { return }
  expect Ratio.new(numerator, denominator).scale(n) == divided(n, numerator, denominator)
}

test "scaling agrees with division at the ends of the range" {
  top = u64.max_value()
  edges: [u64; 8] = [1, 2, 3, 1_000_000_000, 1 << 32, 1 << 63, top - 1, top]
  for n in edges {
    for numerator in edges {
      for denominator in edges {
        expect Ratio.new(numerator, denominator).scale(n) == divided(n, numerator, denominator)
      }
    }
  }
}

// A rounding error would show first where the true product is an integer, or just short of one.
test "scaling is exact around each multiple of the denominator" (seed: u32) {
  var rng = random.new(seed)
  for _ in 0..200 {
    numerator = rng.next() >> rng.below(64)
    denominator = max(rng.next() >> rng.below(64), 1)
    multiple = rng.next().round_down(denominator)
    for n in [multiple -% 1, multiple, multiple +% 1] {
      expect Ratio.new(numerator, denominator).scale(n) == divided(n, numerator, denominator)
    }
  }
}
