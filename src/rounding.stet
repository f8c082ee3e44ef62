// What the proofs of the floor burner's meter need to know about rounding. None of this is built.

// Any limit would do that's well under 2^53, where a float stops holding every whole number.
pub const max_fractions = 1 << 50

// However it's rounded, a total of fractions is no more than their number.
pub proof fn rounding_stays_within(total: F64, fraction: F64, count: Int) {
  claim if 0 <= count < max_fractions and 0.0 <= total <= F64(count) and 0.0 <= fraction <= 1.0 {
    0.0 <= total + fraction <= F64(count + 1)
  }

  if 0 <= count < max_fractions and 0.0 <= total <= F64(count) and 0.0 <= fraction <= 1.0 {
    prove F64(count) + 1.0 == F64(count + 1)
  }
}
