// The prover only tracks the ranges of floats below 1e60, and a scale can be 1e290. But it knows
// that rounding keeps numbers in order, so these lemmas bound a result by the one at its operands'
// limits.

pub proof fn sum_is_ordered(a: F64, b: F64, larger_a: F64, larger_b: F64) {
  require a.is_finite(), b.is_finite(), larger_a.is_finite(), larger_b.is_finite()
  require a <= larger_a, b <= larger_b
  claim a + b <= larger_a + larger_b

  prove a + b <= larger_a + b
}

pub proof fn difference_is_ordered(a: F64, b: F64, larger_a: F64, smaller_b: F64) {
  require a.is_finite(), b.is_finite(), larger_a.is_finite(), smaller_b.is_finite()
  require a <= larger_a, smaller_b <= b
  claim a - b <= larger_a - smaller_b

  prove a - b <= larger_a - b
}

pub proof fn product_is_bounded(a: F64, b: F64, most_a: F64, most_b: F64) {
  require most_a.is_finite(), most_b.is_finite()
  require 0.0 <= a <= most_a, -most_b <= b <= most_b
  claim most_a * -most_b <= a * b <= most_a * most_b

  prove a * -most_b <= a * b <= a * most_b
}

pub proof fn quotient_is_ordered(a: F64, b: F64, larger_a: F64, smaller_b: F64) {
  require larger_a.is_finite(), b.is_finite()
  require 0.0 <= a <= larger_a, 0.0 < smaller_b <= b
  claim a / b <= larger_a / smaller_b

  prove a / b <= larger_a / b
}
