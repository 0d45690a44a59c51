// The prover can't follow std's ln and exp, so the proofs that a draw is inside its support start
// from rough bounds on them, which are checked here. The exact functions meet each bound, so no
// parameter and no bits can make a check fail unless std itself is wrong.

pub fn std_math_is_wrong() -> never { panic("std's ln or exp is far from the true value") }

// The logarithm of a uniform number.
pub fn ln_of_uniform(x: F64) -> F64 {
  require 1e-16 <= x < 1.0
  claim -37.0 <= result <= 0.0

  checked(x.ln(), -37.0, 0.0)
}

// The logarithm of a draw from a gamma distribution whose scale is 1.
pub fn ln_of_draw(x: F64) -> F64 {
  require 0.0 < x <= 5e17
  claim -745.0 <= result <= 41.0

  checked(x.ln(), -745.0, 41.0)
}

pub fn ln_of_scale(x: F64) -> F64 {
  require 1e-290 <= x <= 1e290
  claim -668.0 <= result <= 668.0

  checked(x.ln(), -668.0, 668.0)
}

pub fn finite_exp(x: F64) -> F64 {
  require x <= 709.0
  claim 0.0 <= result <= 1e308

  checked(x.exp(), 0.0, 1e308)
}

inline fn checked(value: F64, low: F64, high: F64) -> F64 {
  if not (low <= value <= high) { std_math_is_wrong() }
  value
}
