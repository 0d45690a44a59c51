// The prover can't follow std's ln, so the proofs that a draw is inside its support start from
// rough bounds on it, which are checked here. The exact function meets each with room to spare, so
// no parameter and no bits can make a check fail unless std itself is wrong.

pub fn std_math_is_wrong() -> never { panic("a logarithm from std is far from the true one") }

// The logarithm of a uniform number.
pub fn ln_of_uniform(x: F64) -> F64 {
  require 1e-16 <= x < 1.0
  claim -37.0 <= result <= 0.0

  logarithm = x.ln()
  if not (-37.0 <= logarithm <= 0.0) { std_math_is_wrong() }
  logarithm
}
