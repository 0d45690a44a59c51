// Marsaglia and Tsang's rejection method for a gamma distribution whose scale is 1.
//
// It needs a shape of at least 1. A smaller one is drawn with the shape plus 1, and multiplied by
// uniform^(1 / shape). That factor underflows easily, so such draws are made as logarithms.
import ../numerics/checked_math { ln_of_draw }
import ../numerics/rounding { difference_is_ordered, quotient_is_ordered }
import ../numerics/saddle_point { ln_bend }
import ./bits { uniform }
import ./ziggurat { try_exponential, try_normal }

// A candidate is center * (1 + spread * z)^3, for a standard normal z.
pub type StandardGamma { shape: F64, center: F64, spread: F64 }
  claim 1e-300 <= @shape <= 1e15 and 0.66 <= @center <= 1e15 and 0.0 <= @spread <= 0.42

pub fn StandardGamma.new(shape: F64) -> StandardGamma {
  require 1e-300 <= shape <= 1e15

  center = if shape < 1.0 { shape + 2.0 / 3.0 } else { shape - 1.0 / 3.0 }
  StandardGamma { shape, center, spread: 1.0 / (9.0 * center).sqrt() }
}

// Whether draws have to be made by try_logarithm.
pub fn StandardGamma.can_underflow(self) -> Bool { @shape < 1.0 }

// Makes one attempt at a draw. If the shape is below 1, this draws with the shape plus 1.
pub fn StandardGamma.try_draw(self, bits: fn() -> u64) -> F64? {
  claim if result is not none { try_normal never returned none }
  claim if result is some(x) { 0.0 < x <= 5e17 }

  z = try try_normal(bits)
  t = @offset(z)
  if t <= -1.0 { return none }

  // The first test is a cheap lower bound on the second.
  height = uniform(bits())
  is_accepted = height < 1.0 - 0.0331 * (z * z) * (z * z) or height.ln() < @ln_acceptance(t)
  if is_accepted { @candidate(t) } else { none }
}

// This and the next are functions so that each bound is proved apart from the logarithms above.
inline fn StandardGamma.offset(self, z: F64) -> F64 {
  claim if -14.0 <= z <= 14.0 { result <= 6.0 }

  @spread * z
}

inline fn StandardGamma.candidate(self, t: F64) -> F64 {
  claim if -1.0 < t <= 6.0 { 0.0 < result <= 5e17 }

  @center * (1.0 + t) * (1.0 + t) * (1.0 + t)
}

// This is z^2 / 2 + center * (1 - v + ln v) for v = (1 + t)^3, with its largest terms canceled on
// paper. Rounding them would leave an error of center * 1e-16.
fn StandardGamma.ln_acceptance(self, t: F64) -> F64 {
  @center * (3.0 * ln_bend(t) + t * t * (1.5 - t))
}

// Makes one attempt at the logarithm of a draw, for any shape.
pub fn StandardGamma.try_logarithm(self, bits: fn() -> u64) -> F64? {
  claim (result is none) == (StandardGamma.try_draw returned none or try_exponential returned none)
  claim if result is some(x) { -1e302 <= x <= 41.0 }

  logarithm = ln_of_draw(try @try_draw(bits))
  if @can_underflow() { @lowered(logarithm, try try_exponential(bits)) } else { logarithm }
}

// The logarithm of a draw times uniform^(1 / shape), where ln(uniform) is -exponential.
inline fn StandardGamma.lowered(self, logarithm: F64, exponential: F64) -> F64 {
  proved require -745.0 <= logarithm <= 41.0 and 1e-18 <= exponential <= 45.0
  claim -1e302 <= result <= 41.0

  drop = exponential / @shape
  proof quotient_is_ordered(exponential, @shape, 45.0, 1e-300)
  prove 0.0 <= drop <= 5e301
  proof difference_is_ordered(-745.0, 5e301, logarithm, drop)
  logarithm - drop
}
