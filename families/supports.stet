// The values that the continuous distributions can draw. The parameters' ranges keep draws inside
// these, but the prover can't follow logarithms, so each draw is also checked as it's returned.

pub type Finite = F64 where it.is_finite()
pub type Positive = F64 where 0.0 < it <= F64.max_value()

// A draw that would round to 0 is rounded up to this, the nearest F64 inside the support.
pub const smallest_positive = F64.from_bits(1)
