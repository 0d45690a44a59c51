// The values that the continuous distributions can draw. A draw outside its type would panic, so
// a claim that a draw never panics also proves that it's inside the support. Each `draw` repeats
// its type's rule as a claim, in case the type is ever loosened.

pub type Finite = F64 where it.is_finite()
pub type Positive = F64 where 0.0 < it <= F64.max_value()
pub type Proportion = F64 where 0.0 < it < 1.0

// A draw that would round to an end of its support becomes the nearest F64 inside it.
pub const smallest_positive = F64.from_bits(1)
pub const largest_proportion = 1.0 - F64.epsilon() / 2.0
