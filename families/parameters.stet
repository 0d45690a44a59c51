// The ranges that parameters are checked against when a distribution is built.

// These leave room for a standard draw, which can be as large as a shape, to be scaled without
// overflowing.
pub const min_scale = 1e-290
pub const max_scale = 1e290

// A logarithm of a draw is about -1 / shape, which has to be finite.
pub const min_shape = 1e-300

// These keep counts well below 2^53, where an F64 starts to skip whole numbers. A count's tails are
// those of a gamma or a beta whose shape is about that count, so shapes have the same limit.
pub const max_poisson_mean = 1e15
pub const max_trials = 1e15
pub const max_shape = 1e15

// Names the parameter that was refused, and the range that it has to be in, including both ends.
pub data InvalidParameter { name: Text, value: F64, low: F64, high: F64 }

InvalidParameter is Shown {
  fn text(self) -> Text { "{@name} must be from {@low} to {@high}, but it is {@value}" }
}

// Whether this refusal is of that parameter, and gives its value and its range.
pub spec fn InvalidParameter.reports(self, name: Str, value: F64, low: F64, high: F64) -> Bool {
  @name == name and identical(@value, value) and @low == low and @high == high
}

pub fn check_range(name: Str, value: F64, low: F64, high: F64) fails InvalidParameter {
  // The test is written this way around so that a NaN fails it.
  if not (low <= value <= high) { fail InvalidParameter { name, value, low, high } }
}
