// The ranges that parameters are checked against when a distribution is built, and the refusals of
// a quantile's probability and a draw's limits.

// These leave room for a standard draw, which can be as large as a shape, to be scaled without
// overflowing.
pub const min_scale = 1e-290
pub const max_scale = 1e290

// A logarithm of a draw is about -1 / shape, which has to be finite.
pub const min_shape = 1e-300

// The limit on a shape, a Poisson mean and a number of trials. It keeps counts well below 2^53,
// where an F64 starts to skip whole numbers.
pub const max_count = 1e15

// Names the parameter that was refused, and the range that it has to be in, including both ends.
pub data InvalidParameter { name: Text, value: F64, low: F64, high: F64 }

InvalidParameter is Shown {
  fn text(self) -> Text { "{@name} must be from {@low} to {@high}, but it is {@value}" }
}

// Whether this refusal is of that parameter, and gives its value and its range.
pub spec fn InvalidParameter.reports(self, name: Str, value: F64, low: F64, high: F64) -> Bool {
  @name == name and identical(@value, value) and @low == low and @high == high
}

pub fn check_range(name: Str, value: F64, low: F64, high: F64) fails InvalidParameter {
  // The test is written this way around so that a NaN fails it.
  if not (low <= value <= high) { fail InvalidParameter { name, value, low, high } }
}

// A quantile was asked for with this probability, which isn't strictly between 0 and 1.
pub data InvalidProbability { value: F64 }

InvalidProbability is Shown {
  fn text(self) -> Text {
    "a quantile's probability must be above 0 and below 1, but it is {@value}"
  }
}

pub fn check_probability(p: F64) fails InvalidProbability {
  if not (0.0 < p < 1.0) { fail InvalidProbability { value: p } }
}

// A normal draw was asked for between these limits, which are NaN, backwards or equal.
pub data InvalidLimits { low: F64, high: F64 }

InvalidLimits is Shown {
  fn text(self) -> Text { "there is nothing to draw from {@low} to {@high}" }
}

// A Poisson draw was asked for between these limits, which hold no count that can happen.
pub data InvalidCountLimits { low: Int, high: Int }

InvalidCountLimits is Shown {
  fn text(self) -> Text { "there is no count to draw from {@low} to {@high}" }
}
