import math { tau }
import ../numerics/checked_math { std_math_is_wrong }
import ../numerics/rounding { product_is_bounded, sum_is_ordered }
import ../numerics/search {
  Goal, InvalidProbability, Searchable, check_probability, find_beside_median, is_past_quantile,
  is_past_upper_quantile, just_before, number_at, numbers_keep_order, reaches,
}
import ../numerics/tails { Tails }
import ../sampling/between { InvalidLimits, normal_tries, try_normal_curve }
import ../sampling/bits { TooManyRejections, advance, first_accepted }
import ../sampling/ziggurat { try_normal }
import ./parameters { InvalidParameter, check_range, max_scale, min_scale }
import ./supports { Finite }

const ln_root_tau = 0.5 * tau.ln()
const root_half = 0.5.sqrt()

// The bell curve.
pub type Normal { pub readonly mean: F64, pub readonly standard_deviation: F64 }
  claim -max_scale <= @mean <= max_scale and min_scale <= @standard_deviation <= max_scale

// The mean is from -1e290 to 1e290, and the standard deviation is from 1e-290 to 1e290.
pub fn Normal.new(mean: F64, standard_deviation: F64) -> Normal fails InvalidParameter
    uses nothing {
  claim succeeds == (-1e290 <= mean <= 1e290 and 1e-290 <= standard_deviation <= 1e290)
  claim if succeeds {
    result.mean == mean and result.standard_deviation == standard_deviation
  }

  claim if fails problem {
    if not (-1e290 <= mean <= 1e290) {
      problem.reports("mean", mean, -1e290, 1e290)
    } else {
      problem.reports("standard_deviation", standard_deviation, 1e-290, 1e290)
    }
  }

  check_range("mean", mean, -max_scale, max_scale)
  check_range("standard_deviation", standard_deviation, min_scale, max_scale)
  Normal { mean, standard_deviation }
}

// Draws a number. `next` returns 64 random bits and the next state, and `state` is left after the
// last word that was read, even if the draw fails.
pub fn Normal.draw<State: Owned>(self, edit state: State, next: fn(State) -> (u64, State)) -> Finite
    fails TooManyRejections uses nothing {
  claim if succeeds { result.is_finite() }
  claim if succeeds { last Normal.draw_from returned x and x == result }
  claim advance.calls.size <= 1536  // No source can make it read more words.
  claim advance called              // Every draw reads at least one.
  claim terminates
  claim never panics except [std_math_is_wrong]

  @draw_from(() => advance(edit state, next))
}

// The same as `draw`, for a generator that changes its own state.
pub fn Normal.draw_from(self, bits: fn() -> u64) -> Finite fails TooManyRejections uses nothing {
  claim if succeeds {
    last try_normal returned some(z) and identical(result, @mean + @standard_deviation * z)
  }

  @mean + @offset_for(first_accepted(() => try_normal(bits)))
}

// Scales a standard draw into an offset from the mean.
inline fn Normal.offset_for(self, standard: F64) -> F64 {
  proved require -14.0 <= standard <= 14.0
  claim (@mean + result).is_finite()

  offset = @standard_deviation * standard
  proof product_is_bounded(@standard_deviation, standard, max_scale, 14.0)
  proof sum_is_ordered(@mean, offset, max_scale, 1e292)    // The sum is bounded above.
  proof sum_is_ordered(-max_scale, -1e292, @mean, offset)  // It's bounded below too.
  offset
}

// Draws a number, given that it's from low to high. Either limit may be infinite, and low has to be
// below high. `state` and `next` are as for `draw`, and a refusal leaves `state` alone.
pub fn Normal.draw_between<State: Owned>(
  self,
  low: F64,
  high: F64,
  edit state: State,
  next: fn(State) -> (u64, State),
) -> Finite fails InvalidLimits | TooManyRejections uses nothing {
  claim (fails InvalidLimits) == (low.is_nan() or high.is_nan() or low >= high)
  claim if fails InvalidLimits(problem) {
    identical(problem.low, low) and identical(problem.high, high)
  }

  claim if fails InvalidLimits(_) { advance never called and identical(state, old state) }
  claim if succeeds { result.is_finite() and low <= result <= high }
  claim if succeeds { last Normal.draw_between_from returned x and x == result }
  claim advance.calls.size <= 1536  // No source can make it read more words.
  claim if succeeds { advance called }
  claim terminates
  claim never panics except [std_math_is_wrong]

  @draw_between_from(low, high, () => advance(edit state, next))
}

// The same as `draw_between`, for a generator that changes its own state.
pub fn Normal.draw_between_from(self, low: F64, high: F64, bits: fn() -> u64) -> Finite
    fails InvalidLimits | TooManyRejections uses nothing {
  claim if succeeds { result.is_finite() and low <= result <= high }

  // No value is made up, or moved to a limit.
  claim if succeeds {
    (last Normal.try_inside returned some(x) and identical(x, result))
      or (last try_normal_curve returned some(y) and identical(y, result))
  }

  // The test is written this way around so that a NaN fails it.
  if not (low < high) { fail InvalidLimits { low, high } }

  // Wide limits nearly always end in this first attempt. It's kept out of the main loop, which sets
  // the curve up as it begins.
  for tries in 0..normal_tries {
    invariant advance.calls.size <= 3 * tries

    if @try_inside(low, high, bits) is some(x) { return x }
  }

  first_accepted(
    () => @try_inside(low, high, bits)
      else try_normal_curve(bits, @mean, @standard_deviation, low, high),
    made: 1,
  )
}

// Makes one attempt at an ordinary draw, and keeps it if it's from low to high.
inline fn Normal.try_inside(self, low: F64, high: F64, bits: fn() -> u64) -> F64? {
  claim if result is some(x) { x.is_finite() and low <= x <= high }

  offset = @offset_for(try try_normal(bits))
  x = @mean + offset

  // The offset is tested too, or a value from outside could round to a limit and pile up there.
  if low - @mean <= offset <= high - @mean and low <= x <= high { x } else { none }
}

pub fn Normal.density(self, x: F64) -> F64 {
  // The scale joins the exponent, or the exponential could underflow before it was scaled.
  z = @standardize(x)
  (-0.5 * z * z - ln_root_tau - @standard_deviation.ln()).exp()
}

// The probability of a draw that is at most x.
pub fn Normal.cumulative(self, x: F64) -> F64 { @tails(x).below }

// The probability of a draw that is greater than x.
pub fn Normal.upper_tail(self, x: F64) -> F64 { @tails(x).above }

fn Normal.tails(self, x: F64) -> Tails {
  claim if x == @mean { result.below == 0.5 and result.above == 0.5 }

  z = @standardize(x)
  smaller = 0.5 * (z.abs() * root_half).erfc()
  if z < 0.0 { return Tails.from_below(smaller) }

  // erfc gives this too, but the prover can't follow erfc.
  if z == 0.0 { return Tails.from_below(0.5) }
  Tails.from_above(smaller)
}

fn Normal.standardize(self, x: F64) -> F64 { (x - @mean) / @standard_deviation }

Normal is Searchable {
  fn tails_at(self, position: Int) -> Tails { @tails(number_at(position)) }
}

// The value with probability p at or below it, for a p above 0 and below 1.
pub fn Normal.quantile(self, p: F64) -> Finite fails InvalidProbability uses nothing {
  spec is_exact_median = p == 0.5

  claim succeeds == (0.0 < p < 1.0)
  claim if fails problem { identical(problem.value, p) }
  claim if is_exact_median { succeeds and identical(result, @mean) }
  claim if succeeds {
    result.is_finite() and if p < 0.5 { result <= @mean } else { result >= @mean }
  }

  claim if succeeds and result < F64.max_value() and @tails(result) returns tails {
    is_past_quantile(tails, p)
  }

  claim if succeeds
      and not is_exact_median
      and result > F64.min_value()
      and @tails(just_before(result)) returns tails {
    not is_past_quantile(tails, p)
  }

  claim reaches.calls.size <= 64
  claim terminates
  claim never panics

  check_probability(p)
  @find(Goal.for_quantile(p))
}

// The value with probability p above it, for a p above 0 and below 1.
pub fn Normal.upper_quantile(self, p: F64) -> Finite fails InvalidProbability uses nothing {
  spec is_exact_median = p == 0.5

  claim succeeds == (0.0 < p < 1.0)
  claim if fails problem { identical(problem.value, p) }
  claim if is_exact_median { succeeds and identical(result, @mean) }
  claim if succeeds {
    result.is_finite() and if p < 0.5 { result >= @mean } else { result <= @mean }
  }

  claim if succeeds and result < F64.max_value() and @tails(result) returns tails {
    is_past_upper_quantile(tails, p)
  }

  claim if succeeds
      and not is_exact_median
      and result > F64.min_value()
      and @tails(just_before(result)) returns tails {
    not is_past_upper_quantile(tails, p)
  }

  claim reaches.calls.size <= 64
  claim terminates
  claim never panics

  check_probability(p)
  @find(Goal.for_upper_quantile(p))
}

fn Normal.find(self, goal: Goal) -> F64 {
  find_beside_median(self, goal, F64.min_value(), @mean, F64.max_value())
}

// An interval never comes out backwards, however close its probabilities are.
pub proof fn quantiles_are_in_order(normal: Normal, p: F64, q: F64) {
  require 0.0 < p <= q < 1.0
  claim if normal.quantile(p) returns x and normal.quantile(q) returns y { x <= y }
  claim if normal.upper_quantile(p) returns x and normal.upper_quantile(q) returns y { x >= y } by {
    cases p < 0.5
    cases q < 0.5
  }

  claim if p <= 0.5 and normal.quantile(p) returns x and normal.upper_quantile(p) returns y {
    x <= y
  }

  numbers_keep_order(normal, p, q, F64.min_value(), normal.mean)
  numbers_keep_order(normal, p, q, normal.mean, F64.max_value())
}
