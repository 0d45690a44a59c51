import ../numerics/checked_math { finite_exp, ln_of_scale, std_math_is_wrong }
import ../numerics/convergence { did_not_converge }
import ../numerics/rounding { product_is_bounded, sum_is_ordered }
import ../numerics/saddle_point { ln_poisson_term }
import ../numerics/search {
  Goal, InvalidProbability, Searchable, check_probability, find_number, is_past_quantile,
  is_past_upper_quantile, just_before, number_at, numbers_keep_order, reaches,
}
import ../numerics/tails { Tails, gamma_tails }
import ../sampling/bits { TooManyRejections, advance, first_accepted }
import ../sampling/standard_gamma { StandardGamma }
import ./parameters { InvalidParameter, check_range, max_scale, max_shape, min_scale, min_shape }
import ./supports { Positive, smallest_positive }

// A skewed distribution of positive numbers. Its mean is shape * scale.
pub type Gamma { pub readonly shape: F64, pub readonly scale: F64, standard: StandardGamma }
  claim min_scale <= @scale <= max_scale

// The shape is from 1e-300 to 1e15, and the scale is from 1e-290 to 1e290. If you have a rate, the
// scale is 1 / rate.
pub fn Gamma.new(shape: F64, scale: F64) -> Gamma fails InvalidParameter uses nothing {
  claim succeeds == (1e-300 <= shape <= 1e15 and 1e-290 <= scale <= 1e290)
  claim if succeeds { result.shape == shape and result.scale == scale }
  claim if fails problem {
    if not (1e-300 <= shape <= 1e15) {
      problem.reports("shape", shape, 1e-300, 1e15)
    } else {
      problem.reports("scale", scale, 1e-290, 1e290)
    }
  }

  check_range("shape", shape, min_shape, max_shape)
  check_range("scale", scale, min_scale, max_scale)
  Gamma { shape, scale, standard: StandardGamma(shape) }
}

// Draws a number. `next` returns 64 random bits and the next state, and `state` is left after the
// last word that was read, even if the draw fails.
pub fn Gamma.draw<State: Owned>(
  self,
  edit state: State,
  next: fn(State) -> (u64, State),
) -> Positive fails TooManyRejections uses nothing {
  claim if succeeds { result.is_finite() and result > 0.0 }
  claim if succeeds { last Gamma.draw_from returned x and x == result }
  claim advance.calls.size <= 1536  // No source can make it read more words.
  claim advance called              // Every draw reads at least one.
  claim terminates
  claim never panics except [std_math_is_wrong]

  @draw_from(() => advance(edit state, next))
}

// The same as `draw`, for a generator that changes its own state.
pub fn Gamma.draw_from(self, bits: fn() -> u64) -> Positive fails TooManyRejections uses nothing {
  claim if succeeds {
    last StandardGamma.try_logarithm returned some(_)
      or (not @standard.can_underflow() and last StandardGamma.try_draw returned some(_))
  }

  x = if @standard.can_underflow() {
    logarithm = first_accepted(() => @standard.try_logarithm(bits))
    ln_scale = ln_of_scale(@scale)
    proof sum_is_ordered(logarithm, ln_scale, 41.0, 668.0)
    finite_exp(logarithm + ln_scale)
  } else {
    unscaled = first_accepted(() => @standard.try_draw(bits))
    proof product_is_bounded(unscaled, @scale, 5e17, max_scale)
    unscaled * @scale
  }

  max(x, smallest_positive)
}

// With a shape below 1, this is infinite at 0, and can overflow to infinity just above it.
pub fn Gamma.density(self, x: F64) -> F64 {
  claim terminates
  claim never panics

  if x.is_nan() { return x }
  if x < 0.0 or x == F64.infinity() { return 0.0 }

  // The logarithms below would give NaN at 0. The limit there goes by x^(shape - 1), which `pow`
  // makes infinite, 1 or 0 for a shape that is below, at or above 1.
  if x == 0.0 { return 0.0.pow(@shape - 1.0) / @scale }
  (ln_poisson_term(@shape, x, @scale) + @shape.ln() - x.ln()).exp()
}

// The probability of a draw that is at most x.
pub fn Gamma.cumulative(self, x: F64) -> F64 {
  claim terminates
  claim never panics except [did_not_converge]

  @tails(x).below
}

// The probability of a draw that is greater than x.
pub fn Gamma.upper_tail(self, x: F64) -> F64 {
  claim terminates
  claim never panics except [did_not_converge]

  @tails(x).above
}

fn Gamma.tails(self, x: F64) -> Tails {
  if x.is_nan() { return Tails.at_nan(x) }
  if x <= 0.0 { return Tails.from_below(0.0) }
  if x == F64.infinity() { return Tails.from_below(1.0) }
  gamma_tails(@shape, x, @scale)
}

Gamma is Searchable {
  fn tails_at(self, position: Int) -> Tails { @tails(number_at(position)) }
}

// The value with probability p at or below it, for a p above 0 and below 1.
pub fn Gamma.quantile(self, p: F64) -> Positive fails InvalidProbability uses nothing {
  claim succeeds == (0.0 < p < 1.0)
  claim if fails problem { identical(problem.value, p) }
  claim if succeeds { result.is_finite() and result > 0.0 }
  claim if succeeds and result < F64.max_value() and @tails(result) returns tails {
    is_past_quantile(tails, p)
  }

  claim if succeeds and result > 5e-324 and @tails(just_before(result)) returns tails {
    not is_past_quantile(tails, p)
  }

  claim reaches.calls.size <= 64
  claim terminates
  claim never panics except [did_not_converge]

  check_probability(p)
  find_number(self, Goal.for_quantile(p), smallest_positive, F64.max_value())
}

// The value with probability p above it, for a p above 0 and below 1.
pub fn Gamma.upper_quantile(self, p: F64) -> Positive fails InvalidProbability uses nothing {
  claim succeeds == (0.0 < p < 1.0)
  claim if fails problem { identical(problem.value, p) }
  claim if succeeds { result.is_finite() and result > 0.0 }
  claim if succeeds and result < F64.max_value() and @tails(result) returns tails {
    is_past_upper_quantile(tails, p)
  }

  claim if succeeds and result > 5e-324 and @tails(just_before(result)) returns tails {
    not is_past_upper_quantile(tails, p)
  }

  claim reaches.calls.size <= 64
  claim terminates
  claim never panics except [did_not_converge]

  check_probability(p)
  find_number(self, Goal.for_upper_quantile(p), smallest_positive, F64.max_value())
}

// An interval never comes out backwards, however close its probabilities are.
pub proof fn quantiles_are_in_order(gamma: Gamma, p: F64, q: F64) {
  require 0.0 < p <= q < 1.0
  claim if gamma.quantile(p) returns x and gamma.quantile(q) returns y { x <= y }
  claim if gamma.upper_quantile(p) returns x and gamma.upper_quantile(q) returns y { x >= y }
  claim if p <= 0.5 and gamma.quantile(p) returns x and gamma.upper_quantile(p) returns y { x <= y }

  numbers_keep_order(gamma, p, q, smallest_positive, F64.max_value())
}
