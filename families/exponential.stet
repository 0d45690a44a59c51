import ../numerics/checked_math { std_math_is_wrong }
import ../numerics/rounding { quotient_is_ordered }
import ../numerics/search {
  Goal, InvalidProbability, Searchable, check_probability, find_number, is_past_quantile,
  is_past_upper_quantile, just_before, number_at, numbers_keep_order, reaches,
}
import ../numerics/tails { Tails }
import ../sampling/bits { TooManyRejections, advance, first_accepted }
import ../sampling/ziggurat { try_exponential }
import ./parameters { InvalidParameter, check_range, max_scale, min_scale }
import ./supports { Positive, smallest_positive }

// The time until the next of a stream of independent events. Its mean is 1 / rate.
pub type Exponential { pub readonly rate: F64 }
  claim min_scale <= @rate <= max_scale

// The rate is from 1e-290 to 1e290.
pub fn Exponential.new(rate: F64) -> Exponential fails InvalidParameter uses nothing {
  claim succeeds == (1e-290 <= rate <= 1e290)
  claim if succeeds { result.rate == rate }
  claim if fails problem { problem.reports("rate", rate, 1e-290, 1e290) }

  check_range("rate", rate, min_scale, max_scale)
  Exponential { rate }
}

// Draws a number. `next` returns 64 random bits and the next state, and `state` is left after the
// last word that was read, even if the draw fails.
pub fn Exponential.draw<State: Owned>(
  self,
  edit state: State,
  next: fn(State) -> (u64, State),
) -> Positive fails TooManyRejections uses nothing {
  claim if succeeds { result.is_finite() and result > 0.0 }
  claim if succeeds { last Exponential.draw_from returned x and x == result }
  claim advance.calls.size <= 1536  // No source can make it read more words.
  claim advance called              // Every draw reads at least one.
  claim terminates
  claim never panics except [std_math_is_wrong]

  @draw_from(() => advance(edit state, next))
}

// The same as `draw`, for a generator that changes its own state.
pub fn Exponential.draw_from(self, bits: fn() -> u64) -> Positive fails TooManyRejections
    uses nothing {
  claim if succeeds {
    last try_exponential returned some(x) and identical(result, x / @rate)
  }

  standard = first_accepted(() => try_exponential(bits))
  proof quotient_is_ordered(standard, @rate, 45.0, min_scale)
  proof quotient_is_ordered(1e-18, max_scale, standard, @rate)
  standard / @rate
}

pub fn Exponential.density(self, x: F64) -> F64 {
  if x < 0.0 { return 0.0 }

  // A large rate joins the exponent, or the exponential could underflow before it was scaled.
  if @rate > 1.0 and @rate * x > 700.0 { return (@rate.ln() - @rate * x).exp() }
  @rate * (-@rate * x).exp()
}

// The probability of a draw that is at most x.
pub fn Exponential.cumulative(self, x: F64) -> F64 { @tails(x).below }

// The probability of a draw that is greater than x.
pub fn Exponential.upper_tail(self, x: F64) -> F64 { @tails(x).above }

fn Exponential.tails(self, x: F64) -> Tails {
  if x <= 0.0 { Tails.from_below(0.0) } else { Tails.from_ln_above(-@rate * x) }
}

Exponential is Searchable {
  fn tails_at(self, position: Int) -> Tails { @tails(number_at(position)) }
}

// The value with probability p at or below it, for a p above 0 and below 1.
pub fn Exponential.quantile(self, p: F64) -> Positive fails InvalidProbability uses nothing {
  claim succeeds == (0.0 < p < 1.0)
  claim if fails problem { identical(problem.value, p) }
  claim if succeeds { result.is_finite() and result > 0.0 }
  claim if succeeds and result < F64.max_value() and @tails(result) returns tails {
    is_past_quantile(tails, p)
  }

  claim if succeeds and result > 5e-324 and @tails(just_before(result)) returns tails {
    not is_past_quantile(tails, p)
  }

  claim reaches.calls.size <= 64
  claim terminates
  claim never panics

  check_probability(p)
  find_number(self, Goal.for_quantile(p), smallest_positive, F64.max_value())
}

// The value with probability p above it, for a p above 0 and below 1.
pub fn Exponential.upper_quantile(self, p: F64) -> Positive fails InvalidProbability uses nothing {
  claim succeeds == (0.0 < p < 1.0)
  claim if fails problem { identical(problem.value, p) }
  claim if succeeds { result.is_finite() and result > 0.0 }
  claim if succeeds and result < F64.max_value() and @tails(result) returns tails {
    is_past_upper_quantile(tails, p)
  }

  claim if succeeds and result > 5e-324 and @tails(just_before(result)) returns tails {
    not is_past_upper_quantile(tails, p)
  }

  claim reaches.calls.size <= 64
  claim terminates
  claim never panics

  check_probability(p)
  find_number(self, Goal.for_upper_quantile(p), smallest_positive, F64.max_value())
}

// An interval never comes out backwards, however close its probabilities are.
pub proof fn quantiles_are_in_order(exponential: Exponential, p: F64, q: F64) {
  require 0.0 < p <= q < 1.0
  claim if exponential.quantile(p) returns x and exponential.quantile(q) returns y { x <= y }
  claim if exponential.upper_quantile(p) returns x and exponential.upper_quantile(q) returns y {
    x >= y
  }

  claim if p <= 0.5
      and exponential.quantile(p) returns x
      and exponential.upper_quantile(p) returns y {
    x <= y
  }

  numbers_keep_order(exponential, p, q, smallest_positive, F64.max_value())
}
