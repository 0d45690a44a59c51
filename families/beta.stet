import ../numerics/checked_math { finite_exp, std_math_is_wrong }
import ../numerics/convergence { did_not_converge }
import ../numerics/saddle_point { ln_binomial_term }
import ../numerics/search {
  Goal, InvalidProbability, Searchable, check_probability, find_beside_median, find_number,
  is_past_quantile, is_past_upper_quantile, just_before, number_at, numbers_keep_order, reaches,
}
import ../numerics/tails { Tails, beta_tails }
import ../sampling/bits { TooManyRejections, advance, first_accepted }
import ../sampling/standard_gamma { StandardGamma }
import ./parameters { InvalidParameter, check_range, max_shape, min_shape }
import ./supports { Proportion, largest_proportion, smallest_positive }

// A distribution of proportions. Its mean is alpha / (alpha + beta).
pub type Beta {
  pub readonly alpha: F64,
  pub readonly beta: F64,
  // A draw is the first of these gamma draws, as a share of their sum.
  part: StandardGamma,
  rest: StandardGamma,
}

// Both shapes are from 1e-300 to 1e15.
pub fn Beta.new(alpha: F64, beta: F64) -> Beta fails InvalidParameter uses nothing {
  claim succeeds == (1e-300 <= alpha <= 1e15 and 1e-300 <= beta <= 1e15)
  claim if succeeds { result.alpha == alpha and result.beta == beta }
  claim if fails problem {
    if not (1e-300 <= alpha <= 1e15) {
      problem.reports("alpha", alpha, 1e-300, 1e15)
    } else {
      problem.reports("beta", beta, 1e-300, 1e15)
    }
  }

  check_range("alpha", alpha, min_shape, max_shape)
  check_range("beta", beta, min_shape, max_shape)
  Beta { alpha, beta, part: StandardGamma(alpha), rest: StandardGamma(beta) }
}

// Draws a number. `next` returns 64 random bits and the next state, and `state` is left after the
// last word that was read, even if the draw fails.
pub fn Beta.draw<State: Owned>(
  self,
  edit state: State,
  next: fn(State) -> (u64, State),
) -> Proportion fails TooManyRejections uses nothing {
  claim if succeeds { 0.0 < result < 1.0 }
  claim if succeeds { last Beta.draw_from returned x and x == result }
  claim advance.calls.size <= 1536  // No source can make it read more words.
  claim advance called              // Every draw reads at least one.
  claim terminates
  claim never panics except [std_math_is_wrong]

  @draw_from(() => advance(edit state, next))
}

// The same as `draw`, for a generator that changes its own state.
pub fn Beta.draw_from(self, bits: fn() -> u64) -> Proportion fails TooManyRejections uses nothing {
  claim if succeeds { last Beta.try_draw returned some(_) }

  first_accepted(() => @try_draw(bits)).clamp(smallest_positive, largest_proportion)
}

fn Beta.try_draw(self, bits: fn() -> u64) -> F64? {
  // The attempt is rejected if either of its gamma draws is.
  claim (result is none)
    == (StandardGamma.try_draw returned none or StandardGamma.try_logarithm returned none)
  claim if result is some(x) { not x.is_nan() }

  if not (@part.can_underflow() or @rest.can_underflow()) {
    return share(try @part.try_draw(bits), try @rest.try_draw(bits))
  }

  share_from_logarithms(try @part.try_logarithm(bits), try @rest.try_logarithm(bits))
}

// Both draws are divided by the larger, so they can't both underflow.
inline fn share_from_logarithms(ln_part: F64, ln_rest: F64) -> F64 {
  proved require -1e302 <= ln_part <= 41.0 and -1e302 <= ln_rest <= 41.0
  claim not result.is_nan()

  ln_odds = ln_part - ln_rest
  if ln_odds < 0.0 { share(finite_exp(ln_odds), 1.0) } else { share(1.0, finite_exp(-ln_odds)) }
}

// Returns part / (part + rest). Finding the smaller share first keeps the last bit right near 1.
fn share(part: F64, rest: F64) -> F64 {
  proved require 0.0 <= part <= 1e308 and 0.0 <= rest <= 1e308 and (part > 0.0 or rest > 0.0)
  claim not result.is_nan()

  smaller = min(part, rest) / (part + rest)
  if part < rest { smaller } else { 1.0 - smaller }
}

// This is infinite at 0 if alpha is below 1, and at 1 if beta is. It can overflow to infinity just
// above 0.
pub fn Beta.density(self, x: F64) -> F64 {
  claim terminates
  claim never panics

  if x.is_nan() { return x }
  if x < 0.0 or x > 1.0 { return 0.0 }

  // The logarithms below would give NaN at either end. The limit there goes by 0^(shape - 1), which
  // `pow` makes infinite, 1 or 0 for a shape that is below, at or above 1.
  if x == 0.0 { return 0.0.pow(@alpha - 1.0) * @beta }
  if x == 1.0 { return 0.0.pow(@beta - 1.0) * @alpha }

  // This is alpha * beta / (alpha + beta), in an order that can't underflow.
  factor = min(@alpha, @beta) * (max(@alpha, @beta) / (@alpha + @beta))
  (ln_binomial_term(@alpha, @beta, x) + factor.ln() - (x * (1.0 - x)).ln()).exp()
}

// The probability of a draw that is at most x.
pub fn Beta.cumulative(self, x: F64) -> F64 {
  claim if @alpha == @beta and x == 0.5 { result == 0.5 }
  claim terminates
  claim never panics except [did_not_converge]

  @tails(x).below
}

// The probability of a draw that is greater than x.
pub fn Beta.upper_tail(self, x: F64) -> F64 {
  claim if @alpha == @beta and x == 0.5 { result == 0.5 }
  claim terminates
  claim never panics except [did_not_converge]

  @tails(x).above
}

fn Beta.tails(self, x: F64) -> Tails {
  if x.is_nan() { return Tails.at_nan(x) }
  if x <= 0.0 { return Tails.from_below(0.0) }
  if x >= 1.0 { return Tails.from_below(1.0) }

  // Equal shapes have exactly half on each side of 0.5. `beta_tails` can be a rounding off, and the
  // tails would then disagree with the exact median that the quantiles give.
  if @alpha == @beta and x == 0.5 { return Tails.from_below(0.5) }
  beta_tails(@alpha, @beta, x)
}

Beta is Searchable {
  fn tails_at(self, position: Int) -> Tails { @tails(number_at(position)) }
}

// The value with probability p at or below it, for a p above 0 and below 1.
pub fn Beta.quantile(self, p: F64) -> Proportion fails InvalidProbability uses nothing {
  spec is_exact_median = @alpha == @beta and p == 0.5

  claim succeeds == (0.0 < p < 1.0)
  claim if fails problem { identical(problem.value, p) }
  claim if succeeds { 0.0 < result < 1.0 }
  claim if is_exact_median { succeeds and result == 0.5 }
  claim if succeeds and result < largest_proportion and @tails(result) returns tails {
    is_past_quantile(tails, p)
  }

  claim if succeeds
      and not is_exact_median
      and result > 5e-324
      and @tails(just_before(result)) returns tails {
    not is_past_quantile(tails, p)
  }

  claim reaches.calls.size <= 64
  claim terminates
  claim never panics except [did_not_converge]

  check_probability(p)
  @find(Goal.for_quantile(p))
}

// The value with probability p above it, for a p above 0 and below 1.
pub fn Beta.upper_quantile(self, p: F64) -> Proportion fails InvalidProbability uses nothing {
  spec is_exact_median = @alpha == @beta and p == 0.5

  claim succeeds == (0.0 < p < 1.0)
  claim if fails problem { identical(problem.value, p) }
  claim if succeeds { 0.0 < result < 1.0 }
  claim if is_exact_median { succeeds and result == 0.5 }
  claim if succeeds and result < largest_proportion and @tails(result) returns tails {
    is_past_upper_quantile(tails, p)
  }

  claim if succeeds
      and not is_exact_median
      and result > 5e-324
      and @tails(just_before(result)) returns tails {
    not is_past_upper_quantile(tails, p)
  }

  claim reaches.calls.size <= 64
  claim terminates
  claim never panics except [did_not_converge]

  check_probability(p)
  @find(Goal.for_upper_quantile(p))
}

fn Beta.find(self, goal: Goal) -> F64 {
  if @alpha == @beta {
    find_beside_median(self, goal, smallest_positive, 0.5, largest_proportion)
  } else {
    find_number(self, goal, smallest_positive, largest_proportion)
  }
}

// An interval never comes out backwards, however close its probabilities are.
pub proof fn quantiles_are_in_order(beta: Beta, p: F64, q: F64) {
  require 0.0 < p <= q < 1.0
  claim if beta.quantile(p) returns x and beta.quantile(q) returns y { x <= y }
  claim if beta.upper_quantile(p) returns x and beta.upper_quantile(q) returns y { x >= y }
  claim if p <= 0.5 and beta.quantile(p) returns x and beta.upper_quantile(p) returns y { x <= y }

  numbers_keep_order(beta, p, q, smallest_positive, largest_proportion)
  numbers_keep_order(beta, p, q, smallest_positive, 0.5)
  numbers_keep_order(beta, p, q, 0.5, largest_proportion)
}
