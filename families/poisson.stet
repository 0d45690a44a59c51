import ../numerics/convergence { did_not_converge }
import ../numerics/saddle_point { ln_poisson_term }
import ../numerics/search {
  InvalidProbability, Searchable, bisect, check_probability, counts_keep_order, reaches,
}
import ../numerics/tails { Tails, gamma_tails }
import ../sampling/between { InvalidCountLimits, poisson_tries, try_poisson_curve }
import ../sampling/bits { TooManyRejections, advance, first_accepted }
import ../sampling/counts { Method, try_inversion, was_accepted }
import ./parameters { InvalidParameter, check_range, max_poisson_mean }

// Up to here an F64 holds every count. Even with the largest mean, the chance of reaching it is far
// below the smallest F64.
const last_count = 1 << 53

// The number of independent events in a period.
pub type Poisson { pub readonly mean: F64, method: Method }

// The mean is from 0 to 1e15.
pub fn Poisson.new(mean: F64) -> Poisson fails InvalidParameter uses nothing {
  claim succeeds == (0.0 <= mean <= 1e15)
  claim if succeeds { result.mean == mean }
  claim if fails problem { problem.reports("mean", mean, 0.0, 1e15) }

  check_range("mean", mean, 0.0, max_poisson_mean)
  Poisson { mean, method: Method.for_poisson(mean) }
}

// Draws a count. `next` returns 64 random bits and the next state, and `state` is left after the
// last word that was read, even if the draw fails.
pub fn Poisson.draw<State: Owned>(self, edit state: State, next: fn(State) -> (u64, State)) -> Int
    fails TooManyRejections uses nothing {
  claim if succeeds { result >= 0 }
  claim if succeeds { last Poisson.draw_from returned x and x == result }
  claim advance.calls.size <= 1536  // No source can make it read more words.
  claim advance called              // Even a certain outcome reads a word.
  claim terminates
  claim never panics

  @draw_from(() => advance(edit state, next))
}

// The same as `draw`, for a generator that changes its own state.
pub fn Poisson.draw_from(self, bits: fn() -> u64) -> Int fails TooManyRejections uses nothing {
  claim if succeeds { result >= 0 }
  claim if succeeds { was_accepted(result) }

  first_accepted(() => @try_draw(bits))
}

inline fn Poisson.try_draw(self, bits: fn() -> u64) -> Int? {
  match @method {
    :inversion(mass_at_zero) =>
      try_inversion(bits(), mass_at_zero, last_count, count => @mean / (count + 1.0))
    :rejection(hat) => hat.try_draw(bits, last_count, count => ln_poisson_term(count, @mean, 1.0))
  }
}

// Draws a count, given that it's from low to high. The limits have to hold a count that can happen,
// however rarely. `state` and `next` are as for `draw`, and a refusal leaves `state` alone.
pub fn Poisson.draw_between<State: Owned>(
  self,
  low: Int,
  high: Int,
  edit state: State,
  next: fn(State) -> (u64, State),
) -> Int fails InvalidCountLimits | TooManyRejections uses nothing {
  claim (fails InvalidCountLimits) == (low > high or high < 0 or (@mean == 0.0 and low > 0))
  claim if fails InvalidCountLimits(problem) { problem.low == low and problem.high == high }
  claim if fails InvalidCountLimits(_) { advance never called and identical(state, old state) }
  claim if succeeds { low <= result <= high and result >= 0 }
  claim if succeeds and @mean == 0.0 { result == 0 }
  claim if succeeds { last Poisson.draw_between_from returned x and x == result }
  claim advance.calls.size <= 1536  // No source can make it read more words.
  claim if succeeds { advance called }
  claim terminates
  claim never panics

  @draw_between_from(low, high, () => advance(edit state, next))
}

// The same as `draw_between`, for a generator that changes its own state.
pub fn Poisson.draw_between_from(self, low: Int, high: Int, bits: fn() -> u64) -> Int
    fails InvalidCountLimits | TooManyRejections uses nothing {
  claim if succeeds { low <= result <= high and result >= 0 }

  // Unless it's certain, no count is made up, or moved to a limit.
  claim if succeeds and @mean > 0.0 and max(low, 0) < high {
    was_accepted(result) or last try_poisson_curve returned some(result)
  }

  // These are the least and the greatest counts between the limits that can happen.
  first = max(low, 0)
  last = if @mean == 0.0 { min(high, 0) } else { high }
  if first > last { fail InvalidCountLimits { low, high } }

  if first == last {
    _ = bits()  // A certain outcome reads one word, as it does in `draw`.
    return first
  }

  // Wide limits nearly always end in this first attempt. It's kept out of the main loop, which sets
  // the curve up as it begins.
  for tries in 0..poisson_tries {
    invariant advance.calls.size <= 2 * tries

    if @try_inside(first, last, bits) is some(count) { return count }
  }

  first_accepted(
    () => @try_inside(first, last, bits) else try_poisson_curve(bits, @mean, first, last),
    made: 1,
  )
}

// Makes one attempt at an ordinary draw, and keeps it if it's from low to high.
inline fn Poisson.try_inside(self, low: Int, high: Int, bits: fn() -> u64) -> Int? {
  count = try @try_draw(bits)
  if low <= count <= high { count } else { none }
}

// The probability of drawing exactly this count.
pub fn Poisson.mass(self, count: Int) -> F64 {
  claim terminates
  claim never panics

  if count < 0 { 0.0 } else { ln_poisson_term(F64(count), @mean, 1.0).exp() }
}

// The probability of drawing at most this count.
pub fn Poisson.cumulative(self, count: Int) -> F64 {
  claim terminates
  claim never panics except [did_not_converge]

  @tails(count).below
}

// The probability of drawing more than this count.
pub fn Poisson.upper_tail(self, count: Int) -> F64 {
  claim terminates
  claim never panics except [did_not_converge]

  @tails(count).above
}

fn Poisson.tails(self, count: Int) -> Tails {
  if count < 0 { return Tails.from_below(0.0) }
  if count >= last_count { return Tails.from_below(1.0) }

  // At most count events happen if the next one, whose time has a gamma distribution, comes after
  // the period.
  gamma_tails(F64(count) + 1.0, @mean, 1.0).mirrored()
}

Poisson is Searchable {
  fn tails_at(self, count: Int) -> Tails { @tails(count) }
}

// The smallest count whose cumulative probability is at least p, for a p above 0 and below 1.
pub fn Poisson.quantile(self, p: F64) -> Int fails InvalidProbability uses nothing {
  claim succeeds == (0.0 < p < 1.0)
  claim if fails problem { identical(problem.value, p) }
  claim if succeeds { result >= 0 }
  claim if succeeds and @cumulative(result) returns reached { reached >= p }
  claim if succeeds and @cumulative(result - 1) returns short { not (short >= p) }

  claim reaches.calls.size <= 64
  claim terminates
  claim never panics except [did_not_converge]

  check_probability(p)
  bisect(self, :below(p), 0, last_count)
}

// The smallest count whose upper tail is at most p, for a p above 0 and below 1.
pub fn Poisson.upper_quantile(self, p: F64) -> Int fails InvalidProbability uses nothing {
  claim succeeds == (0.0 < p < 1.0)
  claim if fails problem { identical(problem.value, p) }
  claim if succeeds { result >= 0 }
  claim if succeeds and @upper_tail(result) returns reached { reached <= p }
  claim if succeeds and @upper_tail(result - 1) returns short { not (short <= p) }

  claim reaches.calls.size <= 64
  claim terminates
  claim never panics except [did_not_converge]

  check_probability(p)
  bisect(self, :above(p), 0, last_count)
}

// An interval never comes out backwards, however close its probabilities are.
pub proof fn quantiles_are_in_order(poisson: Poisson, p: F64, q: F64) {
  require 0.0 < p <= q < 1.0
  claim if poisson.quantile(p) returns x and poisson.quantile(q) returns y { x <= y }
  claim if poisson.upper_quantile(p) returns x and poisson.upper_quantile(q) returns y { x >= y }
  claim if p <= 0.5 and poisson.quantile(p) returns x and poisson.upper_quantile(p) returns y {
    x <= y
  }

  counts_keep_order(poisson, p, q, last_count)
}
