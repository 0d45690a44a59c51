import ../numerics/convergence { did_not_converge }
import ../numerics/saddle_point { ln_binomial_term }
import ../numerics/search {
  InvalidProbability, Searchable, bisect, check_probability, counts_keep_order, reaches,
}
import ../numerics/tails { Tails, beta_tails }
import ../sampling/bits { TooManyRejections, advance, first_accepted }
import ../sampling/counts { Method, try_inversion, was_accepted }
import ./parameters { InvalidParameter, check_range, max_trials }

// The precision of an F64.
const significant_bits = 53

// The number of successes in independent trials that each have the same probability.
pub type Binomial { pub readonly trials: Int, pub readonly probability: F64, method: Method }
  claim 0 <= @trials <= 1_000_000_000_000_000

// There are from 0 to 1e15 trials, and the probability is from 0 to 1.
pub fn Binomial.new(trials: Int, probability: F64) -> Binomial fails InvalidParameter uses nothing {
  claim succeeds == (0 <= trials <= 1_000_000_000_000_000 and 0.0 <= probability <= 1.0)
  claim if succeeds {
    result.trials == trials and result.probability == probability
  }

  claim if fails problem {
    if not (0 <= trials <= 1_000_000_000_000_000) {
      problem.reports("trials", F64(trials), 0.0, 1e15)
    } else {
      problem.reports("probability", probability, 0.0, 1.0)
    }
  }

  check_range("trials", F64(trials), 0.0, max_trials)
  check_range("probability", probability, 0.0, 1.0)
  method = Method.for_binomial(F64(trials), rarer_chance(probability))
  Binomial { trials, probability, method }
}

// Both methods count the rarer of successes and failures.
fn rarer_chance(probability: F64) -> F64 { min(probability, 1.0 - probability) }

// Draws a count. `next` returns 64 random bits and the next state, and `state` is left after the
// last word that was read, even if the draw fails.
pub fn Binomial.draw<State: Owned>(self, edit state: State, next: fn(State) -> (u64, State)) -> Int
    fails TooManyRejections uses nothing {
  claim if succeeds { 0 <= result <= @trials }
  claim if succeeds { last Binomial.draw_from returned x and x == result }
  claim advance.calls.size <= 1536  // No source can make it read more words.
  claim advance called              // Even a certain outcome reads a word.
  claim terminates
  claim never panics

  @draw_from(() => advance(edit state, next))
}

// The same as `draw`, for a generator that changes its own state.
pub fn Binomial.draw_from(self, bits: fn() -> u64) -> Int fails TooManyRejections uses nothing {
  claim if succeeds { 0 <= result <= @trials }
  claim if succeeds {
    was_accepted(if @probability > 0.5 { @trials - result } else { result })
  }

  rarer = first_accepted(() => @try_count_rarer(bits))
  if @probability > 0.5 { @trials - rarer } else { rarer }
}

fn Binomial.try_count_rarer(self, bits: fn() -> u64) -> Int? {
  trials = F64(@trials)
  chance = rarer_chance(@probability)
  match @method {
    :inversion(mass_at_zero) => {
      odds = chance / (1.0 - chance)
      try_inversion(bits(), mass_at_zero, @trials, count => odds * (trials - count) / (count + 1.0))
    }
    :rejection(hat) =>
      hat.try_draw(bits, @trials, count => ln_binomial_term(count, trials - count, chance))
  }
}

// The probability of drawing exactly this count.
pub fn Binomial.mass(self, count: Int) -> F64 {
  claim terminates
  claim never panics

  if count < 0 or count > @trials { return 0.0 }
  ln_binomial_term(F64(count), F64(@trials - count), @probability).exp()
}

// The probability of drawing at most this count.
pub fn Binomial.cumulative(self, count: Int) -> F64 {
  claim if @probability == 0.5 and @trials == 2 * count + 1 { result == 0.5 }
  claim terminates
  claim never panics except [did_not_converge]

  @tails(count).below
}

// The probability of drawing more than this count.
pub fn Binomial.upper_tail(self, count: Int) -> F64 {
  claim if @probability == 0.5 and @trials == 2 * count + 1 { result == 0.5 }
  claim terminates
  claim never panics except [did_not_converge]

  @tails(count).above
}

fn Binomial.tails(self, count: Int) -> Tails {
  if count < 0 { return Tails.from_below(0.0) }
  if count >= @trials { return Tails.from_below(1.0) }

  // These two are exact, since the least error would move a textbook's quantile by a whole count.
  if @probability == 0.5 and @trials == 2 * count + 1 { return Tails.from_below(0.5) }
  if @can_sum_exactly() { return Tails.from_below(@sum_of_masses(count)) }

  // Say that a trial succeeds if its uniform number is below the probability. Then at most count
  // succeed if the (count + 1)th smallest number is above it, and that has this beta distribution.
  beta_tails(F64(count + 1), F64(@trials - count), @probability).mirrored()
}

// Whether the probability is a whole multiple of 1 / 2^b, with b * trials at most 53. Every mass
// and tail is then a multiple of 1 / 2^53, which an F64 holds. With more trials only 0 and 1 would
// qualify, and `beta_tails` is exact for those.
fn Binomial.can_sum_exactly(self) -> Bool {
  if not (1 <= @trials <= significant_bits) { return false }
  multiple = @probability.ldexp(significant_bits / @trials)
  multiple == multiple.floor()
}

// Adds up the masses from 0 to `last` by Horner's rule, since `mass` rounds. If `can_sum_exactly`,
// no step here does. The product in `ways` only just fits, so the tests try every number of trials.
fn Binomial.sum_of_masses(self, last: Int) -> F64 {
  var total = 0.0, ways = 1.0, power = 1.0
  for count in 0..=@trials {
    total *= 1.0 - @probability
    if count <= last {
      total += ways * power
      ways = ways * F64(@trials - count) / F64(count + 1)
      power *= @probability
    }
  }

  total
}

Binomial is Searchable {
  fn tails_at(self, count: Int) -> Tails { @tails(count) }
}

// The smallest count whose cumulative probability is at least p, for a p above 0 and below 1.
pub fn Binomial.quantile(self, p: F64) -> Int fails InvalidProbability uses nothing {
  claim succeeds == (0.0 < p < 1.0)
  claim if fails problem { identical(problem.value, p) }
  claim if succeeds { 0 <= result <= @trials }
  claim if succeeds and @cumulative(result) returns reached { reached >= p }
  claim if succeeds and @cumulative(result - 1) returns short { not (short >= p) }

  claim reaches.calls.size <= 64
  claim terminates
  claim never panics except [did_not_converge]

  check_probability(p)
  bisect(self, :below(p), 0, @trials)
}

// The smallest count whose upper tail is at most p, for a p above 0 and below 1.
pub fn Binomial.upper_quantile(self, p: F64) -> Int fails InvalidProbability uses nothing {
  claim succeeds == (0.0 < p < 1.0)
  claim if fails problem { identical(problem.value, p) }
  claim if succeeds { 0 <= result <= @trials }
  claim if succeeds and @upper_tail(result) returns reached { reached <= p }
  claim if succeeds and @upper_tail(result - 1) returns short { not (short <= p) }

  claim reaches.calls.size <= 64
  claim terminates
  claim never panics except [did_not_converge]

  check_probability(p)
  bisect(self, :above(p), 0, @trials)
}

// An interval never comes out backwards, however close its probabilities are.
pub proof fn quantiles_are_in_order(binomial: Binomial, p: F64, q: F64) {
  require 0.0 < p <= q < 1.0
  claim if binomial.quantile(p) returns x and binomial.quantile(q) returns y { x <= y }
  claim if binomial.upper_quantile(p) returns x and binomial.upper_quantile(q) returns y { x >= y }
  claim if p <= 0.5 and binomial.quantile(p) returns x and binomial.upper_quantile(p) returns y {
    x <= y
  }

  counts_keep_order(binomial, p, q, binomial.trials)
}
