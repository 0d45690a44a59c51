// Lets one test make any kind of draw. This isn't a .tests file, since test/'s script uses it too.
import distributions { Beta, Binomial, Exponential, Gamma, Normal, Poisson }
import ./fit { continuous_misfit, count_misfit }

// A distribution to draw from, with any limits. Its counts come as F64s, which are exact up to
// 2^53.
pub type Sampler =
  | normal(Normal)
  | exponential(Exponential)
  | gamma(Gamma)
  | beta(Beta)
  | poisson(Poisson)
  | binomial(Binomial)
  | normal_between(Normal, F64, F64)
  | poisson_between(Poisson, Int, Int)

pub fn Sampler.draw<State: Owned>(self, edit state: State, next: fn(State) -> (u64, State)) -> F64 {
  match self {
    :normal(normal) => normal.draw(edit state, next)
    :exponential(exponential) => exponential.draw(edit state, next)
    :gamma(gamma) => gamma.draw(edit state, next)
    :beta(beta) => beta.draw(edit state, next)
    :poisson(poisson) => F64(poisson.draw(edit state, next))
    :binomial(binomial) => F64(binomial.draw(edit state, next))
    :normal_between(normal, low, high) => normal.draw_between(low, high, edit state, next)
    :poisson_between(poisson, low, high) => F64(poisson.draw_between(low, high, edit state, next))
  }
}

pub fn Sampler.draw_from(self, bits: fn() -> u64) -> F64 {
  match self {
    :normal(normal) => normal.draw_from(bits)
    :exponential(exponential) => exponential.draw_from(bits)
    :gamma(gamma) => gamma.draw_from(bits)
    :beta(beta) => beta.draw_from(bits)
    :poisson(poisson) => F64(poisson.draw_from(bits))
    :binomial(binomial) => F64(binomial.draw_from(bits))
    :normal_between(normal, low, high) => normal.draw_between_from(low, high, bits)
    :poisson_between(poisson, low, high) => F64(poisson.draw_between_from(low, high, bits))
  }
}

// Draws a sample, and measures how far it is from the distribution's own probabilities. Between
// limits it goes by the upper tails, so the limits mustn't be far out in the lower one.
pub fn Sampler.misfit(self, size: Size, bits: fn() -> u64) -> F64 {
  sample = List.filled_by(size, _ => @draw_from(bits))
  match self {
    :normal(normal) => continuous_misfit(sample, x => normal.cumulative(x))
    :exponential(exponential) => continuous_misfit(sample, x => exponential.cumulative(x))
    :gamma(gamma) => continuous_misfit(sample, x => gamma.cumulative(x))
    :beta(beta) => continuous_misfit(sample, x => beta.cumulative(x))
    :poisson(poisson) => count_misfit(sample, count => poisson.cumulative(count))
    :binomial(binomial) => count_misfit(sample, count => binomial.cumulative(count))
    :normal_between(normal, low, high) => {
      (all, beyond) = (normal.upper_tail(low), normal.upper_tail(high))
      continuous_misfit(sample, x => (all - normal.upper_tail(x)) / (all - beyond))
    }
    :poisson_between(poisson, low, high) => {
      (all, beyond) = (poisson.upper_tail(low - 1), poisson.upper_tail(high))
      count_misfit(sample, count => (all - poisson.upper_tail(count)) / (all - beyond))
    }
  }
}
