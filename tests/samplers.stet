// Lets one test make any kind of draw.
import distributions { Beta, Binomial, Exponential, Gamma, Normal, Poisson }

// A distribution to draw from, with any limits. Its counts come as F64s, which are exact up to
// 2^53.
pub type Sampler =
  | normal(Normal)
  | exponential(Exponential)
  | gamma(Gamma)
  | beta(Beta)
  | poisson(Poisson)
  | binomial(Binomial)
  | normal_between(Normal, F64, F64)
  | poisson_between(Poisson, Int, Int)

pub fn Sampler.draw<State: Owned>(self, edit state: State, next: fn(State) -> (u64, State)) -> F64 {
  match self {
    :normal(normal) => normal.draw(edit state, next)
    :exponential(exponential) => exponential.draw(edit state, next)
    :gamma(gamma) => gamma.draw(edit state, next)
    :beta(beta) => beta.draw(edit state, next)
    :poisson(poisson) => F64(poisson.draw(edit state, next))
    :binomial(binomial) => F64(binomial.draw(edit state, next))
    :normal_between(normal, low, high) => normal.draw_between(low, high, edit state, next)
    :poisson_between(poisson, low, high) => F64(poisson.draw_between(low, high, edit state, next))
  }
}

pub fn Sampler.draw_from(self, bits: fn() -> u64) -> F64 {
  match self {
    :normal(normal) => normal.draw_from(bits)
    :exponential(exponential) => exponential.draw_from(bits)
    :gamma(gamma) => gamma.draw_from(bits)
    :beta(beta) => beta.draw_from(bits)
    :poisson(poisson) => F64(poisson.draw_from(bits))
    :binomial(binomial) => F64(binomial.draw_from(bits))
    :normal_between(normal, low, high) => normal.draw_between_from(low, high, bits)
    :poisson_between(poisson, low, high) => F64(poisson.draw_between_from(low, high, bits))
  }
}
