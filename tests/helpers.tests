// Sources of bits, and checks that the tests of every distribution share.
import distributions { Beta, Binomial, Exponential, Gamma, Normal, Poisson }
import math
import random
import ./fit { misfit_limit }
import ./samplers { Sampler }

// Plays back a list of words, over and over.
pub type Tape { words: List<u64>, pub readonly used: Size = 0 } where not words.is_empty()

pub fn Tape.new(words: [u64]) -> Tape { Tape { words } }

pub fn Tape.next(edit self) -> u64 {
  @used += 1
  @words[(@used - 1) % @words.size]
}

// The word that stands for about this uniform number, with its low 12 bits clear.
pub fn word_at(fraction: F64) -> u64 {
  u64(fraction.ldexp(52).to_int() else panic("a fraction is between 0 and 1")) << 12
}

pub const sample_size = 200_000
pub const most_trials = 1_000_000_000_000_000
pub const extreme_probabilities = [5e-324, 1e-300, 0.5, 0.999, 1.0.nextafter(0.0)]

// The SplitMix64 generator, whose output is fixed by its definition.
pub fn split_mix(state: u64) -> (u64, u64) {
  after = state +% 0x9e37_79b9_7f4a_7c15
  once = (after ^ (after >> 30)) *% 0xbf58_476d_1ce4_e5b9
  twice = (once ^ (once >> 27)) *% 0x94d0_49bb_1331_11eb
  (twice ^ (twice >> 31), after)
}

// The same generator, in the form that changes itself. It also counts the words that it gives.
pub type SplitMix { pub readonly state: u64, used: Size = 0 }

pub fn SplitMix.new(seed: u64) -> SplitMix { SplitMix { state: seed } }

pub fn SplitMix.next(edit self) -> u64 {
  (word, after) = split_mix(@state)
  @state = after
  @used += 1
  word
}

// The average number of uniform words that a draw reads.
pub fn mean_words<E>(draw: fn(edit SplitMix) fails E) -> F64 fails E {
  draws = 10_000
  var source = SplitMix(1)
  for _ in 0..draws { draw(edit source) }
  F64(source.used) / F64(draws)
}

// One sampler for each method of each distribution. The Poisson's inversion gets `small_mean`.
// A checksum in replay.tests depends on these parameters and their order.
pub fn each_method(small_mean: F64) -> List<Sampler> {
  [
    :normal(Normal(1.0, 2.0)),
    :exponential(Exponential(3.0)),
    :gamma(Gamma(0.2, 2.0)),
    :gamma(Gamma(5.0, 2.0)),
    :beta(Beta(0.2, 3.0)),
    :beta(Beta(40.0, 960.0)),
    :poisson(Poisson(small_mean)),
    :poisson(Poisson(1e12)),
    :binomial(Binomial(12, 0.7)),
    :binomial(Binomial(1000, 0.3)),
  ]
}

// A number whose exponent is uniform, either over its whole range or over the ordinary part of it.
pub fn anywhere(edit rng: random.Rng, low: F64, high: F64) -> F64 {
  (from, to) = if rng.chance(0.5) { (low, high) } else { (1e-3, min(high, 1e4)) }
  (from.ln() + rng.float() * (to.ln() - from.ln())).exp().clamp(low, high)
}

pub fn any_shape(edit rng: random.Rng) -> F64 { anywhere(edit rng, 1e-300, 1e15) }

// A number of trials from `least` up, with any number of digits.
pub fn any_trials(edit rng: random.Rng, least: Int = 0) -> Int {
  least + rng.below(10.pow(rng.below(16)) + 1 - least)
}

// A probability that a quantile accepts, which is often very near 0 or 1.
pub fn any_probability(edit rng: random.Rng) -> F64 {
  match rng.below(3) {
    0 => anywhere(edit rng, 5e-324, 0.5)
    1 => 1.0 - anywhere(edit rng, 1e-16, 0.5)
    else => 0.001 + 0.998 * rng.float()
  }
}

// Integrates by Simpson's rule.
pub fn integral(low: F64, high: F64, density: fn(F64) -> F64) -> F64 {
  steps = 20_000
  width = (high - low) / F64(steps)
  var total = math.ExactSum.new()
  for step in 0..=steps {
    weight = if step == 0 or step == steps { 1.0 } else if step % 2 == 1 { 4.0 } else { 2.0 }
    total.add(weight * width / 3.0 * density(low + F64(step) * width))
  }

  total.value()
}

// Whether a number is within a relative error of another.
pub fn is_close(actual: F64, expected: F64, error: F64) -> Bool {
  actual == expected or actual.is_near(expected, error * expected.abs())
}

// Whether this many draws of a sample are the expected share of it, to within four standard errors.
pub fn is_share(count: Int, share: F64) -> Bool {
  size = F64(sample_size)
  (F64(count) / size).is_near(share, 4.0 * (share * (1.0 - share) / size).sqrt())
}

// Expects a sample from uniform bits to follow the distribution's own probabilities.
pub fn expect_good_fit(sampler: Sampler) {
  var rng = random.new(sample_size)
  expect sampler.misfit(sample_size, () => rng.next()) < misfit_limit
}
