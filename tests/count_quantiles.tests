// The quantiles of the Poisson and binomial distributions.
import distributions { Binomial, Poisson }
import random
import ./helpers { any_probability, any_trials, anywhere, extreme_probabilities }

test "quantiles give staffing levels" {
  expect Poisson(12.0).quantile(0.95) == 18
  expect Poisson(12.0).upper_quantile(1e-20) == 56
  expect Poisson(1e15).quantile(0.5) == 1_000_000_000_000_000
  expect Binomial(1000, 0.04).quantile(0.99) == 55
}

test "a quantile goes exactly by the probability that is reported" {
  poisson = Poisson(12.0)
  expect poisson.quantile(poisson.cumulative(17)) == 17
  expect poisson.quantile(poisson.cumulative(17).nextafter(1.0)) == 18
  expect poisson.upper_quantile(poisson.upper_tail(17)) == 17
  expect poisson.upper_quantile(poisson.upper_tail(17).nextafter(0.0)) == 18
}

// The slow way to find a quantile.
fn count_up(is_reached: fn(Int) -> Bool) -> Int {
  var count = 0
  while not is_reached(count) { count += 1 }
  count
}

test "a quantile is the first count that reaches the probability, counting up from 0" (seed: u64) {
  var rng = random.new(seed)
  poisson = Poisson(anywhere(edit rng, 5e-324, 1e4))
  binomial = Binomial(rng.below(3000), any_probability(edit rng))
  for p in extreme_probabilities.list() + [any_probability(edit rng)] {
    expect poisson.quantile(p) == count_up(count => poisson.cumulative(count) >= p)
    expect poisson.upper_quantile(p) == count_up(count => poisson.upper_tail(count) <= p)
    expect binomial.quantile(p) == count_up(count => binomial.cumulative(count) >= p)
    expect binomial.upper_quantile(p) == count_up(count => binomial.upper_tail(count) <= p)
  }
}

// The search finds a count that reaches p where the one before doesn't. That's only the smallest if
// rounding never makes the reported probabilities turn back, even where they're subnormal.
fn expect_smallest(found: Int, p: F64, rising: fn(Int) -> F64) {
  expect rising(found - 1) < p <= rising(found)
  for count in found - 8..found + 8 { expect rising(count) <= rising(count + 1) }
}

test "any count's quantile reaches the probability, and the counts before it don't" (seed: u64) {
  var rng = random.new(seed)
  for _ in 0..50 {
    poisson = Poisson(anywhere(edit rng, 1e-20, 1e15))
    binomial = Binomial(any_trials(edit rng), any_probability(edit rng))
    for p in [any_probability(edit rng), anywhere(edit rng, 5e-324, 0.5), 5e-324, 1e-315] {
      expect_smallest(poisson.quantile(p), p, count => poisson.cumulative(count))
      expect_smallest(poisson.upper_quantile(p), -p, count => -poisson.upper_tail(count))
      expect_smallest(binomial.quantile(p), p, count => binomial.cumulative(count))
      expect_smallest(binomial.upper_quantile(p), -p, count => -binomial.upper_tail(count))
    }
  }
}
