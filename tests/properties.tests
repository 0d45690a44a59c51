// Rules that hold for every distribution, tried on parameters from all over their ranges.
import distributions { Beta, Binomial, Exponential, Gamma, Normal, Poisson }
import random
import ./helpers { any_shape, anywhere, split_mix }

const rounds = 2000

// Takes what a distribution gives at two points, of which the first is no larger.
fn expect_in_order(density: F64, first: F64, second: F64) {
  expect density >= 0.0
  expect 0.0 <= first <= 1.0 and 0.0 <= second <= 1.0 and first <= second + 2e-13
}

test "any gamma gives probabilities that rise from 0 to 1" (seed: u64) {
  var rng = random.new(seed)
  for _ in 0..rounds {
    gamma = Gamma(any_shape(edit rng), anywhere(edit rng, 1e-290, 1e290))
    typical = gamma.draw_from(() => rng.next())
    for x in [F64(typical), gamma.scale * (gamma.shape + 1.0), anywhere(edit rng, 5e-324, 1e308)] {
      expect_in_order(gamma.density(x), gamma.cumulative(x), gamma.cumulative(x * 1.001))
    }
  }
}

test "any beta gives probabilities that rise from 0 to 1" (seed: u64) {
  var rng = random.new(seed)
  for _ in 0..rounds {
    beta = Beta(any_shape(edit rng), any_shape(edit rng))
    typical = beta.draw_from(() => rng.next())
    slowest = (beta.alpha + 1.0) / (beta.alpha + beta.beta + 2.0)
    edge = anywhere(edit rng, 5e-324, 1.0)
    for x in [F64(typical), slowest, edge, 1.0 - edge] {
      expect_in_order(beta.density(x), beta.cumulative(x), beta.cumulative(x * 1.001))
    }
  }
}

test "any Poisson's cumulative probability steps up by the mass" (seed: u64) {
  var rng = random.new(seed)
  for _ in 0..rounds {
    poisson = Poisson(anywhere(edit rng, 5e-324, 1e15))
    for count in [poisson.draw_from(() => rng.next()), rng.below(1 << rng.below(62))] {
      (before, after) = (poisson.cumulative(count - 1), poisson.cumulative(count))
      expect_in_order(poisson.mass(count), before, after)
      expect (after - before).is_near(poisson.mass(count), 1e-13)
    }
  }
}

test "any binomial's cumulative probability steps up by the mass" (seed: u64) {
  var rng = random.new(seed)
  for _ in 0..rounds {
    trials = rng.below(10.pow(rng.below(16)) + 1)
    chance = anywhere(edit rng, 5e-324, 1.0)
    binomial = Binomial(trials, if rng.chance(0.5) { chance } else { 1.0 - chance })
    for count in [binomial.draw_from(() => rng.next()), rng.below(trials + 1)] {
      (before, after) = (binomial.cumulative(count - 1), binomial.cumulative(count))
      expect_in_order(binomial.mass(count), before, after)
      expect (after - before).is_near(binomial.mass(count), 1e-13)
    }
  }
}

test "nor do they for parameters from all over their ranges" {
  var rng = random.new(2027), state: u64 = 2027, checksum: u64 = 0
  for _ in 0..20_000 {
    scale = anywhere(edit rng, 1e-290, 1e290)
    (first, second) = (any_shape(edit rng), any_shape(edit rng))
    trials = rng.below(10.pow(rng.below(16)) + 1)
    draws: List<F64> = [
      Normal(first, scale).draw(edit state, split_mix),
      Exponential(scale).draw(edit state, split_mix),
      Gamma(first, scale).draw(edit state, split_mix),
      Beta(first, second).draw(edit state, split_mix),
      F64(Poisson(anywhere(edit rng, 1e-3, 1e15)).draw(edit state, split_mix)),
      F64(Binomial(trials, rng.float()).draw(edit state, split_mix)),
    ]
    for draw in draws { checksum = split_mix(checksum ^ draw.bits()).0 }
  }

  expect checksum == 6_111_379_590_635_650_801
}
