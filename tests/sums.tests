// Cumulative probabilities agree with the integrated density, or with the summed masses.
import distributions { Beta, Binomial, Exponential, Gamma, Normal, Poisson }
import math
import ./helpers { integral, is_close }

test "a normal's cumulative probability is its density's integral" {
  normal = Normal(10.0, 2.0)
  x = each(3.0, 9.0, 10.0, 11.5, 20.0)
  expect normal.cumulative(x).is_near(integral(-8.0, x, t => normal.density(t)), 1e-13)
}

test "an exponential's cumulative probability is its density's integral" {
  waits = Exponential(3.0)
  x = each(1e-9, 0.1, 1.0, 3.0)
  expect is_close(waits.cumulative(x), integral(0.0, x, t => waits.density(t)), 1e-13)
}

test "a gamma's cumulative probability is its density's integral" {
  gamma = Gamma(each(0.01, 0.5, 1.0, 2.5, 499.0, 500.0, 1e5), 3.0)
  mean = gamma.shape * 3.0
  deviation = gamma.shape.sqrt() * 3.0
  low = max(mean - 3.0 * deviation, 0.1 * deviation)
  high = mean + each(0.0, 0.5, 3.0) * deviation
  expected = integral(low, high, x => gamma.density(x))
  expect (gamma.cumulative(high) - gamma.cumulative(low)).is_near(expected, 1e-13)
}

test "a beta's cumulative probability is its density's integral" {
  beta = Beta(each(0.5, 2.5, 499.0, 800.0), each(0.7, 4.0, 1500.0))
  total = beta.alpha + beta.beta
  mean = beta.alpha / total
  deviation = (mean * (1.0 - mean) / (total + 1.0)).sqrt()
  low = max(mean - 3.0 * deviation, 0.3 * mean)
  high = min(mean + each(0.0, 2.0) * deviation, 0.7 + 0.3 * mean)
  expected = integral(low, high, x => beta.density(x))
  expect (beta.cumulative(high) - beta.cumulative(low)).is_near(expected, 1e-13)
}

test "a Poisson's cumulative probability is the sum of its masses" {
  poisson = Poisson(each(0.001, 1.0, 9.5, 80.0, 499.0, 2000.5))
  var total = math.ExactSum.new()
  for count in 0..3000 {
    total.add(poisson.mass(count))
    expect poisson.cumulative(count).is_near(total.value(), 1e-13)
    if total.value() > 1e-290 {
      expect is_close(poisson.cumulative(count), total.value(), 1e-11)
    }
  }
}

test "a binomial's cumulative probability is the sum of its masses" {
  binomial = Binomial(each(1, 10, 700, 4000), each(1e-5, 0.3, 0.5, 0.999))
  var total = math.ExactSum.new()
  for count in 0..=binomial.trials {
    total.add(binomial.mass(count))
    expect binomial.cumulative(count).is_near(total.value(), 1e-13)
    if total.value() > 1e-290 {
      expect is_close(binomial.cumulative(count), total.value(), 1e-11)
    }
  }
}
