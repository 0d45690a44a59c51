// Densities, masses and both tails at the ends of a support, beyond them, and at NaN.
import distributions { Beta, Binomial, Exponential, Gamma, Normal, Poisson }
import ./helpers { is_close, most_trials }

const infinity = F64.infinity()

// The density or mass at a point, the cumulative probability there, and the upper tail.
type Values = (F64, F64, F64)

const before_support: Values = (0.0, 0.0, 1.0)
const past_support: Values = (0.0, 1.0, 0.0)

fn normal_at(normal: Normal, x: F64) -> Values {
  (normal.density(x), normal.cumulative(x), normal.upper_tail(x))
}

fn exponential_at(exponential: Exponential, x: F64) -> Values {
  (exponential.density(x), exponential.cumulative(x), exponential.upper_tail(x))
}

fn gamma_at(gamma: Gamma, x: F64) -> Values {
  (gamma.density(x), gamma.cumulative(x), gamma.upper_tail(x))
}

fn beta_at(beta: Beta, x: F64) -> Values {
  (beta.density(x), beta.cumulative(x), beta.upper_tail(x))
}

fn poisson_at(poisson: Poisson, count: Int) -> Values {
  (poisson.mass(count), poisson.cumulative(count), poisson.upper_tail(count))
}

fn binomial_at(binomial: Binomial, count: Int) -> Values {
  (binomial.mass(count), binomial.cumulative(count), binomial.upper_tail(count))
}

fn are_nan(values: Values) -> Bool {
  values.0.is_nan() and values.1.is_nan() and values.2.is_nan()
}

test "a normal's density and tails are defined everywhere" {
  normal = each(Normal(1e290, 1e-290), Normal(0.0, 1e-290), Normal(0.0, 1e290))
  for x in [-infinity, F64.min_value()] { expect normal_at(normal, x) == before_support }
  for x in [F64.max_value(), infinity] { expect normal_at(normal, x) == past_support }
  expect are_nan(normal_at(normal, F64.nan()))
}

test "the narrowest normal at the largest mean has its peak there, and nothing at 0" {
  normal = Normal(1e290, 1e-290)
  expect normal_at(normal, 0.0) == before_support
  expect is_close(normal.density(1e290), 3.989422804014327e289, 1e-12)
  expect normal.cumulative(1e290) == 0.5
}

test "an exponential's density and tails are defined everywhere" {
  waits = Exponential(each(1e-290, 3.0, 1e290))
  for x in [-infinity, -1.0, -5e-324] { expect exponential_at(waits, x) == before_support }
  for x in [F64.max_value(), infinity] { expect exponential_at(waits, x) == past_support }
  expect exponential_at(waits, 0.0) == (waits.rate, 0.0, 1.0)
  expect are_nan(exponential_at(waits, F64.nan()))
}

test "a gamma's density and tails are defined everywhere" {
  gamma = Gamma(each(1e-300, 1.0, 1e15), each(1e-290, 1e290))
  for x in [-infinity, -5e-324] { expect gamma_at(gamma, x) == before_support }
  for x in [F64.max_value(), infinity] { expect gamma_at(gamma, x) == past_support }
  expect gamma.cumulative(0.0) == 0.0 and gamma.upper_tail(0.0) == 1.0
  expect are_nan(gamma_at(gamma, F64.nan()))
}

test "a gamma's density at 0 is its limit from above" {
  expect [0.5, 1.0, 2.0].map(shape => Gamma(shape, 4.0).density(0.0)) == [infinity, 0.25, 0.0]
  expect is_close(Gamma(1.0, 4.0).density(5e-324), 0.25, 1e-12)
}

test "a beta's density and tails are defined everywhere" {
  beta = Beta(each(1e-300, 1.0, 1e15), each(1e-300, 1.0, 1e15))
  for x in [-infinity, -5e-324] { expect beta_at(beta, x) == before_support }
  for x in [1.1, infinity] { expect beta_at(beta, x) == past_support }
  expect beta.cumulative(0.0) == 0.0 and beta.upper_tail(0.0) == 1.0
  expect beta.cumulative(1.0) == 1.0 and beta.upper_tail(1.0) == 0.0
  expect are_nan(beta_at(beta, F64.nan()))
}

test "a beta's density at each end is its limit from inside" {
  limits = [infinity, 4.0, 0.0]
  expect [0.5, 1.0, 2.0].map(shape => Beta(shape, 4.0).density(0.0)) == limits
  expect [0.5, 1.0, 2.0].map(shape => Beta(4.0, shape).density(1.0)) == limits
}

test "a density that is too large is infinite, while the tails stay right" {
  (gamma, beta) = (Gamma(0.001, 1.0), Beta(0.001, 0.001))
  expect gamma.density(5e-324) == infinity and beta.density(5e-324) == infinity
  expect gamma.cumulative(5e-324).is_near(0.47527405742669, 1e-13)
  expect beta.cumulative(5e-324).is_near(0.23750048582096, 1e-13)
}

test "a Poisson's mass and tails are defined for every count" {
  poisson = Poisson(each(0.0, 5e-324, 3.0, 12.0, 1e15))
  for count in [Int.min_value(), -1] { expect poisson_at(poisson, count) == before_support }
  expect poisson_at(poisson, Int.max_value()) == past_support
}

test "a binomial's mass and tails are defined for every count" {
  binomial = each(Binomial(0, 0.5), Binomial(1000, 0.04), Binomial(most_trials, 0.5))
  for count in [Int.min_value(), -1] { expect binomial_at(binomial, count) == before_support }
  for count in [binomial.trials + 1, Int.max_value()] {
    expect binomial_at(binomial, count) == past_support
  }

  expect binomial.upper_tail(binomial.trials) == 0.0
}
