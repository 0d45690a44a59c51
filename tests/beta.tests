import distributions { Beta }
import ./helpers { integral, is_close }

test "the cumulative probability is the density's integral" {
  beta = Beta(each(0.5, 2.5, 499.0, 800.0), each(0.7, 4.0, 1500.0))
  total = beta.alpha + beta.beta
  mean = beta.alpha / total
  deviation = (mean * (1.0 - mean) / (total + 1.0)).sqrt()
  low = max(mean - 3.0 * deviation, 0.3 * mean)
  high = min(mean + each(0.0, 2.0) * deviation, 0.7 + 0.3 * mean)
  expected = integral(low, high, x => beta.density(x))
  expect (beta.cumulative(high) - beta.cumulative(low)).is_near(expected, 1e-13)
}

test "a tiny cumulative probability keeps its digits when the second shape is tiny" {
  expect is_close(Beta(1.0, 1e-20).cumulative(0.9), 2.302585092994e-20, 1e-11)
}

test "the density at each end is its limit from inside" {
  limits = [F64.infinity(), 4.0, 0.0]
  expect [0.5, 1.0, 2.0].map(shape => Beta(shape, 4.0).density(0.0)) == limits
  expect [0.5, 1.0, 2.0].map(shape => Beta(4.0, shape).density(1.0)) == limits
}

test "the density and the cumulative probability are defined everywhere" {
  beta = Beta(each(1e-300, 1.0, 1e15), each(1e-300, 1.0, 1e15))
  for x in [-F64.infinity(), -5e-324] {
    expect beta.density(x) == 0.0 and beta.cumulative(x) == 0.0
  }

  for x in [1.1, F64.infinity()] { expect beta.density(x) == 0.0 and beta.cumulative(x) == 1.0 }
  expect beta.cumulative(0.0) == 0.0 and beta.cumulative(1.0) == 1.0
  expect beta.density(F64.nan()).is_nan() and beta.cumulative(F64.nan()).is_nan()
}
