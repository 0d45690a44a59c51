import distributions { Gamma }
import ./helpers { integral, is_close }

test "the cumulative probability is the density's integral" {
  gamma = Gamma(each(0.01, 0.5, 1.0, 2.5, 499.0, 500.0, 1e5), 3.0)
  mean = gamma.shape * 3.0
  deviation = gamma.shape.sqrt() * 3.0
  low = max(mean - 3.0 * deviation, 0.1 * deviation)
  high = mean + each(0.0, 0.5, 3.0) * deviation
  expected = integral(low, high, x => gamma.density(x))
  expect (gamma.cumulative(high) - gamma.cumulative(low)).is_near(expected, 1e-13)
}

test "the density at 0 is its limit from above" {
  expect [0.5, 1.0, 2.0].map(shape => Gamma(shape, 4.0).density(0.0)) == [F64.infinity(), 0.25, 0.0]
  expect is_close(Gamma(1.0, 4.0).density(5e-324), 0.25, 1e-12)
}

test "the density and the cumulative probability are defined everywhere" {
  gamma = Gamma(each(1e-300, 1.0, 1e15), each(1e-290, 1e290))
  for x in [-F64.infinity(), -5e-324] {
    expect gamma.density(x) == 0.0 and gamma.cumulative(x) == 0.0
  }

  for x in [F64.max_value(), F64.infinity()] {
    expect gamma.density(x) == 0.0 and gamma.cumulative(x) == 1.0
  }

  expect gamma.cumulative(0.0) == 0.0
  expect gamma.density(F64.nan()).is_nan() and gamma.cumulative(F64.nan()).is_nan()
}
