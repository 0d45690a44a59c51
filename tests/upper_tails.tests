import distributions { Beta, Binomial, Exponential, Gamma, Normal, Poisson }
import ./helpers { is_close }

test "an upper tail keeps its digits where 1 minus the cumulative probability has none" {
  expect is_close(Poisson(12.0).upper_tail(50), 5.6142173175667e-17, 1e-11)
  expect is_close(Poisson(12.0).upper_tail(60), 1.0140253500529e-23, 1e-11)
  expect is_close(Binomial(1000, 0.04).upper_tail(110), 1.7382103522584e-21, 1e-11)
  expect is_close(Normal(0.0, 1.0).upper_tail(9.0), 1.1285884059538e-19, 1e-11)
  expect is_close(Exponential(2.0).upper_tail(50.0), 3.7200759760208e-44, 1e-11)
  expect is_close(Beta(1e-20, 1.0).upper_tail(0.1), 2.302585092994e-20, 1e-11)
  expect is_close(Gamma(1e-20, 1.0).upper_tail(0.5), 5.5977359477616e-21, 1e-11)
}

test "a count's upper tail is 1 below the support, and 0 from its top end on" {
  for count in [Int.min_value(), -1] {
    expect Poisson(12.0).upper_tail(count) == 1.0 and Binomial(1000, 0.04).upper_tail(count) == 1.0
  }

  for count in [1000, 1001, Int.max_value()] {
    expect Binomial(1000, 0.04).upper_tail(count) == 0.0
  }

  expect Poisson(1e15).upper_tail(Int.max_value()) == 0.0
}

test "the others are 1 below the support, 0 from its top end on, and NaN at NaN" {
  shape = each(1e-300, 1.0, 1e15)
  scale = each(1e-290, 1e290)
  (normal, waits) = (Normal(0.0, scale), Exponential(scale))
  (gamma, beta) = (Gamma(shape, scale), Beta(shape, each(1e-300, 1.0, 1e15)))

  for x in [-F64.infinity(), F64.min_value()] { expect normal.upper_tail(x) == 1.0 }
  for x in [-F64.infinity(), -5e-324, 0.0] {
    expect [waits.upper_tail(x), gamma.upper_tail(x), beta.upper_tail(x)] == [1.0, 1.0, 1.0]
  }

  for x in [1.0, 1.1, F64.infinity()] { expect beta.upper_tail(x) == 0.0 }
  for x in [F64.max_value(), F64.infinity()] {
    expect [normal.upper_tail(x), waits.upper_tail(x), gamma.upper_tail(x)] == [0.0, 0.0, 0.0]
  }

  nan = F64.nan()
  expect normal.upper_tail(nan).is_nan() and waits.upper_tail(nan).is_nan()
  expect gamma.upper_tail(nan).is_nan() and beta.upper_tail(nan).is_nan()
}
