// With uniform bits, draws follow the cumulative probabilities. inversion.tests and reach.tests
// check the rare counts that no sample would show.
import distributions { Beta, Binomial, Exponential, Gamma, Normal, Poisson }
import ./helpers { expect_good_fit, most_trials, split_mix }

test "normal draws follow the cumulative probabilities" {
  (mean, deviation) = each((0.0, 1.0), (170.0, 7.5), (-1e290, 1e290), (0.0, 1e-290), (1e16, 1.0))
  expect_good_fit(:normal(Normal(mean, deviation)))
}

test "exponential draws follow the cumulative probabilities" {
  expect_good_fit(:exponential(Exponential(each(1e-290, 0.25, 1e290))))
}

test "gamma draws follow the cumulative probabilities" {
  expect_good_fit(:gamma(Gamma(each(0.05, 0.5, 0.999, 1.0, 2.5, 40.0, 1e4, 1e15), 3.0)))
}

test "gamma draws fit at the extreme scales, even if they would underflow before scaling" {
  expect_good_fit(:gamma(Gamma(each(1e-300, 0.001, 1.0, 1e15), each(1e-290, 1e290))))
}

test "beta draws follow the cumulative probabilities" {
  expect_good_fit(:beta(Beta(each(0.3, 1.0, 12.0, 700.0), each(0.5, 2.0, 9000.0))))
}

test "beta draws fit at the extreme shapes" {
  expect_good_fit(:beta(Beta(each(1e-300, 0.002, 1e15), each(3e-300, 1.0, 1e15))))
}

test "with two tiny shapes, beta draws are next to 0 and 1 in the shapes' proportion" {
  beta = Beta(1e-300, 3e-300)
  var state: u64 = 1
  draws = List.filled_by(10_000, _ => F64(beta.draw(edit state, split_mix)))
  high = draws.count(x => x == 1.0.nextafter(0.0))
  expect 2300 < high < 2700
  expect draws.count(x => x == 5e-324) == 10_000 - high
}

test "Poisson draws follow the cumulative probabilities" {
  expect_good_fit(:poisson(Poisson(each(0.001, 1.0, 9.999, 10.0, 14.05, 250.5, 1e6, 1e15))))
}

test "binomial draws follow the cumulative probabilities" {
  expect_good_fit(:binomial(Binomial(each(1, 19, 20, 5000), each(0.001, 0.5, 0.8))))
}

test "binomial draws fit with the most trials" {
  expect_good_fit(:binomial(Binomial(most_trials, each(3e-15, 2e-14, 0.3, 1.0 - 3e-15))))
}
