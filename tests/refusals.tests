// Which parameters, probabilities and limits are refused, and what a refusal says.
import distributions {
  Beta, Binomial, Exponential, Gamma, InvalidCountLimits, InvalidLimits, InvalidParameter,
  InvalidProbability, Normal, Poisson,
}
import ./helpers { most_trials, split_mix }

const infinity = F64.infinity()
const not_finite = [F64.nan(), infinity, -infinity]
const invalid_probabilities = not_finite.list() + [0.0, -0.0, 1.0, -0.1, 1.5, -5e-324]

test "a normal refuses a mean or a standard deviation that isn't finite or in range" {
  for mean in not_finite.list() + [-2e290, 2e290] {
    expect Normal(mean, 1.0) fails InvalidParameter { name: "mean", .. }
  }

  for deviation in not_finite.list() + [0.0, -1.0, 9e-291, 2e290] {
    expect Normal(0.0, deviation) fails InvalidParameter { name: "standard_deviation", .. }
  }
}

test "an exponential refuses a rate that isn't finite or in range" {
  for rate in not_finite.list() + [0.0, -1.0, 9e-291, 2e290] {
    expect Exponential(rate) fails InvalidParameter { name: "rate", .. }
  }
}

test "a gamma refuses a shape or a scale that isn't finite or in range" {
  for shape in not_finite.list() + [0.0, -1.0, 9e-301, 1.1e15] {
    expect Gamma(shape, 1.0) fails InvalidParameter { name: "shape", .. }
  }

  for scale in not_finite.list() + [0.0, -1.0, 9e-291, 2e290] {
    expect Gamma(1.0, scale) fails InvalidParameter { name: "scale", .. }
  }
}

test "a beta refuses a shape that isn't finite or in range" {
  for shape in not_finite.list() + [0.0, -1.0, 9e-301, 1.1e15] {
    expect Beta(shape, 1.0) fails InvalidParameter { name: "alpha", .. }
    expect Beta(1.0, shape) fails InvalidParameter { name: "beta", .. }
  }
}

test "a Poisson refuses a mean that isn't finite or in range" {
  for mean in not_finite.list() + [-5e-324, 1.1e15] {
    expect Poisson(mean) fails InvalidParameter { name: "mean", .. }
  }
}

test "a binomial refuses trials or a probability that isn't finite or in range" {
  for trials in [Int.min_value(), -1, most_trials + 1, Int.max_value()] {
    expect Binomial(trials, 0.5) fails InvalidParameter { name: "trials", .. }
  }

  for probability in not_finite.list() + [-5e-324, 1.0.nextafter(2.0)] {
    expect Binomial(1, probability) fails InvalidParameter { name: "probability", .. }
  }
}

test "with both parameters invalid, the first is reported" {
  expect Gamma(-1.0, -2.0) fails problem
    and problem == InvalidParameter { name: "shape", value: -1.0, low: 1e-300, high: 1e15 }
  expect Normal(infinity, -1.0) fails InvalidParameter { name: "mean", .. }
  expect Beta(0.0, -1.0) fails InvalidParameter { name: "alpha", .. }
  expect Binomial(-1, 2.0) fails problem
    and "{problem}" == "trials must be from 0 to 1000000000000000, but it is -1"
}

test "a parameter's refusal says what would be accepted" {
  message = "{InvalidParameter { name: "rate", value: -1.0, low: 1e-290, high: 1e290 }}"
  expect message == "rate must be from 1e-290 to 1e+290, but it is -1"
  expect Exponential(-1.0) fails problem and "{problem}" == message
}

fn expect_refusal(p: F64, quantile: fn(F64) -> F64 fails InvalidProbability) {
  expect quantile(p) fails problem and problem.value.bits() == p.bits()
}

test "a continuous quantile refuses a probability that isn't strictly between 0 and 1" {
  invalid = each(invalid_probabilities)
  (normal, waits, gamma, beta) =
    (Normal(0.0, 1.0), Exponential(1.0), Gamma(1.0, 1.0), Beta(1.0, 1.0))
  expect_refusal(invalid, p => normal.quantile(p))
  expect_refusal(invalid, p => normal.upper_quantile(p))
  expect_refusal(invalid, p => waits.quantile(p))
  expect_refusal(invalid, p => waits.upper_quantile(p))
  expect_refusal(invalid, p => gamma.quantile(p))
  expect_refusal(invalid, p => gamma.upper_quantile(p))
  expect_refusal(invalid, p => beta.quantile(p))
  expect_refusal(invalid, p => beta.upper_quantile(p))
}

test "a count's quantile refuses an invalid probability, even for a certain outcome" {
  invalid = each(invalid_probabilities)
  (poisson, binomial) = (Poisson(0.0), Binomial(0, 0.5))
  expect_refusal(invalid, p => F64(poisson.quantile(p)))
  expect_refusal(invalid, p => F64(poisson.upper_quantile(p)))
  expect_refusal(invalid, p => F64(binomial.quantile(p)))
  expect_refusal(invalid, p => F64(binomial.upper_quantile(p)))
}

test "a probability's refusal gives the value" {
  expect "{InvalidProbability { value: 1.5 }}"
    == "a quantile's probability must be above 0 and below 1, but it is 1.5"
}

test "a normal refuses limits that are NaN, backwards or equal, before any bits are read" {
  (low, high) = each(
    (2.0, 1.0),
    (1.0, 1.0),
    (F64.nan(), 1.0),
    (0.0, F64.nan()),
    (-0.0, 0.0),
    (infinity, infinity),
    (-infinity, -infinity),
    (infinity, -infinity),
  )
  normal = Normal(0.0, 1.0)
  var state: u64 = 7
  expect normal.draw_between_from(low, high, () => panic("read a word")) fails InvalidLimits { .. }
  _ = normal.draw_between(low, high, edit state, split_mix) catch InvalidLimits(problem) {
    expect problem.low.bits() == low.bits() and problem.high.bits() == high.bits()
    expect "{problem}" == "there is nothing to draw from {low} to {high}"
    expect state == 7
    return
  }

  panic("the limits were accepted")
}

test "a Poisson refuses limits that hold no possible count, before any bits are read" {
  (mean, low, high) = each(
    (2.5, 5, 4),
    (2.5, -3, -1),
    (2.5, -1, -1),
    (2.5, Int.max_value(), Int.min_value()),
    (0.0, 1, 5),
    (-0.0, 1, 1),
  )
  poisson = Poisson(mean)
  var state: u64 = 7
  expect poisson.draw_between_from(low, high, () => panic("read a word")) fails InvalidCountLimits {
    ..,
  }

  _ = poisson.draw_between(low, high, edit state, split_mix) catch InvalidCountLimits(problem) {
    expect problem.low == low and problem.high == high
    expect "{problem}" == "there is no count to draw from {low} to {high}"
    expect state == 7
    return
  }

  panic("the limits were accepted")
}
