// The quantiles of the four continuous distributions.
import distributions { Beta, Exponential, Gamma, InvalidProbability, Normal }
import random
import ./helpers { any_probability, any_shape, anywhere, is_close }

const below_one = 1.0.nextafter(0.0)

test "quantiles give intervals" {
  rates = Beta(41.0, 961.0)
  expect is_close(rates.quantile(0.025), 0.029550458078002, 1e-13)
  expect is_close(rates.quantile(0.975), 0.054019075250219, 1e-13)
  expect is_close(rates.upper_quantile(0.025), 0.054019075250219, 1e-13)
  expect is_close(Normal(0.0, 1.0).quantile(0.975), 1.9599639845401, 1e-13)
  expect is_close(Gamma(5.0, 2.0).upper_quantile(0.05), 18.307038053275, 1e-13)
  expect is_close(Gamma(0.001, 1.0).quantile(0.999), 0.26477027023965, 1e-13)
}

test "an upper quantile takes a probability that can't be subtracted from 1" {
  expect is_close(Normal(0.0, 1.0).upper_quantile(1e-20), 9.2623400897984, 1e-13)
  expect is_close(Exponential(2.0).upper_quantile(1e-30), 34.538776394911, 1e-13)
}

test "a quantile is where its probability is reached, and needn't be the nearest number" {
  normal = Normal(1e20, 1.0)
  expect normal.quantile(0.6) == 1e20 + 16384.0 and normal.upper_quantile(0.4) == 1e20 + 16384.0
  expect normal.quantile(0.4) == 1e20 and normal.upper_quantile(0.6) == 1e20
}

test "a quantile that would round to an end of the support is the nearest number inside" {
  expect Gamma(0.001, 1.0).quantile(0.25) == 5e-324
  expect Gamma(1e-300, 1e290).upper_quantile(1e-200) == 5e-324
  expect Exponential(1e290).quantile(1e-40) == 5e-324
  expect Beta(0.001, 0.001).quantile(0.75) == below_one
  expect Beta(0.001, 0.001).upper_quantile(0.8) == 5e-324
}

test "a quantile that is only very near an end of the support is found" {
  expect is_close(Beta(0.001, 0.001).upper_quantile(0.75), 9.3173195977e-302, 1e-10)
}

test "two equal, tiny shapes send the probabilities next to 0.5 to opposite ends" {
  shape = each(1e-300, 1e-100, 1e-20)
  expect Beta(shape, shape).quantile(0.5.nextafter(0.0)) == 5e-324
  expect Beta(shape, shape).quantile(0.5.nextafter(1.0)) == below_one
}

// Checks the smaller tail, on each side of an answer x that should have these probabilities below
// and above it. The reported tails are within 1e-11, which leaves room inside a quantile's 1e-10.
fn expect_between_neighbors(x: F64, below: F64, above: F64, tails: fn(F64) -> (F64, F64)) {
  (left, right) = (tails(x.nextafter(-F64.infinity())), tails(x.nextafter(F64.infinity())))
  (least, wanted, most) = if below <= above {
    (left.0, below, right.0)
  } else {
    (right.1, above, left.1)
  }

  expect least <= wanted * (1.0 + 5e-11) and wanted * (1.0 - 5e-11) <= most
}

// Tries p and the probabilities next to it, whose answers rounding would most easily swap.
// `quantiles` returns the quantile and the upper quantile.
fn expect_right_and_in_order(
  p: F64,
  quantiles: fn(F64) -> (F64, F64) fails InvalidProbability,
  tails: fn(F64) -> (F64, F64),
) {
  var previous = (-F64.infinity(), F64.infinity())
  for near in [p.nextafter(0.0), p, p.nextafter(1.0)].filter(near => 0.0 < near < 1.0) {
    (lower, upper) = quantiles(near)
    expect_between_neighbors(lower, near, 1.0 - near, tails)
    expect_between_neighbors(upper, 1.0 - near, near, tails)
    expect lower >= previous.0 and upper <= previous.1
    expect if near <= 0.5 { lower <= upper } else { lower >= upper }
    previous = (lower, upper)
  }
}

fn try_each_family(p: F64, first: F64, second: F64, mean: F64, scale: F64) {
  normal = Normal(mean, scale)
  expect_right_and_in_order(
    p,
    near => (F64(normal.quantile(near)), F64(normal.upper_quantile(near))),
    x => (normal.cumulative(x), normal.upper_tail(x)),
  )

  waits = Exponential(scale)
  expect_right_and_in_order(
    p,
    near => (F64(waits.quantile(near)), F64(waits.upper_quantile(near))),
    x => (waits.cumulative(x), waits.upper_tail(x)),
  )

  gamma = Gamma(first, scale)
  expect_right_and_in_order(
    p,
    near => (F64(gamma.quantile(near)), F64(gamma.upper_quantile(near))),
    x => (gamma.cumulative(x), gamma.upper_tail(x)),
  )

  beta = Beta(first, second)
  expect_right_and_in_order(
    p,
    near => (F64(beta.quantile(near)), F64(beta.upper_quantile(near))),
    x => (beta.cumulative(x), beta.upper_tail(x)),
  )
}

test "with any parameters, quantiles agree with the tails and are in order" (seed: u64) {
  var rng = random.new(seed)
  for _ in 0..10 {
    (first, second) = (any_shape(edit rng), any_shape(edit rng))
    mean = F64(rng.below(3) - 1) * anywhere(edit rng, 5e-324, 1e290)
    scale = anywhere(edit rng, 1e-290, 1e290)
    for p in [any_probability(edit rng), 0.5] { try_each_family(p, first, second, mean, scale) }
  }
}

test "at the corners of the ranges, quantiles agree with the tails and are in order" {
  shapes = [1e-300, 1e-17, 0.1, 1.0, 499.0, 500.0, 1e15]
  (mean, scale) = each((0.0, 1.0), (1e290, 1e-290), (-1e290, 1e290))
  for first in shapes {
    for second in shapes {
      for p in [5e-324, 1e-290, 0.5, below_one] { try_each_family(p, first, second, mean, scale) }
    }
  }
}

// Two shapes that are drawn separately are never equal.
test "with any equal shapes, quantiles agree with the tails and are in order" (seed: u64) {
  var rng = random.new(seed)
  for _ in 0..10 {
    shape = any_shape(edit rng)
    beta = Beta(shape, shape)
    gap = anywhere(edit rng, 1e-16, 0.4)
    for p in [any_probability(edit rng), 0.5 - gap, 0.5, 0.5 + gap] {
      expect_right_and_in_order(
        p,
        near => (F64(beta.quantile(near)), F64(beta.upper_quantile(near))),
        x => (beta.cumulative(x), beta.upper_tail(x)),
      )
    }
  }
}
