import ../tests/helpers { is_close }

test "gamma tails match their closed forms" {
  x = each(1e-20, 0.3, 1.4, 1.6, 2.5, 30.0)
  expect is_close(gamma_tails(1.0, x, 1.0).below, -(-x).expm1(), 1e-13)
  expect is_close(gamma_tails(1.0, x, 1.0).above, (-x).exp(), 1e-13)
  expect is_close(gamma_tails(0.5, 2.0 * x, 2.0).below, x.sqrt().erf(), 1e-13)
  expect is_close(gamma_tails(0.5, 2.0 * x, 2.0).above, x.sqrt().erfc(), 1e-13)
}

test "beta tails match their closed forms" {
  x = each(1e-20, 0.01, 0.3, 0.5, 0.9)
  expect is_close(beta_tails(0.5, 0.5, x).below, x.sqrt().asin() / 1.0.asin(), 1e-13)
  expect is_close(beta_tails(2.5, 1.0, x).below, x.pow(2.5), 1e-13)
  expect is_close(beta_tails(1.0, 7.5, x).above, (7.5 * (-x).log1p()).exp(), 1e-13)
}

test "a symmetric beta has half on each side of its middle" {
  shape = each(1e-300, 0.1, 3.0, 499.0, 500.0, 1e15)
  expect beta_tails(shape, shape, 0.5).below.is_near(0.5, 1e-14)
}

fn expect_same_tails(first: Tails, second: Tails) {
  expect is_close(first.below, second.below, 1e-12) and is_close(first.above, second.above, 1e-12)
}

test "the methods agree at the shape where the integral for a large one takes over" {
  smaller = large_shape.nextafter(0.0)
  x = each(200.0, 470.0, 498.5, 499.5, 500.5, 501.5, 530.0, 900.0)
  expect_same_tails(gamma_tails(smaller, x, 1.0), gamma_tails(large_shape, x, 1.0))

  other = each(500.0, 3000.0, 1e15)
  share = x / (500.0 + other)
  expect_same_tails(beta_tails(smaller, other, share), beta_tails(large_shape, other, share))
}

test "the methods agree at the shape where the series for a small one takes over" {
  smaller = small_shape.nextafter(0.0)
  x = each(5e-324, 1e-20, 0.01, 0.3, 0.52, 0.99)
  expect_same_tails(gamma_tails(smaller, x, 0.5), gamma_tails(small_shape, x, 0.5))

  other = each(1e-200, 0.05, 1.0, 2.5, 9.5, 1e15)
  expect_same_tails(beta_tails(smaller, other, x), beta_tails(small_shape, other, x))
  expect_same_tails(beta_tails(other, smaller, x), beta_tails(other, small_shape, x))
}

test "with a small shape, both of a beta's tails keep their digits" {
  shape = each(1e-280, 1e-20, 1e-5, 0.09)
  x = each(1e-5, 0.1, 0.5, 0.9, 1.0 - 1e-15)
  expect is_close(beta_tails(shape, 1.0, x).above, -(shape * x.ln()).expm1(), 1e-13)
  expect is_close(beta_tails(1.0, shape, x).below, -(shape * (-x).log1p()).expm1(), 1e-13)
}

test "the tails of a logarithm add up to 1, and the smaller keeps its digits" {
  logarithm = each(-700.0, ln_half.nextafter(-1.0), ln_half, ln_half.nextafter(0.0), -1e-300)
  tails = Tails.from_ln_below(logarithm)
  expect max(tails.below, tails.above) == 1.0 - min(tails.below, tails.above)
  expect is_close(tails.below, logarithm.exp(), 1e-15)
  expect is_close(tails.above, -logarithm.expm1(), 1e-15)
}
