import ../tests/helpers { is_close }

test "continued fractions give the square root of 2, and e" {
  expect is_close(continued_fraction(1.0, _ => (1.0, 2.0)), 2.0.sqrt(), 1e-15)
  expect is_close(continued_fraction(2.0, n => (n + 1.0, n + 1.0)), 1.0.exp(), 1e-15)
}

test "a tail integral is exact for an exponential" {
  slope = each(1e-6, 1.0, 1e12)
  expect is_close(tail_integral(slope, 0.0, _ => 0.0), 1.0 / slope, 1e-14)
}

test "a tail integral matches the normal's tail, from its peak outward" {
  z = each(0.0, 0.5, 2.0, 6.0)
  expected = (pi / 2.0).sqrt() * (0.5 * z * z).exp() * (z / 2.0.sqrt()).erfc()
  expect is_close(tail_integral(z, 1.0, s => -0.5 * s * s), expected, 1e-14)
}
