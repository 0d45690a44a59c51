import ../tests/helpers { is_close }

fn ln_factorial(n: F64) -> F64 { (n + 1.0).ln_gamma() }

test "a Poisson term matches the textbook formula for moderate counts" {
  count = each(0.0, 0.01, 1.0, 9.99, 10.0, 37.5)
  mean = each(0.001, 1.0, 6.0, 19.0, 80.0)
  expected = count * mean.ln() - mean - ln_factorial(count)
  expect ln_poisson_term(count, mean * 4.0, 4.0).is_near(expected, 2e-13)
}

test "a binomial term matches the textbook formula for moderate counts" {
  hits = each(0.0, 0.01, 3.0, 37.5)
  misses = each(0.0, 0.3, 10.0, 25.0)
  chance = each(0.001, 0.3, 0.5, 0.99)
  ways = ln_factorial(hits + misses) - ln_factorial(hits) - ln_factorial(misses)
  expected = ways + hits * chance.ln() + misses * (-chance).log1p()
  expect ln_binomial_term(hits, misses, chance).is_near(expected, 2e-13)
}

test "neighboring terms keep their exact ratio at a count of 1e15" {
  count = 1e15
  mean = count - 1e8
  step = ln_poisson_term(count, mean, 1.0) - ln_poisson_term(count - 1.0, mean, 1.0)
  expect step.is_near((-1e-7).log1p(), 1e-14)
}

test "a mean that underflows still counts" {
  expect is_close(
    ln_poisson_term(0.001, 1e-300, 1e100),
    -0.4 * 10.0.ln() - ln_factorial(0.001),
    1e-14,
  )
}

test "the gap keeps the part of a small count that the total rounds away" {
  expect is_close(binomial_gap(1e15, 0.3, 1.0), -0.3, 1e-15)
}

test "ln_bend is accurate near 0, and continuous where it changes method" {
  expect is_close(ln_bend(1e-10), -0.5e-20 + 1e-30 / 3.0, 1e-15)
  t = each(-0.51, -0.5, 1.0, 1.01)
  expect is_close(ln_bend(t), (1.0 + t).ln() - t, 2e-15)
}

test "a rise of ln gamma matches the difference, where that has enough digits" {
  z = each(1e-300, 0.3, 1.0, 9.5, 10.0, 40.0)
  step = each(0.01, 0.1, 0.9)
  expect ln_gamma_rise(z, step).is_near((z + step).ln_gamma() - z.ln_gamma(), 2e-13)
}

test "a tiny rise of ln gamma is the step times the slope" {
  euler = 0.5772156649015329
  step = each(1e-280, 1e-20)
  expect is_close(ln_gamma_rise(1.0, step), -euler * step, 1e-14)
  expect is_close(ln_gamma_rise(0.5, step), -(euler + 4.0.ln()) * step, 1e-14)
  expect is_close(ln_gamma_rise(1e15, step), 1e15.ln() * step, 1e-14)
}
