test "the chance of accepting a candidate lies between the cheap bound and 1" {
  gamma = StandardGamma(each(1e-300, 1.0, 2.5, 100.0, 1e15))
  for step in -1300..=1300 {
    z = F64(step) / 100.0
    if gamma.spread * z <= -1.0 { continue }
    chance = gamma.ln_acceptance(gamma.spread * z).exp()
    expect 1.0 - 0.0331 * z.powi(4) <= chance <= 1.0 + 1e-13
  }
}

test "the chance of accepting a candidate matches the published formula" {
  gamma = StandardGamma(each(1.0, 2.5, 30.0))
  z = each(-2.0, -0.5, 1.0, 4.0)
  v = (1.0 + gamma.spread * z).powi(3)
  expected = 0.5 * z * z + gamma.center * (1.0 - v + v.ln())
  expect gamma.ln_acceptance(gamma.spread * z).is_near(expected, 1e-13)
}
