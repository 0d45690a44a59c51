test "the logarithms of the extreme uniform numbers pass the check unchanged" {
  x = each(1e-16, F64.epsilon() / 2.0, 0.5, 1.0.nextafter(0.0))
  expect ln_of_uniform(x) == x.ln()
}
