test "the logarithms of the extreme uniform numbers pass the check unchanged" {
  x = each(1e-16, F64.epsilon() / 2.0, 0.5, 1.0.nextafter(0.0))
  expect ln_of_uniform(x) == x.ln()
}

test "the logarithms of the extreme draws and scales pass the check unchanged" {
  draw = each(5e-324, 1.0, 5e17)
  scale = each(1e-290, 1e290)
  expect ln_of_draw(draw) == draw.ln() and ln_of_scale(scale) == scale.ln()
}

test "the extreme exponentials pass the check unchanged" {
  x = each(-F64.infinity(), -1e302, -745.0, 0.0, 709.0)
  expect finite_exp(x) == x.exp()
}
