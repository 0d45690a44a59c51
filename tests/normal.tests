import distributions { Normal }
import ./helpers { integral, is_close }

test "the cumulative probability is the density's integral" {
  normal = Normal(10.0, 2.0)
  x = each(3.0, 9.0, 10.0, 11.5, 20.0)
  expect normal.cumulative(x).is_near(integral(-8.0, x, t => normal.density(t)), 1e-13)
}

test "the density and the cumulative probability are defined everywhere" {
  normal = Normal(1e290, 1e-290)
  for x in [-F64.infinity(), F64.min_value(), 0.0] {
    expect normal.density(x) == 0.0 and normal.cumulative(x) == 0.0
  }

  expect is_close(normal.density(1e290), 3.989422804014327e289, 1e-12)
  expect normal.cumulative(1e290) == 0.5
  expect normal.density(F64.infinity()) == 0.0 and normal.cumulative(F64.infinity()) == 1.0
  expect normal.density(F64.nan()).is_nan() and normal.cumulative(F64.nan()).is_nan()
}
