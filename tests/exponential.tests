import distributions { Exponential }
import ./helpers { integral, is_close }

test "the cumulative probability is the density's integral" {
  waits = Exponential(3.0)
  x = each(1e-9, 0.1, 1.0, 3.0)
  expect is_close(waits.cumulative(x), integral(0.0, x, t => waits.density(t)), 1e-13)
}

test "the density and the cumulative probability are defined everywhere" {
  waits = Exponential(3.0)
  expect [-F64.infinity(), -1.0, 0.0, F64.infinity()].map(x => waits.density(x))
    == [0.0, 0.0, 3.0, 0.0]
  expect [-F64.infinity(), 0.0, F64.infinity()].map(x => waits.cumulative(x)) == [0.0, 0.0, 1.0]
  expect waits.density(F64.nan()).is_nan() and waits.cumulative(F64.nan()).is_nan()
}
