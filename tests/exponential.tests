import distributions { Exponential, InvalidParameter }
import ./helpers { for_extreme_bits, integral, is_close, not_finite }

test "a rate that isn't finite or in range is refused" {
  for rate in not_finite.list() + [0.0, -1.0, 9e-291, 2e290] {
    expect Exponential(rate) fails InvalidParameter { name: "rate", .. }
  }
}

test "a refusal says what would be accepted" {
  message = "{InvalidParameter { name: "rate", value: -1.0, low: 1e-290, high: 1e290 }}"
  expect message == "rate must be from 1e-290 to 1e+290, but it is -1"
  expect Exponential(-1.0) fails problem and "{problem}" == message
}

test "extreme bits give finite, positive draws" {
  waits = Exponential(each(1e-290, 1e290))
  for_extreme_bits((edit tape) => {
    x = waits.draw_from(() => tape.next()) catch _ { return }
    expect x.is_finite() and x > 0.0
  })
}

test "the cumulative probability is the density's integral" {
  waits = Exponential(3.0)
  x = each(1e-9, 0.1, 1.0, 3.0)
  expect is_close(waits.cumulative(x), integral(0.0, x, t => waits.density(t)), 1e-13)
}

test "the density and the cumulative probability are defined everywhere" {
  waits = Exponential(3.0)
  expect [-F64.infinity(), -1.0, 0.0, F64.infinity()].map(x => waits.density(x))
    == [0.0, 0.0, 3.0, 0.0]
  expect [-F64.infinity(), 0.0, F64.infinity()].map(x => waits.cumulative(x)) == [0.0, 0.0, 1.0]
  expect waits.density(F64.nan()).is_nan() and waits.cumulative(F64.nan()).is_nan()
}
