import distributions { Poisson }
import math
import ./helpers { for_extreme_bits, is_close }

test "a mean of 0 always gives 0" (word: u64) {
  poisson = Poisson(each(0.0, -0.0))
  expect poisson.draw_from(() => word) == 0
  expect poisson.mass(0) == 1.0 and poisson.mass(1) == 0.0 and poisson.cumulative(0) == 1.0
}

test "extreme bits give counts that could really happen" {
  poisson = Poisson(each(5e-324, 0.5, 9.999, 10.0, 1e15))
  for_extreme_bits((edit tape) => {
    count = poisson.draw_from(() => tape.next()) catch _ { return }
    expect poisson.mass(count) > 1e-40
  })
}

test "the cumulative probability is the sum of the masses" {
  poisson = Poisson(each(0.001, 1.0, 9.5, 80.0, 499.0, 2000.5))
  var total = math.ExactSum.new()
  for count in 0..3000 {
    total.add(poisson.mass(count))
    expect poisson.cumulative(count).is_near(total.value(), 1e-13)
    if total.value() > 1e-290 {
      expect is_close(poisson.cumulative(count), total.value(), 1e-11)
    }
  }
}

test "the mass and the cumulative probability are defined for every count" {
  poisson = Poisson(each(0.0, 5e-324, 3.0, 1e15))
  for count in [Int.min_value(), -1] {
    expect poisson.mass(count) == 0.0 and poisson.cumulative(count) == 0.0
  }

  expect poisson.mass(Int.max_value()) == 0.0 and poisson.cumulative(Int.max_value()) == 1.0
}
