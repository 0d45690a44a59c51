import distributions { Poisson }
import math
import ./helpers { is_close }

test "the cumulative probability is the sum of the masses" {
  poisson = Poisson(each(0.001, 1.0, 9.5, 80.0, 499.0, 2000.5))
  var total = math.ExactSum.new()
  for count in 0..3000 {
    total.add(poisson.mass(count))
    expect poisson.cumulative(count).is_near(total.value(), 1e-13)
    if total.value() > 1e-290 {
      expect is_close(poisson.cumulative(count), total.value(), 1e-11)
    }
  }
}

test "the mass and the cumulative probability are defined for every count" {
  poisson = Poisson(each(0.0, 5e-324, 3.0, 1e15))
  for count in [Int.min_value(), -1] {
    expect poisson.mass(count) == 0.0 and poisson.cumulative(count) == 0.0
  }

  expect poisson.mass(Int.max_value()) == 0.0 and poisson.cumulative(Int.max_value()) == 1.0
}
