import distributions { Binomial }
import math
import ./helpers { is_close, most_trials }

test "the cumulative probability is the sum of the masses" {
  binomial = Binomial(each(1, 10, 700, 4000), each(1e-5, 0.3, 0.5, 0.999))
  var total = math.ExactSum.new()
  for count in 0..=binomial.trials {
    total.add(binomial.mass(count))
    expect binomial.cumulative(count).is_near(total.value(), 1e-13)
    if total.value() > 1e-290 {
      expect is_close(binomial.cumulative(count), total.value(), 1e-11)
    }
  }
}

test "the mass and the cumulative probability are defined for every count" {
  binomial = Binomial(each(0, most_trials), 0.5)
  expect binomial.mass(Int.min_value()) == 0.0 and binomial.cumulative(Int.min_value()) == 0.0
  expect binomial.mass(Int.max_value()) == 0.0 and binomial.cumulative(Int.max_value()) == 1.0
}
