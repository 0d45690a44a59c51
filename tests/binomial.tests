import distributions { Binomial }
import math
import ./helpers { for_extreme_bits, is_close, most_trials }

test "a certain outcome is always drawn" (word: u64) {
  trials = each(0, 1, 7, most_trials)
  for (probability, count) in [(0.0, 0), (-0.0, 0), (1.0, trials)] {
    binomial = Binomial(trials, probability)
    expect binomial.draw_from(() => word) == count
    expect binomial.mass(count) == 1.0
    expect binomial.mass(count - 1) == 0.0 and binomial.mass(count + 1) == 0.0
    expect binomial.cumulative(count - 1) == 0.0 and binomial.cumulative(count) == 1.0
  }
}

test "extreme bits give counts that could really happen" {
  binomial = Binomial(each(0, 1, 20, most_trials), each(5e-324, 9e-15, 0.5, 1.0.nextafter(0.0)))
  for_extreme_bits((edit tape) => {
    count = binomial.draw_from(() => tape.next()) catch _ { return }
    expect binomial.mass(count) > 1e-40
  })
}

test "the cumulative probability is the sum of the masses" {
  binomial = Binomial(each(1, 10, 700, 4000), each(1e-5, 0.3, 0.5, 0.999))
  var total = math.ExactSum.new()
  for count in 0..=binomial.trials {
    total.add(binomial.mass(count))
    expect binomial.cumulative(count).is_near(total.value(), 1e-13)
    if total.value() > 1e-290 {
      expect is_close(binomial.cumulative(count), total.value(), 1e-11)
    }
  }
}

test "the mass and the cumulative probability are defined for every count" {
  binomial = Binomial(each(0, most_trials), 0.5)
  expect binomial.mass(Int.min_value()) == 0.0 and binomial.cumulative(Int.min_value()) == 0.0
  expect binomial.mass(Int.max_value()) == 0.0 and binomial.cumulative(Int.max_value()) == 1.0
}
