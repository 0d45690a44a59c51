// Distributions and limits that leave just one count that can happen.
import distributions { Binomial, Poisson }
import ./helpers { extreme_probabilities, most_trials }

test "a Poisson with a mean of 0 always gives 0, which has all the probability" (word: u64) {
  poisson = Poisson(each(0.0, -0.0))
  expect poisson.draw_from(() => word) == 0
  expect poisson.mass(0) == 1.0 and poisson.mass(1) == 0.0 and poisson.cumulative(0) == 1.0
}

test "a binomial's certain outcome is always drawn, and has all the probability" (word: u64) {
  trials = each(0, 1, 7, most_trials)
  for (probability, count) in [(0.0, 0), (-0.0, 0), (1.0, trials)] {
    binomial = Binomial(trials, probability)
    expect binomial.draw_from(() => word) == count
    expect binomial.mass(count) == 1.0
    expect binomial.mass(count - 1) == 0.0 and binomial.mass(count + 1) == 0.0
    expect binomial.cumulative(count - 1) == 0.0 and binomial.cumulative(count) == 1.0
  }
}

test "a certain outcome reads exactly one word" (word: u64) {
  var used = 0
  expect Poisson(0.0).draw(edit used, n => (word, n + 1)) == 0 and used == 1
  expect Binomial(0, 0.5).draw(edit used, n => (word, n + 1)) == 0 and used == 2
  expect Binomial(7, 0.0).draw(edit used, n => (word, n + 1)) == 0 and used == 3
  expect Binomial(7, 1.0).draw(edit used, n => (word, n + 1)) == 7 and used == 4
}

test "limits that hold one count give it, and read one word" (word: u64) {
  most = Int.max_value()
  (mean, low, high, count) = each(
    (2.5, 2, 2, 2),
    (0.0, 0, 5, 0),
    (-0.0, -1, most, 0),
    (1e15, -3, 0, 0),
    (2.5, most, most, most),
  )
  var used = 0
  expect Poisson(mean).draw_between(low, high, edit used, n => (word, n + 1)) == count
  expect used == 1
}

test "nothing is above a certain outcome" {
  expect Poisson(0.0).upper_tail(0) == 0.0 and Binomial(7, 0.0).upper_tail(0) == 0.0
  expect Binomial(7, 1.0).upper_tail(6) == 1.0 and Binomial(7, 1.0).upper_tail(7) == 0.0
}

test "a certain outcome is every quantile" {
  p = each(extreme_probabilities)
  expect Poisson(0.0).quantile(p) == 0 and Poisson(0.0).upper_quantile(p) == 0

  trials = each(0, 7, most_trials)
  for (probability, count) in [(0.0, 0), (-0.0, 0), (1.0, trials)] {
    binomial = Binomial(trials, probability)
    expect binomial.quantile(p) == count and binomial.upper_quantile(p) == count
  }
}
