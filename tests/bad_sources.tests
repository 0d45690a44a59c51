// What a draw does with bits that are far from uniform.
import distributions { Beta, Binomial, Exponential, Gamma, Normal, Poisson, TooManyRejections }
import ./helpers { each_method }
import ./samplers { Sampler }

const all_ones = u64.max_value()

// Expects a draw to fail if every word is this one, and returns how many the state has moved past.
fn words_until_failure(sampler: Sampler, word: u64) -> Int {
  var used = 0
  expect sampler.draw(edit used, n => (word, n + 1)) fails TooManyRejections {}
  expect sampler.draw_from(() => word) fails TooManyRejections {}
  used
}

test "a stuck source fails after 128 attempts, and the state is after the last word" {
  standard: List<Sampler> = [
    :normal(Normal(0.0, 1.0)),
    :exponential(Exponential(1.0)),
    :gamma(Gamma(0.5, 1.0)),
    :gamma(Gamma(2.0, 1.0)),
    :beta(Beta(0.5, 2.0)),
    :beta(Beta(2.0, 2.0)),
  ]
  sampler = each(each_method(small_mean: 5.5) + standard)

  // An attempt at inversion, which is for a small mean, reads just one word.
  words_per_attempt = match sampler {
    :poisson(poisson) if poisson.mean < 10.0 => 1
    :binomial(binomial) if binomial.trials < 20 => 1
    else => 2
  }

  expect words_until_failure(sampler, all_ones) == 128 * words_per_attempt
}

test "a source that is stuck at 0 fails for a count with a large mean" {
  expect words_until_failure(:poisson(Poisson(100.0)), 0) == 128 * 2
  expect words_until_failure(:binomial(Binomial(100, 0.5)), 0) == 128 * 2
}

// The first attempt is a few ordinary draws. The rest are each one of those, and one from the
// curve.
test "between limits, a stuck source fails after 128 attempts" {
  expect words_until_failure(:normal_between(Normal(5.0, 3.0), 9.0, F64.infinity()), all_ones)
    == 3 * 2 + 127 * 4
  expect words_until_failure(:poisson_between(Poisson(2.5), 1, 6), all_ones) == 5 + 127 * 3
}

// The state counts the words. The first 128 are all ones, and the rest are 2^63.
fn stuck_at_first(used: Int) -> (u64, Int) {
  (if used < 128 { all_ones } else { 1 << 63 }, used + 1)
}

test "a draw after a failure gets new bits" {
  poisson = Poisson(5.5)
  var used = 0
  expect poisson.draw(edit used, stuck_at_first) fails TooManyRejections {}
  expect used == 128
  expect poisson.draw(edit used, stuck_at_first) == 5
  expect used == 129
}

test "a bad source whose words are accepted is no error" {
  rates = Beta(41.0, 961.0)
  var used = 0
  for draws in 1..=10 {
    expect rates.draw(edit used, n => (0, n + 1)).to_fixed(4) == "0.0406"
    expect used == 4 * draws
  }
}
