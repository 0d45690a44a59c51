// Which words each distribution reads from the caller's generator, and what becomes of the state.
import distributions { Binomial, Poisson, TooManyRejections }
import ./helpers { each_method }

test "a stuck source fails after 128 attempts, and the state is after the last word" {
  sampler = each(each_method(small_mean: 5.5))

  // Inversion, for a small mean, reads one word at a time.
  words_per_attempt = match sampler {
    :poisson(poisson) if poisson.mean < 10.0 => 1
    :binomial(binomial) if binomial.trials < 20 => 1
    else => 2
  }

  var used = 0
  expect sampler.draw(edit used, n => (u64.max_value(), n + 1)) fails TooManyRejections {}
  expect used == 128 * words_per_attempt
}

test "a certain outcome reads exactly one word" (word: u64) {
  var used = 0
  expect Poisson(0.0).draw(edit used, n => (word, n + 1)) == 0 and used == 1
  expect Binomial(0, 0.5).draw(edit used, n => (word, n + 1)) == 0 and used == 2
  expect Binomial(7, 0.0).draw(edit used, n => (word, n + 1)) == 0 and used == 3
  expect Binomial(7, 1.0).draw(edit used, n => (word, n + 1)) == 7 and used == 4
}

test "the caller's own generator may use a port" {
  sampler = each(each_method(small_mean: 5.5))
  expect sampler.draw_from(
    () => Random.bytes(8).le64(0) else panic("eight bytes are a word")
  ) succeeds
}
