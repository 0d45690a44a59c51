// Which words each distribution reads from the caller's generator, and what becomes of the state.
import distributions { Beta, Binomial, Exponential, Gamma, Normal, Poisson, TooManyRejections }
import ./helpers { split_mix }

// One case for each method of each distribution.
type Method =
  | normal
  | exponential
  | small_gamma
  | large_gamma
  | small_beta
  | large_beta
  | small_poisson
  | large_poisson
  | small_binomial
  | large_binomial

fn Method.draw<State: Owned>(self, edit state: State, next: fn(State) -> (u64, State)) -> F64 {
  match self {
    :normal => Normal(1.0, 2.0).draw(edit state, next)
    :exponential => Exponential(3.0).draw(edit state, next)
    :small_gamma => Gamma(0.2, 2.0).draw(edit state, next)
    :large_gamma => Gamma(5.0, 2.0).draw(edit state, next)
    :small_beta => Beta(0.2, 3.0).draw(edit state, next)
    :large_beta => Beta(40.0, 960.0).draw(edit state, next)
    :small_poisson => F64(Poisson(5.5).draw(edit state, next))
    :large_poisson => F64(Poisson(1e12).draw(edit state, next))
    :small_binomial => F64(Binomial(12, 0.7).draw(edit state, next))
    :large_binomial => F64(Binomial(1000, 0.3).draw(edit state, next))
  }
}

fn Method.draw_from(self, bits: fn() -> u64) -> F64 {
  match self {
    :normal => Normal(1.0, 2.0).draw_from(bits)
    :exponential => Exponential(3.0).draw_from(bits)
    :small_gamma => Gamma(0.2, 2.0).draw_from(bits)
    :large_gamma => Gamma(5.0, 2.0).draw_from(bits)
    :small_beta => Beta(0.2, 3.0).draw_from(bits)
    :large_beta => Beta(40.0, 960.0).draw_from(bits)
    :small_poisson => F64(Poisson(5.5).draw_from(bits))
    :large_poisson => F64(Poisson(1e12).draw_from(bits))
    :small_binomial => F64(Binomial(12, 0.7).draw_from(bits))
    :large_binomial => F64(Binomial(1000, 0.3).draw_from(bits))
  }
}

test "draw and draw_from read the same words, and give the same draws" (seed: u64) {
  var state = seed, other = seed
  for method in Method.all {
    for _ in 0..20 {
      expect method.draw(edit state, split_mix) == method.draw_from(() => {
        (word, after) = split_mix(other)
        other = after
        word
      })

      expect state == other
    }
  }
}

test "a stuck source fails after 128 attempts, and the state is after the last word" {
  method = each(Method.all)
  words_per_attempt = match method {
    :small_poisson | :small_binomial => 1
    else => 2
  }

  var used = 0
  expect method.draw(edit used, n => (u64.max_value(), n + 1)) fails TooManyRejections {}
  expect used == 128 * words_per_attempt
}

test "a certain outcome reads exactly one word" (word: u64) {
  var used = 0
  expect Poisson(0.0).draw(edit used, n => (word, n + 1)) == 0 and used == 1
  expect Binomial(0, 0.5).draw(edit used, n => (word, n + 1)) == 0 and used == 2
  expect Binomial(7, 0.0).draw(edit used, n => (word, n + 1)) == 0 and used == 3
  expect Binomial(7, 1.0).draw(edit used, n => (word, n + 1)) == 7 and used == 4
}

test "the caller's own generator may use a port" {
  method = each(Method.all)
  expect method.draw_from(
    () => Random.bytes(8).le64(0) else panic("eight bytes are a word")
  ) succeeds
}
