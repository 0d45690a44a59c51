// How a draw reads the caller's generator, and that a larger mean doesn't make it read more.
import distributions { Beta, Binomial, Exponential, Gamma, Normal, Poisson }
import ./helpers { each_method, mean_words }
import ./samplers { Sampler }

fn words_for(sampler: Sampler) -> F64 {
  mean_words((edit source) => { _ = sampler.draw_from(() => source.next()) })
}

test "a normal or exponential draw reads fewer than 1.05 words on average" {
  expect words_for(:normal(Normal(0.0, 1.0))) < 1.05
  expect words_for(:exponential(Exponential(1.0))) < 1.05
}

test "a gamma draw reads fewer than 2.2 words on average, however large the shape is" {
  expect words_for(:gamma(Gamma(10.0.powi(each(0..=15)), 3.0))) < 2.2
}

test "a gamma draw with a shape below 1 reads fewer than 3.2 words on average" {
  expect words_for(:gamma(Gamma(each(1e-300, 0.001, 0.5, 0.999), 3.0))) < 3.2
}

test "a beta draw reads fewer than 4.5 words on average, however large either shape is" {
  shape = 10.0.powi(each(0..=15))
  for other in [1.0, shape, 1e15] {
    expect words_for(:beta(Beta(shape, other))) < 4.5 and words_for(:beta(Beta(other, shape))) < 4.5
  }
}

test "a beta draw with a shape below 1 reads fewer than 6.6 words on average" {
  shape = each(1e-300, 0.5, 0.999)
  for other in [shape, 1.0, 1e5, 1e15] {
    expect words_for(:beta(Beta(shape, other))) < 6.6 and words_for(:beta(Beta(other, shape))) < 6.6
  }
}

test "a Poisson draw reads fewer than three words on average, however large the mean is" {
  expect words_for(:poisson(Poisson(10.0.powi(each(0..=15))))) < 3.0
}

test "a binomial draw reads fewer than three words on average, however large the mean is" {
  expect words_for(:binomial(Binomial(10.pow(each(0..=15)), each(0.1, 0.5, 0.999)))) < 3.0
}

test "the caller's own generator may use a port" {
  sampler = each(each_method(small_mean: 5.5))
  expect sampler.draw_from(
    () => Random.bytes(8).le64(0) else panic("eight bytes are a word")
  ) succeeds
}
