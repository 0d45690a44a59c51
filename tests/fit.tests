import random

fn uniform_sample(size: Size) -> List<F64> {
  var rng = random.new(size)
  List.filled_by(size, _ => rng.float())
}

test "the misfit tells a uniform sample from one that is 1% too narrow" {
  sample = uniform_sample(100_000)
  expect continuous_misfit(sample, x => x) < misfit_limit
  expect continuous_misfit(sample.map(x => 0.99 * x), x => x) > misfit_limit
}

test "the misfit tells a fair die from one that is numbered from 0" {
  var rng = random.new(1000)
  from_zero = List.filled_by(1000, _ => F64(rng.below(6)))
  expect count_misfit(from_zero.map(face => face + 1.0), n => F64(n) / 6.0) < misfit_limit
  expect count_misfit(from_zero, n => F64(n) / 6.0) > misfit_limit
}

test "the misfit sees a bias that falls between two percentiles" {
  coin_cumulative = [0.0, 0.501, 1.0]
  biased = uniform_sample(1_000_000).map(x => F64(Int(x >= 0.509)))
  expect count_misfit(biased, n => coin_cumulative[n + 1]) > misfit_limit
}
