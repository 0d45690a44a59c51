test "the misfit tells a uniform sample from one that is 1% too narrow" {
  expect continuous_misfit(100_000, (edit rng) => rng.float(), x => x) < misfit_limit
  expect continuous_misfit(100_000, (edit rng) => 0.99 * rng.float(), x => x) > misfit_limit
}

test "the misfit tells a fair die from one that is numbered from 0" {
  expect count_misfit(1000, (edit rng) => 1 + rng.below(6), n => F64(n) / 6.0) < misfit_limit
  expect count_misfit(1000, (edit rng) => rng.below(6), n => F64(n) / 6.0) > misfit_limit
}

test "the misfit sees a bias that falls between two percentiles" {
  coin_cumulative = [0.0, 0.501, 1.0]
  misfit_of_biased =
    count_misfit(1_000_000, (edit rng) => Int(rng.float() >= 0.509), n => coin_cumulative[n + 1])
  expect misfit_of_biased > misfit_limit
}
