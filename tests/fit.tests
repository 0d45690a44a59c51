test "the misfit tells a uniform sample from one that is 1% too narrow" {
  expect continuous_misfit(100_000, (edit rng) => rng.float(), x => x) < misfit_limit
  expect continuous_misfit(100_000, (edit rng) => 0.99 * rng.float(), x => x) > misfit_limit
}
