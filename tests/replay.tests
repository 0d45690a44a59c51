// The same bits always give the same draw, however they're supplied and in every version.
import distributions { Beta, Binomial, Exponential, Gamma, Normal, Poisson }
import random
import ./helpers { SplitMix, any_shape, any_trials, anywhere, each_method, split_mix }
import ./samplers { Sampler }

// Draws from each sampler in turn, and returns the draws and the state after them.
fn replay(samplers: [Sampler], draws_of_each: Int, seed: u64) -> (List<F64>, u64) {
  var state = seed, draws = List<F64>()
  for sampler in samplers {
    for _ in 0..draws_of_each { draws.push(sampler.draw(edit state, split_mix)) }
  }

  (draws, state)
}

test "the same state gives the same draws, and ends in the same state" (seed: u64) {
  expect replay(each_method(small_mean: 4.0), 1, seed)
    == replay(each_method(small_mean: 4.0), 1, seed)
}

fn expect_both_ways_agree(samplers: [Sampler], draws_of_each: Int, seed: u64) {
  var state = seed, source = SplitMix(seed)
  for sampler in samplers {
    for _ in 0..draws_of_each {
      expect sampler.draw(edit state, split_mix) == sampler.draw_from(() => source.next())
      expect state == source.state
    }
  }
}

test "draw and draw_from read the same words, and give the same draws" (seed: u64) {
  expect_both_ways_agree(each_method(small_mean: 5.5), 20, seed)
  expect_both_ways_agree([:exponential(Exponential(2.0))], 100, seed)
}

fn normals_between_limits() -> List<Sampler> {
  normal = Normal(5.0, 3.0)
  [
    :normal_between(normal, 0.0, F64.infinity()),
    :normal_between(normal, 4.0, 4.5),
    :normal_between(normal, -F64.infinity(), -30.0),
  ]
}

fn poissons_between_limits() -> List<Sampler> {
  [
    :poisson_between(Poisson(2.5), 1, 6),
    :poisson_between(Poisson(2.5), 20, Int.max_value()),
    :poisson_between(Poisson(1e6), 0, 990_000),
  ]
}

test "draw_between and draw_between_from read the same words, and give the same draws" {
  expect_both_ways_agree(normals_between_limits(), 1000, 2027)
  expect_both_ways_agree(poissons_between_limits(), 1000, 2027)
}

// Users replay simulations from their seeds, so a change that alters a checksum below breaks them.
fn checksum(words: [u64]) -> u64 {
  var sum: u64 = 0
  for word in words { sum = split_mix(sum ^ word).0 }
  sum
}

test "a seed's draws by each method never change" {
  samplers = each_method(small_mean: 4.0)
  var state: u64 = 2027, draws = List<F64>()
  for _ in 0..20_000 {
    for sampler in samplers { draws.push(sampler.draw(edit state, split_mix)) }
  }

  expect checksum(draws.map(x => x.bits())) == 5_241_143_265_011_325_533
}

test "a seed's draws never change, for parameters from all over their ranges" {
  var rng = random.new(2027), state: u64 = 2027, draws = List<F64>()
  for _ in 0..20_000 {
    scale = anywhere(edit rng, 1e-290, 1e290)
    (first, second) = (any_shape(edit rng), any_shape(edit rng))
    trials = any_trials(edit rng)
    samplers: List<Sampler> = [
      :normal(Normal(first, scale)),
      :exponential(Exponential(scale)),
      :gamma(Gamma(first, scale)),
      :beta(Beta(first, second)),
      :poisson(Poisson(anywhere(edit rng, 1e-3, 1e15))),
      :binomial(Binomial(trials, rng.float())),
    ]
    for sampler in samplers { draws.push(sampler.draw(edit state, split_mix)) }
  }

  expect checksum(draws.map(x => x.bits())) == 6_111_379_590_635_650_801
}

test "a seed's normal draws between limits never change" {
  (draws, _) = replay(normals_between_limits(), 1000, 2027)
  expect checksum(draws.map(x => x.bits())) == 1_089_432_061_061_088_801
}

test "a seed's Poisson draws between limits never change" {
  (draws, _) = replay(poissons_between_limits(), 1000, 2027)
  counts = draws.map(x => u64(x.to_int() else panic("a count is a whole number")))
  expect checksum(counts) == 18_363_074_896_195_068_293
}
