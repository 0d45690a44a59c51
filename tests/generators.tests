// A draw can't tell that its generator falls short, so README.md is the only warning a user gets.
import distributions { Beta, Binomial, Exponential, Gamma, Normal, Poisson }
import ../demo/joined_words { join_words }
import ./fit { misfit_limit }
import ./helpers { sample_size, split_mix }
import ./readme { readme }
import ./samplers { Sampler }

table Generator | name_in_readme: Str    | shift: Int {
  congruential  | "linear congruential"  | 32
  low_63_bits   | "only the low 63 bits" | 31
  top_53_bits   | "only the top 53 bits" | 32
  low_32_bits   | "32-bit generator"     | 0
}

fn Generator.next(self, state: u64) -> (u64, u64) {
  (word, after) = split_mix(state)
  match self {
    :congruential => {
      stepped = state *% 6364136223846793005 +% 1442695040888963407
      (stepped, stepped)
    }
    :low_63_bits => (word >> 1, after)
    :top_53_bits => (word & ~0x7ff, after)
    :low_32_bits => (word >> 32, after)
  }
}

fn Generator.joined(self, edit state: u64) -> u64 {
  (word, after) = join_words(state, before => @next(before), @shift)
  state = after
  word
}

const draws = 5_000_000

// The mean of five million draws, from a state of 1.
fn mean_of<E>(draw: fn(edit u64) -> F64 fails E) -> F64 fails E {
  var state: u64 = 1, total = 0.0
  for _ in 0..draws { total += draw(edit state) }
  total / F64(draws)
}

test "generators that fall short give wrong draws, and no error" {
  (gamma, waits, normal) = (Gamma(0.5, 1.0), Exponential(1.0), Normal(0.0, 1.0))
  expect mean_of((edit state) => gamma.draw(edit state, s => Generator.congruential.next(s)))
      .to_fixed(3)
    == "0.487"
  expect mean_of((edit state) => waits.draw(edit state, s => Generator.low_63_bits.next(s)))
      .to_fixed(2)
    == "0.50"
  expect mean_of((edit state) => normal.draw(edit state, s => Generator.top_53_bits.next(s)))
      .to_fixed(2)
    == "1.96"
  expect mean_of((edit state) => waits.draw(edit state, s => Generator.low_32_bits.next(s)))
      .to_fixed(2)
    == "0.00"
}

test "README.md's terms rule out the generators that fall short, and it names each" {
  terms: List<Text> = ["independent of one another and of earlier words", "wrong with no warning"]
  names = Generator.all.map(generator => "{generator.name_in_readme}")
  expect (terms + names).filter(words => not readme.contains(words)) == []
}

test "README.md's table gives each generator the shift that is tested here" {
  generator = each(Generator.all)
  rows = readme.utf8_lossy()
    .lines()
    .filter(line => line.starts_with("|") and line.contains(generator.name_in_readme))
  expect rows is [row] and row.ends_with("| {generator.shift} |")
}

// Expects a mean to within four standard errors.
fn expect_mean<E>(mean: F64, variance: F64, draw: fn(edit u64) -> F64 fails E) fails E {
  expect mean_of(draw).is_near(mean, 4.0 * (variance / F64(draws)).sqrt())
}

fn expect_share<E>(share: F64, happens: fn(edit u64) -> Bool fails E) fails E {
  expect_mean(share, share * (1.0 - share), (edit state) => if happens(edit state) {
    1.0
  } else {
    0.0
  })
}

test "joined words give the right means and shares" {
  generator = each(Generator.all)
  (gamma, waits, normal) = (Gamma(0.5, 1.0), Exponential(1.0), Normal(0.0, 1.0))
  if generator is :congruential {
    expect_mean(0.5, 0.5, (edit state) => gamma.draw_from(() => generator.joined(edit state)))

    rates = Beta(41.0, 961.0)
    (low, high) = (rates.quantile(0.025), rates.upper_quantile(0.025))
    expect_share(
      0.95,
      (edit state) => low <= rates.draw_from(() => generator.joined(edit state)) <= high,
    )
  }

  expect_mean(1.0, 1.0, (edit state) => waits.draw_from(() => generator.joined(edit state)))
  expect_mean(0.0, 1.0, (edit state) => normal.draw_from(() => generator.joined(edit state)))
  expect_share(0.025, (edit state) => normal.draw_from(() => generator.joined(edit state)) > 1.96)
}

test "with joined words, every kind of draw follows its distribution" {
  var samplers: List<Sampler> = [:normal(Normal(0.0, 1.0)), :exponential(Exponential(1.0))]
  for shape in [0.5, 41.0] {
    samplers.extend([:gamma(Gamma(shape, 1.0)), :beta(Beta(shape, 961.0))])
  }

  for mean in [2.5, 40.0] {
    samplers.extend([:poisson(Poisson(mean)), :binomial(Binomial(1000, mean / 1000.0))])
  }

  // These limits get a mixture of ordinary draws and the fitted curve's.
  samplers.push(:normal_between(Normal(0.0, 1.0), 1.0, F64.infinity()))
  samplers.push(:poisson_between(Poisson(2.5), 5, Int.max_value()))

  generator = each(Generator.all)
  var state: u64 = 2027
  for sampler in samplers {
    expect sampler.misfit(sample_size, () => generator.joined(edit state)) < misfit_limit
  }
}
