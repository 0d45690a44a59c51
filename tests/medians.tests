// The medians that symmetry makes exact.
import distributions { Beta, Binomial, Normal }
import random
import ./helpers { any_shape, most_trials }

test "both medians of a normal are exactly its mean" {
  mean = each(0.0, 1e-300, 0.1, -1e290, 1e290)
  normal = Normal(mean, each(1e-290, 1.0, 1e290))
  expect normal.quantile(0.5) == mean and normal.upper_quantile(0.5) == mean
}

fn expect_median_in_the_middle(beta: Beta) {
  expect beta.quantile(0.5) == 0.5 and beta.upper_quantile(0.5) == 0.5
  expect beta.cumulative(0.5) == 0.5 and beta.upper_tail(0.5) == 0.5

  (under, over) = (0.5.nextafter(0.0), 0.5.nextafter(1.0))
  expect beta.quantile(under) <= 0.5 <= beta.quantile(over)
  expect beta.upper_quantile(over) <= 0.5 <= beta.upper_quantile(under)
}

test "both medians of a beta with equal shapes are exactly 0.5, and so are its tails there" {
  shape = each(1e-300, 1e-20, 0.001, 0.5, 2.0, 1e15)
  expect_median_in_the_middle(Beta(shape, shape))
}

test "a beta with any equal shapes has its median at 0.5" (seed: u64) {
  var rng = random.new(seed)
  for _ in 0..10 {
    shape = any_shape(edit rng)
    expect_median_in_the_middle(Beta(shape, shape))
  }
}

// With an odd number of fair coins, the median is the lower of the two middle counts.
fn expect_half_on_each_side(trials: Int) {
  (coins, median) = (Binomial(trials, 0.5), (trials - 1) / 2)
  expect coins.cumulative(median) == 0.5 and coins.upper_tail(median) == 0.5
  expect coins.quantile(0.5) == median and coins.upper_quantile(0.5) == median
  expect coins.quantile(0.5.nextafter(1.0)) == median + 1
  expect coins.upper_quantile(0.5.nextafter(0.0)) == median + 1
}

test "an odd number of fair coins has exactly half on each side of its median" {
  for trials in 1..400 by 2 { expect_half_on_each_side(trials) }
  for trials in [1_000_000_001, most_trials - 1] { expect_half_on_each_side(trials) }
}

test "an odd number of fair coins splits in half, however many digits it has" (seed: u64) {
  var rng = random.new(seed)
  for digits in 0..=14 {
    expect_half_on_each_side(2 * rng.below(5 * 10.pow(digits)) + 1)
  }
}

test "both medians of ten fair coins are 5" {
  coins = Binomial(10, 0.5)
  expect coins.quantile(0.5) == 5 and coins.upper_quantile(0.5) == 5
}
