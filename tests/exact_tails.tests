// The binomial tails that have no error at all, and so give a textbook's quantiles.
import distributions { Binomial }

test "a few coins have the textbook's tails and quantiles" {
  two = Binomial(2, 0.5)
  expect two.cumulative(0) == 0.25
  expect two.quantile(0.25) == 0 and two.quantile(0.25.nextafter(1.0)) == 1
  expect Binomial(4, 0.5).quantile(0.6875) == 2 and Binomial(4, 0.5).upper_quantile(0.3125) == 2
  expect Binomial(5, 0.5).upper_tail(4) == 0.03125 and Binomial(5, 0.5).upper_quantile(0.03125) == 4
}

test "so do chances in quarters" {
  three = Binomial(3, 0.25)
  expect three.cumulative(0) == 0.421875 and three.upper_tail(0) == 0.578125
  expect three.quantile(0.421875) == 0 and three.upper_quantile(0.578125) == 0
  expect Binomial(2, 0.75).quantile(0.0625) == 0
}

test "halves are exact up to 53 trials, quarters up to 26, and eighths up to 17" {
  coins = Binomial(53, 0.5)
  expect coins.cumulative(0) == 1.0.ldexp(-53) and coins.upper_tail(52) == 1.0.ldexp(-53)
  expect coins.upper_quantile(1.0.ldexp(-53)) == 52
  expect Binomial(26, 0.25).upper_quantile(1.0.ldexp(-52)) == 25
  expect Binomial(17, 0.125).upper_quantile(1.0.ldexp(-51)) == 16
}

test "both medians of a fair coin are the textbook's" {
  (trials, median) = each(
    (10, 5),
    (11, 5),
    (101, 50),
    (1_000_000_001, 500_000_000),
    (999_999_999_999_999, 499_999_999_999_999),
  )
  coins = Binomial(trials, 0.5)
  expect coins.quantile(0.5) == median and coins.upper_quantile(0.5) == median
}
