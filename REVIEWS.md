# Reviews

## 2027-01-06, at 089d053
**No bug found.** These were tried from a separate program that adds the package, as README.md says:
- README.md's example, which prints the values in its comments.
- Densities, masses and both tails against mpmath, in 13,000 cases that favor the ends of the ranges
  and the points where a method changes. The worst errors were 4e-15, and 3e-13 relatively. A million
  more, with infinities, -0 and the extreme Ints, gave no panic, NaN or probability outside 0 to 1.
- Both quantiles against the reported tails, in 150,000 cases with p from 5e-324 to just below 1.
- 1,200 samples of 100,000 ordinary draws, against the cumulative probabilities.
- 2,100 samples of 20,000 draws between limits, against the exact distribution there. The limits were
  wide, one F64 apart, far out in either tail, and up to the largest F64 and Int. By calculation, the
  worst limits found reject 20% of attempts after the first, where README.md allows 30%.
- 500,000 draws from stuck and repeating sources, with a state that holds a List. Both ways of
  supplying bits gave the same answers and read the same number of words, which was at most 1280.
- One seed in a development build and an optimized one, which gave the same draws.

### Stated gaps that could hurt a user
These are for the owner, who has accepted each in a ticket. None gives a warning.
- **A generator with too few bits gives plausible, wrong draws.** With 63 bits, as from one that
  returns an Int from 0 up, `Exponential(1)` averages 0.50 and not 1. `Poisson(2.5)` from 1 to 6
  averages 1.51 and not 2.65. With 32 bits, the example's service time averages 5.00 and not 5.31.
- **Rounding decides a textbook tie.** `Binomial(2, 0.5).quantile(0.25)` is 1 and not 0, since
  `cumulative(0)` is 0.24999999999999994. A fair coin's median is one above the textbook's for 17 of
  the 50 odd numbers of trials below 100, starting at 11.
- **Tiny shapes give ties and arbitrary medians.** Of pairs of draws from `Beta(0.001, 0.001)`, 29%
  were equal. The median of `Beta(1e-20, 1e-20)` is 5e-324 and not 0.5.

## 2027-01-06, a second review, at 9f7f3c8
**No bug found.** This looked where the one above didn't, mostly from a separate caller:
- One seed in development, optimized, release, JavaScript and Wasm builds. Its 2.4 million ordinary
  draws, and its draws between limits, probabilities and quantiles, were the same to the bit.
- The same caller against cb72d4a, 604080a, 6332092 and 337ba77. Ordinary draws never changed, and
  the last ticket changed no other answer. The package also passes `stet release`.
- Distributions and draws made in a `const`, a state that is a `unique type`, a Text or a
  `random.Rng`, a source that itself draws, a draw used as a parameter, and the refusals' wording.
- 28 samples of 100 million to a billion draws, in bins that reach tails of 1e-7. They fit, once
  rounding to subnormals is allowed for, and no draw was correlated with the next.
- The counts' hats and squeezes, recomputed in C for 330,000 Poisson means and 1.7 million binomials.
  All hold. The closest is a Poisson mean of 24.133, where a mass reaches 0.999996 of the hat.
- Known answers: masses and both tails at 147,000 consecutive counts against exact sums, and 84,000
  quantiles against closed forms. All were within README.md's errors.
- 29 million steps from one count to the next, around quantiles from 5e-324 to just below 1. No tail
  turned back, as one would have to for a quantile not to be the smallest count.
- Times against the ticket's loop, for 17 pairs of limits. The ticket's own are about as fast as the
  loop. The worst was `Poisson(0.1)` from 1 to 6, at 137 ns against 58. The slowest of 16,000
  quantiles took 88 µs.

### A stated gap that could hurt a user
This is for the owner, who has accepted that a bad source isn't an error. The review above tried
missing high bits, and these are weak or missing low ones. Neither gives a warning.
- **A plain 64-bit linear congruential generator gives slightly wrong draws.** Each of its bits is
  uniform, which is all that README.md asks for, but the low ones repeat. With Knuth's
  `state * 6364136223846793005 + 1442695040888963407`, 5.16% of five million draws from
  `Beta(41, 961)` fell outside its 95% interval, where SplitMix64 gave 5.00%. Two more seeds did the
  same. README.md could say that the words must be independent too. xorshift64 and xoshiro256+ fit.
- **A generator that fills only the top 53 bits gives badly wrong draws,** as one scaled up from a
  random float would. `Normal(0, 1)` averages 1.96, and `Exponential(1)` averages 4.41.
