# Reviews

## 2027-01-06, at 089d053
**No bug found.** These were tried from a separate program that adds the package, as README.md says:
- README.md's example, which prints the values in its comments.
- Densities, masses and both tails against mpmath, in 13,000 cases that favor the ends of the ranges
  and the points where a method changes. The worst errors were 4e-15, and 3e-13 relatively. A million
  more, with infinities, -0 and the extreme Ints, gave no panic, NaN or probability outside 0 to 1.
- Both quantiles against the reported tails, in 150,000 cases with p from 5e-324 to just below 1.
- 1,200 samples of 100,000 ordinary draws, against the cumulative probabilities.
- 2,100 samples of 20,000 draws between limits, against the exact distribution there. The limits were
  wide, one F64 apart, far out in either tail, and up to the largest F64 and Int. By calculation, the
  worst limits found reject 20% of attempts after the first, where README.md allows 30%.
- 500,000 draws from stuck and repeating sources, with a state that holds a List. Both ways of
  supplying bits gave the same answers and read the same number of words, which was at most 1280.
- One seed in a development build and an optimized one, which gave the same draws.

### Stated gaps that could hurt a user
These are for the owner, who has accepted each in a ticket. None gives a warning.
- **A generator with too few bits gives plausible, wrong draws.** With 63 bits, as from one that
  returns an Int from 0 up, `Exponential(1)` averages 0.50 and not 1. `Poisson(2.5)` from 1 to 6
  averages 1.51 and not 2.65. With 32 bits, the example's service time averages 5.00 and not 5.31.
- **Rounding decides a textbook tie.** `Binomial(2, 0.5).quantile(0.25)` is 1 and not 0, since
  `cumulative(0)` is 0.24999999999999994. A fair coin's median is one above the textbook's for 17 of
  the 50 odd numbers of trials below 100, starting at 11.
- **Tiny shapes give ties and arbitrary medians.** Of pairs of draws from `Beta(0.001, 0.001)`, 29%
  were equal. The median of `Beta(1e-20, 1e-20)` is 5e-324 and not 0.5.
