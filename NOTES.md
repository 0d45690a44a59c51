# Notes

## Open questions
None.

## Rules that must always hold
1. A parameter that is NaN, infinite or out of range is refused when I build the distribution, and
   every other one is accepted.
2. Whatever bits I supply, a draw is finite and inside the support.
3. The same bits always give me the same draw, in this version and the ones before it.
4. With uniform bits, my draws follow the cumulative probabilities. That means all 64 bits of every
   word, independent of one another and of earlier words. They also follow them if I use README.md's
   remedy on a generator that it's given for.
5. Cumulative probabilities and upper tails agree with the summed mass or the integrated density, to
   within the errors that README.md gives, for every parameter that is accepted.
6. A draw never hangs. A larger mean doesn't make it take more work, and if my source keeps being
   rejected I get an error, and never a made-up value.
7. A quantile agrees with the probabilities. For a count, it reaches the probability that I asked
   for, and the count before it doesn't. For the rest, it's within the error that README.md gives.
8. Whatever probability I give, I get a finite value inside the support or a refusal, and never a
   hang. Only a probability that isn't strictly between 0 and 1 is refused.
9. A larger probability never gives me a smaller quantile or a larger upper quantile.
10. A draw between limits is never outside them, and with uniform bits such draws follow the
    distribution between them, however narrow the limits are or however far out in a tail.
11. Limits that are NaN, backwards or leave nothing to draw are refused before any bits are read,
    with an error that gives both. All other limits are accepted.
12. A binomial's tails have no error in the two situations that README.md gives, so there its
    quantiles are the textbook's.
13. Both quantiles of 0.5 are exactly a normal's mean. For a beta with equal shapes they're exactly
    0.5, and so are both tails there.

## Other rules
- A density, a cumulative probability or an upper tail at NaN is NaN. At an infinity it's the limit
  there.
- A cumulative probability can fall as x rises, and an upper tail can rise, within their errors. So
  the difference between two close ones can be slightly negative.
- A draw that would underflow is the nearest F64 inside the support, while the density and the
  probabilities stay those of the exact distribution. So such draws tie, as 29% of pairs from
  `Beta(0.001, 0.001)` do, and the density at one can be infinite. Logarithms of draws aren't offered.
- A bad source whose words are accepted isn't an error. A source of all zeros makes `Beta(41, 961)`
  draw a plausible 0.0406 every time, and a 32-bit generator does much the same.
- The density at an end of the support is its limit from inside. That is infinite for a gamma or
  beta shape below 1, and a density that is too large for an F64 is infinite too.
- A continuous quantile is the F64 at which its probability is reached, which needn't be the nearest
  to the exact answer. So `Normal(1e20, 1).quantile(0.6)` is the F64 after the mean. Rule 13's
  medians are exact, even if the rounded tail reaches 0.5 before them.
- A quantile refuses an invalid probability even if the outcome is certain.
- A draw that fails leaves the state after the last word that it read, so the next one gets new bits.
- Even a certain outcome, such as a Poisson mean of 0 or equal limits on a count, reads one word.
- A normal draw between limits is cut off first and rounded to an F64 afterward. So where the limits
  are only a few F64s apart, each limit gets just the chance on its inner side.
- If several parameters are invalid, the first is the one that's reported.
