# Notes

## Open questions
None.

## Rules that must always hold
1. A parameter that is NaN, infinite or out of range is refused when I build the distribution, and
   every other one is accepted.
2. Limits that are NaN, backwards or leave nothing to draw are refused before any bits are read,
   with an error that gives both. All other limits are accepted.
3. Whatever bits I supply, a draw is finite, inside the support, and inside any limits that I gave.
4. With uniform bits, my draws follow the distribution. Between limits they follow it there, however
   narrow the limits are or however far out in a tail. Uniform bits are as README.md defines them,
   and its remedy does as well, on a generator that it's given for.
5. The same bits always give me the same draw, in this version and the ones before it.
6. A draw never hangs. A larger mean doesn't make it take more work, and if my source keeps being
   rejected I get an error, and never a made-up value.
7. Cumulative probabilities and upper tails agree with the summed mass or the integrated density, to
   within the errors that README.md gives, for every parameter that is accepted.
8. A quantile agrees with the probabilities. For a count, it reaches the probability that I asked
   for, and the count before it doesn't. For the rest, it's within the error that README.md gives.
   The tails and medians that README.md lists as exact have no error, so there a quantile is the
   textbook's.
9. Whatever probability I give a quantile, I get a finite value inside the support or a refusal, and
   never a hang. Only a probability that isn't strictly between 0 and 1 is refused.
10. A larger probability never gives me a smaller quantile or a larger upper quantile.

## Other rules
- A density, a cumulative probability or an upper tail at NaN is NaN. At an infinity it's the limit
  there.
- The density at an end of the support is its limit from inside. That is infinite for a gamma or
  beta shape below 1, and a density that is too large for an F64 is infinite too.
- A cumulative probability can fall as x rises, and an upper tail can rise, within their errors. So
  the difference between two close ones can be slightly negative.
- Where draws underflow, the density and the probabilities stay those of the exact distribution.
  Such draws tie, as 29% of pairs from `Beta(0.001, 0.001)` do, and the density at one can be
  infinite. Logarithms of draws aren't offered.
- A certain outcome, such as a Poisson mean of 0 or equal limits on a count, reads exactly one word.
- A normal draw between limits is cut off first and rounded to an F64 afterward. So where the limits
  are only a few F64s apart, each limit gets just the chance on its inner side.
- A continuous quantile needn't be the F64 that is nearest to the exact answer. For example,
  `Normal(1e20, 1).quantile(0.6)` is the F64 after the mean, since the mean doesn't reach 0.6.
- A quantile refuses an invalid probability even if the outcome is certain.
