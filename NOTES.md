# Notes

## Open questions
- SPEC.md asks that draws follow the cumulative probabilities, and also that they stay inside the
  support when they would underflow. For a very small gamma or beta shape no F64 can do both, since
  much of the probability is closer to an end than any F64 is. The support wins: such a draw is the
  nearest F64 inside it, and the density and cumulative probability stay those of the exact
  distribution. So such draws tie, as 29% of pairs from `Beta(0.001, 0.001)` do, and the density at
  one can be infinite. Is that acceptable? The alternative is to offer a draw's logarithm as well.
- Should a `Beta` whose `beta` is below 0.01 keep the digits of a tiny cumulative probability? Today
  it only has the absolute bound, so `Beta(1, 1e-20)` gives 6.9e-21 at 0.5, but 0 at 0.9, where
  2.3e-20 is right. That matters to someone who divides by it or takes its logarithm. The
  alternative is another series, just for those shapes.
- Should a broken source be an error even if its words are accepted? SPEC.md only asks for one when
  they keep being rejected. Today a source of all zeros makes `Beta(41, 961)` draw a plausible 0.0406
  every time, and a 32-bit generator does much the same. The alternative is to test the words, which
  would need state between draws or more words for each.

## Rules that must always hold
1. A parameter that is NaN, infinite or out of range is refused when I build the distribution, and
   every other one is accepted.
2. Whatever bits I supply, a draw is finite and inside the support.
3. The same bits always give me the same draw.
4. With uniform bits, my draws follow the cumulative probabilities.
5. Cumulative probabilities agree with the summed mass or the integrated density, to within the
   error that README.md gives.
6. A draw never hangs. A larger mean doesn't make it take more work, and if my source keeps being
   rejected I get an error, and never a made-up value.

## Other rules
- A density or a cumulative probability at NaN is NaN. At an infinity it's the limit there.
- A cumulative probability can fall as x rises, within its error, so the difference between two
  close ones can be slightly negative.
- The density at an end of the support is its limit from inside. That is infinite for a gamma or
  beta shape below 1, and a density that is too large for an F64 is infinite too.
- A draw that fails leaves the state after the last word that it read, so the next one gets new bits.
- Even a certain outcome, such as a Poisson mean of 0, reads one word.
- If several parameters are invalid, the first is the one that's reported.
