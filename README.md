# distributions
Normal, exponential, gamma, beta, Poisson and binomial distributions for Stet. Each turns your random
bits into draws, and gives its density or mass, the probability in each tail, and its quantiles. The
package keeps no state and uses no ports, so the same bits always give the same draw.

Add it with `stet add DIR stats/distributions`, where DIR is this folder.

```stet
import stats/distributions { Beta, Normal, Poisson }

// Bring a generator of 64 uniform, independent bits: see "Your generator". This is SplitMix64.
fn split_mix(state: u64) -> (u64, u64) {
  after = state +% 0x9e37_79b9_7f4a_7c15
  once = (after ^ (after >> 30)) *% 0xbf58_476d_1ce4_e5b9
  twice = (once ^ (once >> 27)) *% 0x94d0_49bb_1331_11eb
  (twice ^ (twice >> 31), after)
}

fn main() {
  var state: u64 = 2027

  arrivals = Poisson(mean: 12.0)
  Console.print("{arrivals.draw(edit state, split_mix)} customers came this hour")
  Console.print("At most 15 come with probability {arrivals.cumulative(15).to_fixed(3)}")
  Console.print("Staff for {arrivals.quantile(0.95)} to cover 95% of hours")  // 18

  // A service time is normal, but can't be negative.
  service = Normal(mean: 5.0, standard_deviation: 3.0)
  minutes = service.draw_between(0.0, F64.infinity(), edit state, split_mix)
  Console.print("The first took {minutes.to_fixed(1)} minutes to serve")

  conversion = Beta(alpha: 41.0, beta: 961.0)
  Console.print("A plausible rate is {conversion.draw(edit state, split_mix).to_fixed(3)}")
  (low, high) = (conversion.quantile(0.025), conversion.upper_quantile(0.025))
  Console.print("The 95% interval is {low.to_fixed(3)} to {high.to_fixed(3)}")  // 0.030 to 0.054
}
```
demo/main.stet simulates a queue and an online experiment.

## The distributions
| Build it with | Parameters | Draws | Method |
|-|-|-|-|
| `Normal(mean, standard_deviation)` | -1e290 to 1e290, and 1e-290 to 1e290 | finite | ziggurat |
| `Exponential(rate)` | 1e-290 to 1e290 | finite, above 0 | ziggurat |
| `Gamma(shape, scale)` | 1e-300 to 1e15, and 1e-290 to 1e290 | finite, above 0 | Marsaglia and Tsang's rejection |
| `Beta(alpha, beta)` | each 1e-300 to 1e15 | above 0, below 1 | two gamma draws |
| `Poisson(mean)` | 0 to 1e15 | an Int from 0 up | Hörmann's rejection, or inversion if the mean is below 10 |
| `Binomial(trials, probability)` | 0 to 1e15, and 0 to 1 | an Int from 0 to `trials` | the same, by the mean of the rarer outcome |

Any other parameter, including NaN and the infinities, fails with `InvalidParameter`, which names it.
You can read the parameters back as fields.

| Call | What it does |
|-|-|
| `draw(edit state, next)` | Draws with `next: fn(State) -> (u64, State)`, and moves `state` on. |
| `draw_from(bits)` | The same for a generator that changes itself, as in `draw_from(() => rng.next())` with std's `random.Rng`. Use it if the state is too large to copy for each word. |
| `draw_between(low, high, edit state, next)` | Draws a normal or Poisson value, given that it's from low to high. |
| `draw_between_from(low, high, bits)` | The same for a generator that changes itself. |
| `density(x)` or `mass(count)` | Is 0 outside the support. |
| `cumulative(x)` | The probability of a draw that is at most x. |
| `upper_tail(x)` | The probability of a draw that is greater than x. Use it in place of `1 - cumulative(x)`, which loses the digits of a tiny one. |
| `quantile(p)` | The value with probability p at or below it. |
| `upper_quantile(p)` | The value with probability p above it, even for a p such as 1e-20. |

- **The number of words that a draw reads varies,** but its average doesn't grow with the mean. After
  128 rejections in a row, the draw fails with `TooManyRejections`. Uniform bits do that in fewer
  than one draw in 10^66. It isn't a test of your generator, since a bad one may well be accepted.
- **A draw that would round to 0, or for a beta to 1, is the nearest F64 inside the support.** With a
  gamma shape of 0.001, about half of the draws are 5e-324.

On one x86-64 core with SplitMix64, a normal or exponential draw took 4 to 7 ns, and a gamma or beta
12 to 65 ns. A count took 12 to 35 ns with a small or a large mean, and up to 150 ns just above 10.

## Your generator
**All 64 bits of every word must be uniform, and independent of one another and of earlier words.**
That's what "uniform bits" means on this page. The low bits matter as much as the high ones, since
they choose a ziggurat's layer and a normal's sign. A draw can't tell a bad source from a lucky one,
so if yours falls short, **its draws can be wrong with no warning.** These four fall short:

| Generator | What goes wrong, for example | `shift` in the remedy |
|-|-|-|
| A linear congruential generator modulo 2^64, whose low bits repeat | `Gamma(0.5, 1)` averages 0.487, not 0.5 | 32 |
| One that fills only the low 63 bits | `Exponential(1)` averages 0.50, not 1 | 31 |
| One that fills only the top 53 bits | `Normal(0, 1)` averages 1.96, not 0 | 32 |
| A 32-bit generator, which fills the low half | `Exponential(1)` averages 0.00, not 1 | 0 |

The remedy is the same for all four. **Take the highest 32 bits that the generator fills from each of
two successive words, and join them:**

```stet
import stats/distributions { Gamma }

// Makes one word from two. `shift` is how many bits lie below the highest 32 that `next` fills.
pub fn join_words(state: u64, next: fn(u64) -> (u64, u64), shift: Int) -> (u64, u64) {
  (first, between) = next(state)
  (second, after) = next(between)
  (((first >> shift) << 32) | (second >> shift), after)
}

fn congruential(state: u64) -> (u64, u64) {
  after = state *% 6364136223846793005 +% 1442695040888963407
  (after, after)
}

fn joined(state: u64) -> (u64, u64) { join_words(state, congruential, shift: 32) }

fn main() {
  gamma = Gamma(shape: 0.5, scale: 1.0)
  draws = 5_000_000
  var state: u64 = 1, total = 0.0
  for _ in 0..draws { total += gamma.draw(edit state, joined) }
  Console.print("The draws average {(total / F64(draws)).to_fixed(3)}")  // 0.500
}
```
This only leaves out weak or missing bits, so the 32 that it keeps have to be good ones. It can't
mend a linear congruential generator with just 32 bits of state, whose low bits it would keep.

## Draws between limits
Both limits are included, and the values between them keep their chances relative to one another.
That holds however narrow the limits are, or however far out in a tail. The value needn't be the one
that `draw` gives from the same bits.

| | Its limits | It refuses exactly these | With |
|-|-|-|-|
| Normal | F64s. Either may be infinite, for no limit on that side. | A NaN, or `low >= high`. That includes equal infinities, and -0 to 0. | `InvalidLimits` |
| Poisson | Ints. A negative `low` cuts off nothing, and equal limits give that count. | `low > high`, `high < 0`, or `low > 0` with a mean of 0. | `InvalidCountLimits` |

A refusal reads no bits, and has both limits as you gave them, in its fields `low` and `high`. Limits
are never refused for being unlikely, even if their probability is too small for an F64.

The first attempt is a few ordinary draws. Each later one is an ordinary draw, and then one from an
exponential curve that is fitted between the limits. `TooManyRejections` comes after 128 attempts,
and uniform bits still cause it in fewer than one draw in 10^66.

The service time above took 10 to 14 ns, where a loop that draws again took 10 to 13. A Poisson with
mean 2.5, from 1 to 6, took 35 to 41 ns, and the loop 30 to 37. Limits that an ordinary draw would
hardly ever meet took about 160 ns for a normal, and 350 to 750 ns for a Poisson.

## Quantiles
- **p must be strictly between 0 and 1.** Anything else, including NaN, fails with
  `InvalidProbability`, which gives the value. Every other p gets a finite answer inside the support.
  One that would round to 0, or for a beta to 1, is the nearest F64 inside, as a draw is.
- **For a beta whose shapes are both below about 1e-13, a quantile only meets its error.** Nearly all
  the probability is at the two ends, and `cumulative` is level between them, to within rounding. For
  a p within about 1e-13 of that level, relatively, every value meets the error, and rounding picks
  one. So an answer that would round to 0 or 1 may come out in between. The one exception is the
  median of equal shapes, which is exact.
- **For a Poisson or binomial,** the quantile is the smallest count whose `cumulative` is at least p,
  and the upper quantile is the smallest whose `upper_tail` is at most p. Both go exactly by what
  those calls return. So where a binomial's tails are exact, as "Accuracy" lists, a tie comes out as
  in a textbook, and the median of 11 fair coins is 5. **Rounding decides any other tie,** which can
  then be a count off. That includes a probability of 0.1, and 54 or more fair coins anywhere but at
  their median.
- **A larger p never gives a smaller quantile, or a larger upper quantile,** however close the two are.
- **Both quantiles of 0.5 are exactly a normal's mean, and exactly 0.5 for a beta with equal shapes,**
  however tiny. Both of that beta's tails at 0.5 are exactly 0.5 too.
- A certain outcome is every quantile.

A quantile reads no random bits, and works out at most 64 probabilities whatever the parameters are.
On the same kind of core, one took 3 to 50 µs.

## Accuracy
Over the whole range of parameters:
- A cumulative probability or an upper tail is within **1e-13** of the exact one.
- Those two, a density and a mass have a relative error below **1e-11**, so tiny values keep their
  digits. For a value below 1e-290, the error is below 1e-301.
- For a quantile of a normal, exponential, gamma or beta, take the smaller of the two tails, p or
  1 - p. Somewhere within two F64s of the answer, the exact tail matches it to a relative error of
  **1e-10**. For a tail below 1e-290, it matches to within 1e-300.

These are measured and not proved. Against mpmath, the worst errors for the first two were 7e-15 and
8e-13, in over 150,000 cases, of which 50,000 had upper tails. For 9,000 quantiles it was 2e-13. Draws
use uniform numbers of 52 bits, so tails rarer than about 1e-16 aren't followed exactly.

**Both tails of a binomial are exact,** with no error at all, in two situations:
- At every count, if the probability is a whole multiple of 1/2^b, for a whole b with b × trials at
  most 53. That covers a fair coin up to 53 trials, quarters up to 26, and eighths up to 17.
- For probability 0.5 and any odd number of trials, at the count (trials - 1) / 2, where both are 0.5.

Its masses still have the error above, so they needn't add up to exactly those tails.

## What's proved, and what isn't
**Proved about parameters and draws:**
- Each distribution accepts exactly the parameters in its table, and keeps them as they were given.
  A refusal names the first invalid parameter, with its value and its range.
- Whatever words your generator returns, a draw is finite and inside the support. A draw between
  limits is also never outside them.
- `draw_between` refuses exactly the limits in its table. A refusal gives both limits, asks for no
  word and leaves the state alone.
- A draw ends, and asks for at most 1536 words. One that succeeds has asked for at least one.
- A draw gives a value only if an attempt was accepted, unless its limits hold just one possible
  count.
- A Poisson or binomial draw never panics. The others can panic only if std's `ln` or `exp` fails the
  check below.

Those proofs don't say that a draw has the right chances, or that it succeeds. It's only tested that
draws follow the distribution, that they don't pile up at a limit, and that uniform bits give a value
and not `TooManyRejections`.

The proofs are of `draw` and `draw_between`, with an Int as the state and any `next` that returns.
Other states and the `_from` forms run the same code. The compiler also checks that building, drawing
and quantiles use no port, so a draw depends on nothing but its arguments and the bits.

**Proved about probabilities and quantiles:**
- For a gamma, beta, Poisson or binomial, every density, mass, tail probability and quantile ends. It
  can panic only if it fails the check below on converging. A normal or exponential quantile ends and
  never panics.
- Both quantiles refuse exactly the p that aren't strictly between 0 and 1, and the refusal gives p.
  An answer is finite and inside the support, and the search for it takes at most 64 steps.
- A count's quantile has a `cumulative` of at least p, and the count before it doesn't. Its upper
  quantile has an `upper_tail` of at most p, and the count before it doesn't.
- For the other four, a quantile is where the computed tail crosses the probability that you asked
  for: the answer reaches it, and the F64 before it doesn't. If the answer is the first or last F64
  of the support, a normal's mean, or the median of a beta with equal shapes, the crossing may lie
  beyond it.
- A larger p never gives a smaller quantile or a larger upper quantile. For a p up to 0.5, the
  quantile is never above the upper quantile. Both are a normal's mean at 0.5.
- For a beta with equal shapes, both quantiles of 0.5, and both tails at 0.5, are exactly 0.5.
- For an odd number of fair coins, both tails are exactly 0.5 at the count (trials - 1) / 2.

Those proofs don't say that any density, mass or other probability is right. So they show that a
quantile agrees with the package's own tails, and how close it is to the exact answer is only tested.

**Checked on every call,** with a panic if it's false:
- That `ln` and `exp` give roughly the right answer wherever a draw's range depends on them, as in
  "the logarithm of a uniform number is from -37 to 0". The prover can't follow those two functions.
  Their arguments are proved to be in range, and the bounds, in numerics/checked_math.stet, are
  tested at the ends of those ranges.
- That a series or continued fraction converged. That it always does is only tested, on random
  parameters and at the corners of their ranges.

**Only tested:**
- Draws follow the cumulative probabilities, in samples of up to ten million. For what a sample
  can't show, tests check the ziggurats' areas, the rejection bounds, which candidates are accepted,
  each count's share of the words under inversion, and that counts reach tails of 1e-15.
- Draws from joined words follow the distribution, for the linear congruential generator above, and
  for SplitMix64 cut down in the other three ways.
- Draws between limits follow the distribution there, for wide, narrow and distant limits. Under 30%
  of their attempts after the first are rejected, on a grid of limits, and uniform bits give a draw
  at the corners of the ranges.
- The errors above, against mpmath, and against sums of the masses and integrals of the densities.
- A binomial's tails are exact for a multiple of 1/2^b, against a count of the outcomes. Every case
  from 3 to 53 trials is tried, and a sample of the rest. The quantiles at exact tails, including a
  fair coin's median, are the textbook's.
- For a normal, exponential, gamma or beta, `cumulative` and `upper_tail` report the same tails that
  its quantiles go by.
- No count further down reaches p either, so that a count's quantile is the smallest. That needs the
  reported probabilities never to turn back from one count to the next.
- A draw's average number of words, for means and shapes up to 1e15. It's below 1.05 for a normal or
  exponential, 3 for a count, 2.2 for a gamma and 4.5 for a beta. With a shape below 1, the last two
  are 3.2 and 6.6.
- A draw fails with `TooManyRejections` only after 128 attempts. It calls your generator once for
  each word, and leaves the state after the last word that it read.
- A certain outcome, such as a Poisson mean of 0, is always the one that's drawn, and is every
  quantile.
- A seed's draws don't change from one version to the next, which checksums of 326,000 of them pin.
