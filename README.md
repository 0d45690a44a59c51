# distributions
This Stet package draws random values from the normal, exponential, gamma, beta, Poisson and binomial
distributions. You might use it for the arrivals in a queue simulation, or for plausible conversion
rates in an online experiment. Each distribution also gives its probabilities and its quantiles.

You bring the random generator. The package keeps no state, so the same bits always give the same
draw. **A weak generator gives wrong draws and no error,** so use the one in the example, or read
[Your generator](#your-generator) before you choose another.

## Getting started
In your project, run `stet add DIR stats/distributions`, where DIR is this folder. Then put this in
src/main.stet, and run it with `stet run src/main.stet`.

```stet
import stats/distributions { Beta, Normal, Poisson }

// Bring a generator of 64 uniform, independent bits: see "Your generator". This is SplitMix64.
fn split_mix(state: u64) -> (u64, u64) {
  after = state +% 0x9e37_79b9_7f4a_7c15
  once = (after ^ (after >> 30)) *% 0xbf58_476d_1ce4_e5b9
  twice = (once ^ (once >> 27)) *% 0x94d0_49bb_1331_11eb
  (twice ^ (twice >> 31), after)
}

fn main() {
  var state: u64 = 2027

  arrivals = Poisson(mean: 12.0)
  Console.print("{arrivals.draw(edit state, split_mix)} customers came this hour")
  Console.print("At most 15 come with probability {arrivals.cumulative(15).to_fixed(3)}")
  Console.print("Staff for {arrivals.quantile(0.95)} to cover 95% of hours")

  // A service time is normal, but can't be negative.
  service = Normal(mean: 5.0, standard_deviation: 3.0)
  minutes = service.draw_between(0.0, F64.infinity(), edit state, split_mix)
  Console.print("The first took {minutes.to_fixed(1)} minutes to serve")

  conversion = Beta(alpha: 41.0, beta: 961.0)
  Console.print("A plausible rate is {conversion.draw(edit state, split_mix).to_fixed(3)}")
  (low, high) = (conversion.quantile(0.025), conversion.upper_quantile(0.025))
  Console.print("The 95% interval is {low.to_fixed(3)} to {high.to_fixed(3)}")
}
```

It prints:

```text
10 customers came this hour
At most 15 come with probability 0.844
Staff for 18 to cover 95% of hours
The first took 3.7 minutes to serve
A plausible rate is 0.030
The 95% interval is 0.030 to 0.054
```

A longer demo simulates a queue and an online experiment. Run it from this folder with
`stet run demo/main.stet`.

## Your generator
A generator is a function that takes a state, and returns a *word* and the next state. A word is 64
random bits, as a `u64`.

**All 64 bits of every word must be uniform, and independent of one another and of earlier words.**
That's what "uniform bits" means on this page. The low bits matter as much as the high ones. For
example, one of them chooses a normal draw's sign.

A draw can't tell a bad generator from a lucky one, so if yours falls short,
**its draws can be wrong with no warning.** These four common kinds fall short:

| Generator | What goes wrong, for example | `shift` in the remedy |
|-|-|-|
| A linear congruential generator modulo 2^64, whose low bits repeat | `Gamma(0.5, 1)` averages 0.487, not 0.5 | 32 |
| One that fills only the low 63 bits | `Exponential(1)` averages 0.50, not 1 | 31 |
| One that fills only the top 53 bits | `Normal(0, 1)` averages 1.96, not 0 | 32 |
| A 32-bit generator, which fills the low half | `Exponential(1)` averages 0.00, not 1 | 0 |

The remedy is the same for all four. Take the highest 32 bits that the generator fills from each of
two successive words, and join them:

```stet
import stats/distributions { Gamma }

// Makes one word from two. `shift` is how many bits lie below the highest 32 that `next` fills.
pub fn join_words(state: u64, next: fn(u64) -> (u64, u64), shift: Int) -> (u64, u64) {
  (first, between) = next(state)
  (second, after) = next(between)
  (((first >> shift) << 32) | (second >> shift), after)
}

fn congruential(state: u64) -> (u64, u64) {
  after = state *% 6364136223846793005 +% 1442695040888963407
  (after, after)
}

fn joined(state: u64) -> (u64, u64) { join_words(state, congruential, shift: 32) }

fn main() {
  gamma = Gamma(shape: 0.5, scale: 1.0)
  draws = 5_000_000
  var state: u64 = 1, total = 0.0
  for _ in 0..draws { total += gamma.draw(edit state, joined) }
  Console.print("The draws average {(total / F64(draws)).to_fixed(3)}")  // 0.500
}
```

This only leaves out weak or missing bits, so the 32 that it keeps have to be good ones. It can't
mend a linear congruential generator with just 32 bits of state, whose low bits it would keep.

## The distributions
A distribution's *support* is the values that it can draw. The first four below are *continuous*, and
draw finite F64s. The last two draw *counts*, which are Ints.

| Build it with | Its parameters | Its support |
|-|-|-|
| `Normal(mean, standard_deviation)` | -1e290 to 1e290, and 1e-290 to 1e290 | any finite number |
| `Exponential(rate)` | 1e-290 to 1e290 | above 0 |
| `Gamma(shape, scale)` | 1e-300 to 1e15, and 1e-290 to 1e290 | above 0 |
| `Beta(alpha, beta)` | each 1e-300 to 1e15 | above 0 and below 1 |
| `Poisson(mean)` | 0 to 1e15 | from 0 up |
| `Binomial(trials, probability)` | 0 to 1e15, and 0 to 1 | from 0 to `trials` |

Any other parameter, including NaN and the infinities, fails with `InvalidParameter`, which names the
first one that's invalid. You can read the parameters back as fields.

| Call | What it returns |
|-|-|
| `draw(edit state, next)` | A draw from the generator `next`. It moves `state` on. |
| `draw_from(bits)` | The same for a generator that changes itself, as in `draw_from(() => rng.next())` with std's `random.Rng`. Use it if the state is too large to copy for each word. |
| `draw_between(low, high, edit state, next)` | A draw that is from low to high. Only a normal and a Poisson have this. |
| `draw_between_from(low, high, bits)` | The same for a generator that changes itself. |
| `density(x)` or `mass(count)` | The density at x, or the probability of exactly that count. It's 0 beyond the ends of the support. |
| `cumulative(x)` | The probability of a draw that is at most x. This is the lower *tail*. |
| `upper_tail(x)` | The probability of a draw that is greater than x. Use it in place of `1 - cumulative(x)`, which loses the digits of a tiny one. |
| `quantile(p)` | The value with probability p at or below it. |
| `upper_quantile(p)` | The value with probability p above it, even for a p such as 1e-20. |

## Draws
A draw is made in *attempts*. Each attempt turns a few words into a candidate value, and then accepts
or rejects it. So the number of words that a draw reads varies, but its average doesn't grow with the
mean.

After 128 rejected attempts in a row, the draw fails with `TooManyRejections`. Uniform bits cause that
in fewer than one draw in 10^66. It isn't a test of your generator, since a bad one's words may well
be accepted. Even a draw that fails leaves the state after the last word that it read, so the next
draw gets new bits.

A draw that would round to 0, or for a beta to 1, is the nearest F64 inside the support. With a gamma
shape of 0.001, about half of the draws are 5e-324.

### Draws between limits
Both limits are included, and the values between them keep their chances relative to one another.
That holds however narrow the limits are, or however far out in a tail. The value needn't be the one
that `draw` gives from the same bits. The first attempt is a few ordinary draws. Each later one is an
ordinary draw, and then a candidate from a curve that is fitted between the limits.

- A normal's limits are F64s, and either may be infinite, for no limit on that side. It fails with
  `InvalidLimits` if one is NaN or if `low >= high`. That includes equal infinities, and -0 to 0.
- A Poisson's limits are Ints. A negative `low` cuts off nothing, and equal limits give that count. It
  fails with `InvalidCountLimits` if `low > high`, if `high < 0`, or if `low > 0` with a mean of 0.

A refusal reads no words, and has both limits as you gave them, in its fields `low` and `high`. No
other limits are refused, even if their probability is too small for an F64.

## Quantiles
The probability p must be strictly between 0 and 1. Anything else, including NaN, fails with
`InvalidProbability`, which gives the value. Every other p gets a finite answer, which is kept inside
the support as a draw is. A larger p never gives a smaller quantile, or a larger upper quantile,
however close the two are.

For a Poisson or binomial, the quantile is the smallest count whose `cumulative` is at least p, and
the upper quantile is the smallest whose `upper_tail` is at most p. So a certain outcome, as with a
Poisson mean of 0, is every quantile.

Rounding can surprise you in two cases, unless the answer is one of the [exact ones](#exact-answers):
- A count's quantile goes exactly by what those two calls return. If p is the very probability of a
  tail, rounding decides the tie, and the answer can be one count from a textbook's. That happens with
  a binomial probability of 0.1, for example, or with 54 or more fair coins.
- If both of a beta's shapes are below about 1e-13, nearly all its probability is at the two ends,
  and `cumulative` is level between them, to within rounding. For a p within about 1e-13 of that
  level, relatively, every value meets the error below, and rounding picks one. So an answer that
  would round to 0 or 1 may come out in between.

## Accuracy
These bounds hold over the whole range of parameters:
- A cumulative probability or an upper tail is within **1e-13** of the exact one.
- Those two, a density and a mass have a relative error below **1e-11**, so tiny values keep their
  digits. For a value below 1e-290, the error is below 1e-301.
- For a continuous quantile, take the smaller of the two tails, p or 1 - p. Somewhere within two F64s
  of the answer, the exact tail matches it to a relative error of **1e-10**. For a tail below 1e-290,
  it matches to within 1e-300.

They were measured against Python's mpmath. The worst errors for the first two were 7e-15 and 8e-13,
in over 150,000 cases, of which 50,000 had upper tails. For 9,000 quantiles the worst was 2e-13.

Draws use uniform numbers of 52 bits, so they don't exactly follow tails rarer than about 1e-16.

### Exact answers
These have no error at all. Where a binomial's tails are exact, its quantiles are the textbook's, so
the median of 11 fair coins is 5.

| What is exact | How we know |
|-|-|
| Both quantiles of 0.5 are a normal's mean. | It's proved. |
| For a beta with equal shapes, however tiny, both quantiles of 0.5 and both tails at 0.5 are 0.5. | It's proved. |
| For a binomial with probability 0.5 and an odd number of trials, both tails are 0.5 at the count (trials - 1) / 2. | The tails are proved, and the quantiles are tested. |
| Both of a binomial's tails are exact at every count if its probability is a whole multiple of 1/2^b, for a whole b with b × trials at most 53. That covers a fair coin up to 53 trials, quarters up to 26, and eighths up to 17. | It's tested against a count of the outcomes, in every case from 3 to 53 trials, and a sample of the rest. |

A binomial's masses still round, so they needn't add up to exactly those tails.

## Speed
These times are from one x86-64 core, with SplitMix64.

| Draw | Method | Time | Its average words are below |
|-|-|-|-|
| Normal or exponential | Marsaglia and Tsang's ziggurat tables | 4 to 7 ns | 1.05 |
| Gamma or beta | Their rejection method, twice for a beta | 12 to 65 ns | 2.2 for a gamma and 4.5 for a beta, or 3.2 and 6.6 with a shape below 1 |
| Poisson or binomial | Hörmann's rejection method, or inversion if the mean (of a binomial's rarer outcome) is below 10 | 12 to 35 ns, or up to 150 ns with a mean just above 10 | 3 |

With wide limits, `draw_between` is about as fast as a loop that draws again. The example's service
time took 10 to 14 ns, and a Poisson with mean 2.5, from 1 to 6, took 35 to 41 ns. Limits that an
ordinary draw would hardly ever meet took about 160 ns for a normal, and 350 to 750 ns for a Poisson.

A quantile took 3 to 50 µs.

## What's proved, and what's only tested
In short, it's proved that draws and quantiles end and stay in range, and that just the invalid
arguments are refused. That draws have the right chances, and that probabilities are accurate, is
only tested. To check it all yourself, run `stet prove --thorough` and
`stet test --thorough --scripts` in this folder.

### Proved about parameters and draws
- Each distribution accepts exactly the parameters in the table, and keeps them as they were given. A
  refusal names the first invalid parameter, with its value and its range.
- Whatever words your generator returns, a draw is finite, inside the support and inside any limits.
- `draw_between` refuses exactly the limits that are listed above. A refusal gives both limits, asks
  for no word and leaves the state alone.
- A draw ends, and asks for at most 1536 words. One that succeeds has asked for at least one.
- A draw gives a value only if an attempt was accepted, unless its limits hold just one possible
  count.
- A Poisson or binomial draw never panics. The others can panic only if std's `ln` or `exp` fails the
  check below.

These proofs are of `draw` and `draw_between`, with an Int as the state and any `next` that returns.
Other states and the `_from` forms run the same code. The compiler also checks that building, drawing
and quantiles use no port, so a draw depends on nothing but its arguments and the bits.

### Proved about probabilities and quantiles
- For a gamma, beta, Poisson or binomial, every density, mass, tail and quantile ends. It can panic
  only if it fails the check below on converging. A normal or exponential quantile ends and never
  panics.
- Both quantiles refuse exactly the invalid probabilities, and the refusal gives p. An answer is
  finite and inside the support, and the search for it works out at most 64 probabilities.
- A quantile is where the package's own tail crosses p: the answer reaches p, and the count or the F64
  before it doesn't. If a continuous answer is the first or last F64 of the support, or one of the
  exact answers, the crossing may lie beyond it.
- Quantiles keep the order of their probabilities. For a p up to 0.5, the quantile is never above the
  upper quantile.

### Checked on every call
A call panics if either of these is false.
- `ln` and `exp` give roughly the right answer wherever a draw's range depends on them, as in "the
  logarithm of a uniform number is from -37 to 0". The prover can't follow those two functions. Their
  arguments are proved to be in range, and the bounds are tested at the ends of those ranges.
- A series or continued fraction has converged. That it always does is only tested, on random
  parameters and at the corners of their ranges.

### Only tested
- With uniform bits, draws succeed and follow the cumulative probabilities, in samples of up to ten
  million. For what a sample can't show, tests check each method's tables and bounds, which
  candidates it accepts, and that counts reach tails of 1e-15.
- Draws between limits follow the distribution there, for wide, narrow and distant limits, and don't
  pile up at a limit. On a grid of limits, under 30% of their attempts after the first are rejected,
  and uniform bits give a draw at the corners of the ranges.
- Draws from joined words follow the distribution, for the linear congruential generator above, and
  for SplitMix64 cut down in the other three ways.
- Densities, masses, tails and quantiles are within the errors above. The tests compare them with
  mpmath, and with sums of the masses and integrals of the densities.
- A continuous distribution's `cumulative` and `upper_tail` report the same tails that its quantiles
  go by.
- A count's quantile is the smallest that reaches p. That needs the reported probabilities never to
  turn back from one count to the next.
- A draw's average number of words is as the table gives, for means and shapes up to 1e15.
- A draw fails with `TooManyRejections` only after 128 attempts. It calls your generator once for
  each word, and leaves the state after the last one.
- A certain outcome is always the one that's drawn, and is every quantile.
- A seed's draws don't change from one version to the next. Checksums of 326,000 draws pin them.
