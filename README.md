# distributions
Normal, exponential, gamma, beta, Poisson and binomial distributions for Stet. Each turns your random
bits into draws, and gives its density or mass and its cumulative probability. The package keeps no
state and uses no ports, so the same bits always give the same draw.

Add it with `stet add DIR stats/distributions`, where DIR is this folder.

```stet
import stats/distributions { Beta, Poisson }

// Bring any generator that returns 64 uniform bits and its next state. This is SplitMix64.
fn split_mix(state: u64) -> (u64, u64) {
  after = state +% 0x9e37_79b9_7f4a_7c15
  once = (after ^ (after >> 30)) *% 0xbf58_476d_1ce4_e5b9
  twice = (once ^ (once >> 27)) *% 0x94d0_49bb_1331_11eb
  (twice ^ (twice >> 31), after)
}

fn main() {
  var state: u64 = 2027

  arrivals = Poisson(mean: 12.0)
  Console.print("{arrivals.draw(edit state, split_mix)} customers came this hour")
  Console.print("At most 15 come with probability {arrivals.cumulative(15).to_fixed(3)}")

  conversion = Beta(alpha: 41.0, beta: 961.0)
  Console.print("A plausible rate is {conversion.draw(edit state, split_mix).to_fixed(3)}")
}
```
demo/main.stet simulates a queue and an online experiment.

## The distributions
| Build it with | Parameters | Draws | Method |
|-|-|-|-|
| `Normal(mean, standard_deviation)` | -1e290 to 1e290, and 1e-290 to 1e290 | finite | ziggurat |
| `Exponential(rate)` | 1e-290 to 1e290 | finite, above 0 | ziggurat |
| `Gamma(shape, scale)` | 1e-300 to 1e15, and 1e-290 to 1e290 | finite, above 0 | Marsaglia and Tsang's rejection |
| `Beta(alpha, beta)` | each 1e-300 to 1e15 | above 0, below 1 | two gamma draws |
| `Poisson(mean)` | 0 to 1e15 | an Int from 0 up | Hörmann's rejection, or inversion if the mean is below 10 |
| `Binomial(trials, probability)` | 0 to 1e15, and 0 to 1 | an Int from 0 to `trials` | the same, by the mean of the rarer outcome |

Any other parameter, including NaN and the infinities, fails with `InvalidParameter`, which names it.
You can read the parameters back as fields.

| Call | What it does |
|-|-|
| `draw(edit state, next)` | Draws with `next: fn(State) -> (u64, State)`, and moves `state` on. |
| `draw_from(bits)` | The same for a generator that changes itself, as in `draw_from(() => rng.next())` with std's `random.Rng`. Use it if the state is too large to copy for each word. |
| `density(x)` or `mass(count)` | Is 0 outside the support. |
| `cumulative(x)` | The probability of a draw that is at most x. |

- **All 64 bits must be uniform,** since the low ones choose a ziggurat's layer. Join two words of a
  32-bit generator.
- **The number of words that a draw reads varies,** but its average doesn't grow with the mean. After
  128 rejections in a row, the draw fails with `TooManyRejections`. Uniform bits do that in fewer
  than one draw in 10^66. It isn't a test of your generator, since a bad one may well be accepted.
- **A draw that would round to 0, or for a beta to 1, is the nearest F64 inside the support.** With a
  gamma shape of 0.001, about half of the draws are 5e-324.

On one x86-64 core with SplitMix64, a normal or exponential draw took 4 to 7 ns, and a gamma or beta
12 to 65 ns. A count took 12 to 35 ns with a small or a large mean, and up to 150 ns just above 10.

## Accuracy
Over the whole range of parameters:
- A cumulative probability is within **1e-13** of the exact one.
- A density, a mass or a cumulative probability also has a relative error below **1e-11**, so far
  lower tails keep their digits. For a value below 1e-290, the error is below 1e-301. The exception
  is the cumulative probability of a `Beta` whose `beta` is below 0.01, which has only the first bound.

These are measured and not proved. The worst errors in 36,000 cases, against mpmath, were 4e-15 and
5e-13. Draws use uniform numbers of 52 bits, so tails rarer than about 1e-16 aren't followed exactly.

## What's proved, and what isn't
**Proved:**
- Each distribution accepts exactly the parameters in the table, and keeps them as they were given.
- A Poisson draw is never negative, and a binomial draw is from 0 to `trials`.
- Whatever words your function returns, `draw` ends, and reads at most 1536 of them.

**Checked on every call:** that a normal, exponential, gamma or beta draw is in the range that the
table gives, and that a series or continued fraction converged. Either would panic otherwise. That
neither does is only tested, on extreme bits and on parameters from all over their ranges.

**Only tested:**
- Draws follow the cumulative probabilities, in samples of up to ten million. The ziggurats' areas
  and the rejection bounds are also checked directly.
- The errors above, against mpmath, and against sums of the masses and integrals of the densities.
- A Poisson or binomial draw reads fewer than three words on average, for means up to 1e15.
- A source that keeps being rejected gives an error.
- The same bits give the same draws, which a checksum of 200,000 of them pins.
