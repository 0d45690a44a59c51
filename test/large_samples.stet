// Checks samples that are large enough to show a bias of 0.1%, and that reach the ziggurats' tails.
import distributions { Beta, Binomial, Exponential, Gamma, Normal, Poisson }
import ../tests/fit { continuous_misfit, count_misfit, misfit_limit }

const size = 10_000_000

fn measure() -> Map<Text, F64> {
  var misfits = Map<Text, F64>()

  normal = Normal(0.0, 1.0)
  misfits["normal"] = continuous_misfit(
    size,
    (edit rng) => normal.draw_from(() => rng.next()),
    x => normal.cumulative(x),
  )

  exponential = Exponential(1.0)
  misfits["exponential"] = continuous_misfit(
    size,
    (edit rng) => exponential.draw_from(() => rng.next()),
    x => exponential.cumulative(x),
  )

  for shape in [0.01, 1.0, 1e15] {
    gamma = Gamma(shape, 1.0)
    misfits["gamma {shape}"] = continuous_misfit(
      size,
      (edit rng) => gamma.draw_from(() => rng.next()),
      x => gamma.cumulative(x),
    )

    beta = Beta(shape, 3.0 * shape.sqrt())
    misfits["beta {shape}"] = continuous_misfit(
      size,
      (edit rng) => beta.draw_from(() => rng.next()),
      x => beta.cumulative(x),
    )
  }

  for trials in [19, 23, 1_000_000_000_000_000] {
    poisson = Poisson(F64(trials) * 0.5)
    misfits["Poisson {poisson.mean}"] = count_misfit(
      size,
      (edit rng) => poisson.draw_from(() => rng.next()),
      count => poisson.cumulative(count),
    )

    binomial = Binomial(trials, 0.54)
    misfits["binomial {trials}"] = count_misfit(
      size,
      (edit rng) => binomial.draw_from(() => rng.next()),
      count => binomial.cumulative(count),
    )
  }

  misfits
}

// Each pair of limits gets a mixture of ordinary draws and the curve's, or else the curve's alone.
fn measure_between_limits(edit misfits: Map<Text, F64>) {
  normal = Normal(0.0, 1.0)
  for (low, high) in [(-0.5, 0.7), (8.0, F64.infinity())] {
    (all, beyond) = (normal.upper_tail(low), normal.upper_tail(high))
    misfits["normal from {low} to {high}"] = continuous_misfit(
      size,
      (edit rng) => normal.draw_between_from(low, high, () => rng.next()),
      x => (all - normal.upper_tail(x)) / (all - beyond),
    )
  }

  for (mean, low, high) in [(2.5, 4, 12), (1e15, 10.pow(15) + 10.pow(8), Int.max_value())] {
    poisson = Poisson(mean)
    (all, beyond) = (poisson.upper_tail(low - 1), poisson.upper_tail(high))
    misfits["Poisson {mean} from {low} to {high}"] = count_misfit(
      size,
      (edit rng) => poisson.draw_between_from(low, high, () => rng.next()),
      count => (all - poisson.upper_tail(count)) / (all - beyond),
    )
  }
}

fn main() -> u8 {
  var misfits = measure()
  measure_between_limits(edit misfits)
  for name, misfit in misfits {
    Console.print("{name}: {misfit.to_fixed(2)} standard errors")
  }

  if misfits.all((_, misfit) => misfit < misfit_limit) { 0 } else { 1 }
}
