// Checks samples that are large enough to show a bias of 0.1%, and that reach the ziggurats' tails.
import distributions { Beta, Binomial, Exponential, Gamma, Normal, Poisson }
import random
import ../tests/fit { misfit_limit }
import ../tests/samplers { Sampler }

const size = 10_000_000

fn samplers_by_name() -> Map<Text, Sampler> {
  var samplers = Map<Text, Sampler>()
  samplers["normal"] = :normal(Normal(0.0, 1.0))
  samplers["exponential"] = :exponential(Exponential(1.0))

  for shape in [0.01, 1.0, 1e15] {
    samplers["gamma {shape}"] = :gamma(Gamma(shape, 1.0))
    samplers["beta {shape}"] = :beta(Beta(shape, 3.0 * shape.sqrt()))
  }

  for trials in [19, 23, 1_000_000_000_000_000] {
    mean = F64(trials) * 0.5
    samplers["Poisson {mean}"] = :poisson(Poisson(mean))
    samplers["binomial {trials}"] = :binomial(Binomial(trials, 0.54))
  }

  // Each pair of limits gets a mixture of ordinary draws and the curve's, or the curve's alone.
  for (low, high) in [(-0.5, 0.7), (8.0, F64.infinity())] {
    samplers["normal from {low} to {high}"] = :normal_between(Normal(0.0, 1.0), low, high)
  }

  for (mean, low, high) in [(2.5, 4, 12), (1e15, 10.pow(15) + 10.pow(8), Int.max_value())] {
    samplers["Poisson {mean} from {low} to {high}"] = :poisson_between(Poisson(mean), low, high)
  }

  samplers
}

fn main() -> u8 {
  var all_fit = true
  for name, sampler in samplers_by_name() {
    var rng = random.new(size)
    misfit = sampler.misfit(size, () => rng.next())
    Console.print("{name}: {misfit.to_fixed(2)} standard errors")
    all_fit = all_fit and misfit < misfit_limit
  }

  if all_fit { 0 } else { 1 }
}
