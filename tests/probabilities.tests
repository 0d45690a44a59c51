// Cumulative probabilities rise from 0 to 1, a count's step up by its masses, and upper tails are
// the rest. Each rule is tried on random parameters, and at the corners of their ranges.
import distributions { Beta, Binomial, Gamma, Poisson }
import random
import ./helpers { any_shape, any_trials, anywhere, most_trials }

const rounds = 2000

// Random parameters never land on the end of a range, or where one method takes over from another.
// The corners are every combination of these, at the points where a series is slowest to converge.
const corner_shapes = [
  1e-300,
  1e-17,
  0.01,
  0.1.nextafter(0.0),
  0.1,
  0.5,
  1.0,
  2.0,
  10.0,
  500.0.nextafter(0.0),
  500.0,
  1e8,
  1e15,
]

// The floats at and next to each of these points, in order.
fn around(points: [F64]) -> List<F64> {
  points.flat_map(x => [x.nextafter(-F64.infinity()), x, x.nextafter(F64.infinity())]).sorted()
}

// Takes the cumulative probability and the upper tail, at points that are in order.
fn expect_rising(tails: [(F64, F64)]) {
  for (below, above) in tails {
    expect 0.0 <= below <= 1.0 and 0.0 <= above <= 1.0 and (below + above).is_near(1.0, 1e-15)
  }

  for i in 1..tails.size { expect tails[i - 1].0 <= tails[i].0 + 2e-13 }
}

fn expect_gamma_rises(gamma: Gamma, points: [F64]) {
  expect points.all(x => gamma.density(x) >= 0.0)
  expect_rising(points.map(x => (gamma.cumulative(x), gamma.upper_tail(x))))
}

test "at the corners, a gamma's probabilities rise from 0 to 1" {
  for shape in corner_shapes {
    for scale in [1e-290, 1.0, 1e290] {
      near_peak = [shape - 1.0, shape, shape + 1.0, 2.0 * shape].map(z => z * scale)
      points = around(near_peak + [0.0, F64.smallest_normal(), 1.0, F64.max_value()])
      expect_gamma_rises(Gamma(shape, scale), points)
    }
  }
}

test "any gamma gives probabilities that rise from 0 to 1" (seed: u64) {
  var rng = random.new(seed)
  for _ in 0..rounds {
    gamma = Gamma(any_shape(edit rng), anywhere(edit rng, 1e-290, 1e290))
    typical = gamma.draw_from(() => rng.next())
    for x in [F64(typical), gamma.scale * (gamma.shape + 1.0), anywhere(edit rng, 5e-324, 1e308)] {
      expect_gamma_rises(gamma, [x, x * 1.001])
    }
  }
}

fn expect_beta_rises(beta: Beta, points: [F64]) {
  expect points.all(x => beta.density(x) >= 0.0)
  expect_rising(points.map(x => (beta.cumulative(x), beta.upper_tail(x))))
}

fn beta_points(a: F64, b: F64) -> List<F64> {
  near_peak = [a / (a + b), (a + 1.0) / (a + b + 2.0), (a - 1.0) / max(a + b - 2.0, 1.0)]
  around(near_peak + [0.0, F64.smallest_normal(), F64.epsilon(), 0.5, 1.0])
}

test "at the corners, a beta's probabilities rise from 0 to 1" {
  for a in corner_shapes {
    for b in corner_shapes { expect_beta_rises(Beta(a, b), beta_points(a, b)) }
  }
}

test "any beta gives probabilities that rise from 0 to 1" (seed: u64) {
  var rng = random.new(seed)
  for _ in 0..rounds {
    beta = Beta(any_shape(edit rng), any_shape(edit rng))
    typical = beta.draw_from(() => rng.next())
    slowest = (beta.alpha + 1.0) / (beta.alpha + beta.beta + 2.0)
    edge = anywhere(edit rng, 5e-324, 1.0)
    for x in [F64(typical), slowest, edge, 1.0 - edge] { expect_beta_rises(beta, [x, x * 1.001]) }
  }
}

test "swapping a beta's shapes mirrors it" {
  for a in corner_shapes {
    for b in corner_shapes {
      for point in beta_points(a, b) {
        // These two add up to exactly 1.
        y = 1.0 - point
        x = 1.0 - y
        expect (Beta(a, b).cumulative(x) + Beta(b, a).cumulative(y)).is_near(1.0, 2e-13)
      }
    }
  }
}

// `tails` returns the cumulative probability and the upper tail.
fn expect_steps(counts: [Int], mass: fn(Int) -> F64, tails: fn(Int) -> (F64, F64)) {
  for count in counts {
    (before, after) = (tails(count - 1), tails(count))
    expect mass(count) >= 0.0 and (after.0 - before.0).is_near(mass(count), 1e-13)
    expect_rising([before, after])
  }
}

fn counts_around(mean: F64, last: Int) -> List<Int> {
  middle = mean.to_int() else panic("a mean is at most 1e15")
  [0, 1, 498, 499, 500, middle - 1, middle, middle + 1, last - 500, last - 499, last - 1, last]
}

fn expect_poisson_steps(poisson: Poisson, counts: [Int]) {
  expect_steps(counts, n => poisson.mass(n), n => (poisson.cumulative(n), poisson.upper_tail(n)))
}

test "at the corners, a Poisson's cumulative probability steps up by the mass" {
  for mean in corner_shapes.list() + [0.0, 5e-324] {
    expect_poisson_steps(Poisson(mean), counts_around(mean, Int.max_value()))
  }
}

test "any Poisson's cumulative probability steps up by the mass" (seed: u64) {
  var rng = random.new(seed)
  for _ in 0..rounds {
    poisson = Poisson(anywhere(edit rng, 5e-324, 1e15))
    typical = poisson.draw_from(() => rng.next())
    expect_poisson_steps(poisson, [typical, rng.below(1 << rng.below(62))])
  }
}

fn expect_binomial_steps(binomial: Binomial, counts: [Int]) {
  expect_steps(counts, n => binomial.mass(n), n => (binomial.cumulative(n), binomial.upper_tail(n)))
}

test "at the corners, a binomial's cumulative probability steps up by the mass" {
  for trials in [0, 1, 2, 499, 500, 999, 1000, most_trials] {
    for chance in [0.0, 5e-324, 1e-15, 5e-13, 0.5, 1.0 - 5e-13, 1.0.nextafter(0.0), 1.0] {
      expect_binomial_steps(Binomial(trials, chance), counts_around(F64(trials) * chance, trials))
    }
  }
}

test "any binomial's cumulative probability steps up by the mass" (seed: u64) {
  var rng = random.new(seed)
  for _ in 0..rounds {
    trials = any_trials(edit rng)
    chance = anywhere(edit rng, 5e-324, 1.0)
    binomial = Binomial(trials, if rng.chance(0.5) { chance } else { 1.0 - chance })
    typical = binomial.draw_from(() => rng.next())
    expect_binomial_steps(binomial, [typical, rng.below(trials + 1)])
  }
}
