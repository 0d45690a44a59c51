// Random parameters never land on the end of a range, or where one method takes over from another.
// These tests try every combination of those, at the points where a series is slowest to converge.
import distributions { Beta, Binomial, Gamma, Poisson }

const shapes = [
  1e-300,
  1e-17,
  0.01,
  0.1.nextafter(0.0),
  0.1,
  0.5,
  1.0,
  2.0,
  10.0,
  500.0.nextafter(0.0),
  500.0,
  1e8,
  1e15,
]

// The floats at and next to each of these points, in order.
fn around(points: [F64]) -> List<F64> {
  points.flat_map(x => [x.nextafter(-F64.infinity()), x, x.nextafter(F64.infinity())]).sorted()
}

fn expect_rising(probabilities: [F64]) {
  expect probabilities.all(probability => 0.0 <= probability <= 1.0)
  for i in 1..probabilities.size { expect probabilities[i - 1] <= probabilities[i] + 2e-13 }
}

fn is_the_rest(upper_tail: F64, cumulative: F64) -> Bool {
  0.0 <= upper_tail <= 1.0 and (cumulative + upper_tail).is_near(1.0, 1e-15)
}

test "a gamma's probabilities rise from 0 to 1" {
  for shape in shapes {
    for scale in [1e-290, 1.0, 1e290] {
      gamma = Gamma(shape, scale)
      near_peak = [shape - 1.0, shape, shape + 1.0, 2.0 * shape].map(z => z * scale)
      points = around(near_peak + [0.0, F64.smallest_normal(), 1.0, F64.max_value()])
      expect points.all(x => gamma.density(x) >= 0.0)
      expect_rising(points.map(x => gamma.cumulative(x)))
      expect points.all(x => is_the_rest(gamma.upper_tail(x), gamma.cumulative(x)))
    }
  }
}

fn beta_points(a: F64, b: F64) -> List<F64> {
  near_peak = [a / (a + b), (a + 1.0) / (a + b + 2.0), (a - 1.0) / max(a + b - 2.0, 1.0)]
  around(near_peak + [0.0, F64.smallest_normal(), F64.epsilon(), 0.5, 1.0])
}

test "a beta's probabilities rise from 0 to 1" {
  for a in shapes {
    for b in shapes {
      beta = Beta(a, b)
      expect beta_points(a, b).all(x => beta.density(x) >= 0.0)
      expect_rising(beta_points(a, b).map(x => beta.cumulative(x)))
      expect beta_points(a, b).all(x => is_the_rest(beta.upper_tail(x), beta.cumulative(x)))
    }
  }
}

test "swapping a beta's shapes mirrors it" {
  for a in shapes {
    for b in shapes {
      for point in beta_points(a, b) {
        // These two add up to exactly 1.
        y = 1.0 - point
        x = 1.0 - y
        expect (Beta(a, b).cumulative(x) + Beta(b, a).cumulative(y)).is_near(1.0, 2e-13)
      }
    }
  }
}

fn counts_around(mean: F64, last: Int) -> List<Int> {
  middle = mean.to_int() else panic("a mean is at most 1e15")
  [0, 1, 498, 499, 500, middle - 1, middle, middle + 1, last - 500, last - 499, last - 1, last]
}

test "a Poisson's cumulative probability steps up by the mass" {
  for mean in shapes.list() + [0.0, 5e-324] {
    poisson = Poisson(mean)
    for count in counts_around(mean, Int.max_value()) {
      step = poisson.cumulative(count) - poisson.cumulative(count - 1)
      expect step.is_near(poisson.mass(count), 1e-13)
      expect is_the_rest(poisson.upper_tail(count), poisson.cumulative(count))
    }
  }
}

test "a binomial's cumulative probability steps up by the mass" {
  for trials in [0, 1, 2, 499, 500, 999, 1000, 10.pow(15)] {
    for chance in [0.0, 5e-324, 1e-15, 5e-13, 0.5, 1.0 - 5e-13, 1.0.nextafter(0.0), 1.0] {
      binomial = Binomial(trials, chance)
      for count in counts_around(F64(trials) * chance, trials) {
        step = binomial.cumulative(count) - binomial.cumulative(count - 1)
        expect step.is_near(binomial.mass(count), 1e-13)
        expect is_the_rest(binomial.upper_tail(count), binomial.cumulative(count))
      }
    }
  }
}
