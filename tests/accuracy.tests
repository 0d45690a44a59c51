// Holds the package to the errors that README.md documents, against values from mpmath.
import distributions { Beta, Binomial, Exponential, Gamma, Normal, Poisson }

const cases: [u8] = embed "reference/cases.txt"

fn whole(number: F64) -> Int { number.to_int() else panic("a count is a whole number") }

// Returns the density or mass at x, the cumulative probability there, and the upper tail.
fn evaluate(family: Str, first: F64, second: F64, x: F64) -> (F64, F64, F64) {
  match family {
    "normal" => {
      normal = Normal(first, second)
      (normal.density(x), normal.cumulative(x), normal.upper_tail(x))
    }
    "exponential" => {
      exponential = Exponential(first)
      (exponential.density(x), exponential.cumulative(x), exponential.upper_tail(x))
    }
    "gamma" => {
      gamma = Gamma(first, second)
      (gamma.density(x), gamma.cumulative(x), gamma.upper_tail(x))
    }
    "beta" => {
      beta = Beta(first, second)
      (beta.density(x), beta.cumulative(x), beta.upper_tail(x))
    }
    "poisson" => {
      poisson = Poisson(first)
      (poisson.mass(whole(x)), poisson.cumulative(whole(x)), poisson.upper_tail(whole(x)))
    }
    "binomial" => {
      binomial = Binomial(whole(first), second)
      (binomial.mass(whole(x)), binomial.cumulative(whole(x)), binomial.upper_tail(whole(x)))
    }
    else => panic("there's no family named {family}")
  }
}

fn keeps_its_digits(actual: F64, expected: F64) -> Bool {
  actual.is_near(expected, 1e-11 * max(expected, 1e-290))
}

fn meets_both_bounds(actual: F64, expected: F64) -> Bool {
  0.0 <= actual <= 1.0 and actual.is_near(expected, 1e-13) and keeps_its_digits(actual, expected)
}

fn is_accurate(line: Str) -> Bool {
  (family, rest) = line.cut(' ')
  numbers = (rest else "").words().filter_map(word => word.to_float())
  [first, second, x, density, below, above] = numbers else panic("a case has six numbers")
  (actual_density, cumulative, upper_tail) = evaluate(family, first, second, x)

  keeps_its_digits(actual_density, density)
    and meets_both_bounds(cumulative, below)
    and meets_both_bounds(upper_tail, above)
}

test "densities, masses and both tails are within the documented errors" {
  text = cases.utf8_lossy()
  lines = text.lines()
  expect lines.size >= 576
  expect lines.filter(line => not is_accurate(line)) == []
}
