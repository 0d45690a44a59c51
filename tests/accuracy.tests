// Holds the package to the errors that README.md documents, against values from mpmath.
import distributions { Beta, Binomial, Exponential, Gamma, Normal, Poisson }

const cases: [u8] = embed "reference/cases.txt"

fn whole(number: F64) -> Int { number.to_int() else panic("a count is a whole number") }

// Returns the density or mass at x, and the cumulative probability there.
fn evaluate(family: Str, first: F64, second: F64, x: F64) -> (F64, F64) {
  match family {
    "normal" => (Normal(first, second).density(x), Normal(first, second).cumulative(x))
    "exponential" => (Exponential(first).density(x), Exponential(first).cumulative(x))
    "gamma" => (Gamma(first, second).density(x), Gamma(first, second).cumulative(x))
    "beta" => (Beta(first, second).density(x), Beta(first, second).cumulative(x))
    "poisson" => (Poisson(first).mass(whole(x)), Poisson(first).cumulative(whole(x)))
    "binomial" => {
      binomial = Binomial(whole(first), second)
      (binomial.mass(whole(x)), binomial.cumulative(whole(x)))
    }
    else => panic("there's no family named {family}")
  }
}

fn keeps_its_digits(actual: F64, expected: F64) -> Bool {
  actual.is_near(expected, 1e-11 * max(expected, 1e-290))
}

fn is_accurate(line: Str) -> Bool {
  (family, rest) = line.cut(' ')
  numbers = (rest else "").words().filter_map(word => word.to_float())
  [first, second, x, density, cumulative] = numbers else panic("a case has five numbers")
  (actual_density, actual_cumulative) = evaluate(family, first, second, x)

  keeps_its_digits(actual_density, density)
    and actual_cumulative.is_near(cumulative, 1e-13)
    and keeps_its_digits(actual_cumulative, cumulative)
}

test "densities, masses and cumulative probabilities are within the documented errors" {
  text = cases.utf8_lossy()
  lines = text.lines()
  expect lines.size >= 471
  expect lines.filter(line => not is_accurate(line)) == []
}
