// Holds the package to the errors that README.md documents, against values from mpmath.
import distributions { Beta, Binomial, Exponential, Gamma, Normal, Poisson }
import ./helpers { is_close }

const cases: [u8] = embed "reference/cases.txt"

fn whole(number: F64) -> Int { number.to_int() else panic("a count is a whole number") }

// Returns the density or mass at x, the cumulative probability there, and the upper tail.
fn evaluate(family: Str, first: F64, second: F64, x: F64) -> (F64, F64, F64) {
  match family {
    "normal" => {
      normal = Normal(first, second)
      (normal.density(x), normal.cumulative(x), normal.upper_tail(x))
    }
    "exponential" => {
      exponential = Exponential(first)
      (exponential.density(x), exponential.cumulative(x), exponential.upper_tail(x))
    }
    "gamma" => {
      gamma = Gamma(first, second)
      (gamma.density(x), gamma.cumulative(x), gamma.upper_tail(x))
    }
    "beta" => {
      beta = Beta(first, second)
      (beta.density(x), beta.cumulative(x), beta.upper_tail(x))
    }
    "poisson" => {
      poisson = Poisson(first)
      (poisson.mass(whole(x)), poisson.cumulative(whole(x)), poisson.upper_tail(whole(x)))
    }
    "binomial" => {
      binomial = Binomial(whole(first), second)
      (binomial.mass(whole(x)), binomial.cumulative(whole(x)), binomial.upper_tail(whole(x)))
    }
    else => panic("there's no family named {family}")
  }
}

fn keeps_its_digits(actual: F64, expected: F64) -> Bool {
  actual.is_near(expected, 1e-11 * max(expected, 1e-290))
}

fn meets_both_bounds(actual: F64, expected: F64) -> Bool {
  0.0 <= actual <= 1.0 and actual.is_near(expected, 1e-13) and keeps_its_digits(actual, expected)
}

// A distribution, a point, and the exact values there.
data Case { family: Text, first: F64, second: F64, x: F64, density: F64, below: F64, above: F64 }

fn parse_case(line: Str) -> Case {
  (family, rest) = line.cut(' ')
  numbers = (rest else "").words().filter_map(word => word.to_float())
  [first, second, x, density, below, above] = numbers else panic("a case has six numbers")
  Case { family, first, second, x, density, below, above }
}

fn all_cases() -> List<Case> { cases.utf8_lossy().lines().map(line => parse_case(line)) }

fn Case.is_accurate(self) -> Bool {
  (density, cumulative, upper_tail) = evaluate(@family, @first, @second, @x)
  keeps_its_digits(density, @density)
    and meets_both_bounds(cumulative, @below)
    and meets_both_bounds(upper_tail, @above)
}

test "densities, masses and both tails are within the documented errors" {
  expect all_cases().size >= 576
  expect all_cases().filter(case => not case.is_accurate()) == []
}

// Returns the quantile of p, and its upper quantile.
fn Case.quantiles(self, p: F64) -> (F64, F64) {
  match @family {
    "normal" => (Normal(@first, @second).quantile(p), Normal(@first, @second).upper_quantile(p))
    "exponential" => (Exponential(@first).quantile(p), Exponential(@first).upper_quantile(p))
    "gamma" => (Gamma(@first, @second).quantile(p), Gamma(@first, @second).upper_quantile(p))
    "beta" => (Beta(@first, @second).quantile(p), Beta(@first, @second).upper_quantile(p))
    "poisson" => (F64(Poisson(@first).quantile(p)), F64(Poisson(@first).upper_quantile(p)))
    "binomial" => {
      binomial = Binomial(whole(@first), @second)
      (F64(binomial.quantile(p)), F64(binomial.upper_quantile(p)))
    }
    else => panic("there's no family named {@family}")
  }
}

// A tail that is smaller than the exact one at x, by the documented error, has its quantile further
// out than x. One that is larger by as much has its quantile further in.
fn Case.is_between_quantiles(self) -> Bool {
  tail = min(@below, @above)
  error = 1e-10 * max(tail, 1e-290)
  (before, after) = (@x.nextafter(-F64.infinity()), @x.nextafter(F64.infinity()))
  is_lower = @below <= @above

  (lower, upper) = @quantiles(tail + error)
  if not (if is_lower { lower >= before } else { upper <= after }) { return false }
  if tail <= error { return true }

  (outer_lower, outer_upper) = @quantiles(tail - error)
  if is_lower { outer_lower <= after } else { outer_upper >= before }
}

test "quantiles are within the documented error" {
  expect all_cases().filter(case => not case.is_between_quantiles()) == []
}

test "an upper tail keeps its digits where 1 minus the cumulative probability has none" {
  expect is_close(Poisson(12.0).upper_tail(50), 5.6142173175667e-17, 1e-11)
  expect is_close(Poisson(12.0).upper_tail(60), 1.0140253500529e-23, 1e-11)
  expect is_close(Binomial(1000, 0.04).upper_tail(110), 1.7382103522584e-21, 1e-11)
  expect is_close(Normal(0.0, 1.0).upper_tail(9.0), 1.1285884059538e-19, 1e-11)
  expect is_close(Exponential(2.0).upper_tail(50.0), 3.7200759760208e-44, 1e-11)
  expect is_close(Beta(1e-20, 1.0).upper_tail(0.1), 2.302585092994e-20, 1e-11)
  expect is_close(Gamma(1e-20, 1.0).upper_tail(0.5), 5.5977359477616e-21, 1e-11)
}

test "a beta's tiny cumulative probability keeps its digits when the second shape is tiny" {
  expect is_close(Beta(1.0, 1e-20).cumulative(0.9), 2.302585092994e-20, 1e-11)
}
