// The regularized incomplete gamma and beta functions, which give four of the distributions their
// cumulative probabilities and upper tails. Each works out the tail that lies away from the peak,
// so that a tiny probability keeps its digits, and finds the other by subtracting it from 1.
import ./convergence { continued_fraction, did_not_converge, max_terms, negligible, tail_integral }
import ./saddle_point {
  binomial_gap, ln_bend, ln_binomial_term, ln_gamma_rise, ln_poisson_term, poisson_gap,
}

// Near the peak, the series and fractions need more terms as a shape grows. From here on the
// density is close enough to a bell curve to integrate at a fixed cost.
const large_shape = 500.0

// With a shape below this, even the tail that lies away from the peak can hold nearly everything,
// and subtracting it from 1 would leave few digits. Both tails then come from its logarithm.
const small_shape = 0.1

const ln_half = 0.5.ln()

// The probabilities on each side of a point. One is always found by subtracting the other from 1,
// so they agree on which side the median is. A search relies on that when it changes tails there.
pub type Tails { pub readonly below: F64, pub readonly above: F64 }
  claim (@below >= 0.5) == (@above <= 0.5) and (@below <= 0.5) == (@above >= 0.5)

pub fn Tails.from_below(below: F64) -> Tails {
  // The F64 just under 0.5 also leaves 0.5 above, and then the tails would disagree on the median.
  above = 1.0 - below
  Tails { below: if above == 0.5 { 0.5 } else { below }, above }
}

pub inline fn Tails.from_above(above: F64) -> Tails { Tails.from_below(above).mirrored() }

pub fn Tails.from_ln_below(ln_below: F64) -> Tails {
  if ln_below < ln_half { return Tails.from_below(ln_below.exp()) }
  Tails.from_above(-ln_below.expm1())
}

pub inline fn Tails.from_ln_above(ln_above: F64) -> Tails {
  Tails.from_ln_below(ln_above).mirrored()
}

// At a point that is NaN, both tails are NaN. The caller's own is passed along, as arithmetic
// would.
pub inline fn Tails.at_nan(nan: F64) -> Tails { Tails.from_below(nan) }

// Swaps the tails, for a distribution that is below its point just when another is above its own.
pub fn Tails.mirrored(self) -> Tails { Tails { below: @above, above: @below } }

// The tails of a gamma distribution, at a finite x that isn't negative.
pub fn gamma_tails(shape: F64, x: F64, scale: F64) -> Tails {
  gap = poisson_gap(shape, x, scale)
  if shape < small_shape and gap > -1.0 { return small_gamma_tails(shape, x, scale) }

  term = ln_poisson_term(shape, x, scale).exp()
  if term == 0.0 {
    return Tails.from_below(if gap > 0.0 { 0.0 } else { 1.0 })
  }

  if shape >= large_shape {
    power = shape - 1.0
    if gap > 1.0 {
      Tails.from_below(term * shape * tail_integral(gap - 1.0, power, s => power * ln_bend(-s)))
    } else {
      Tails.from_above(term * shape * tail_integral(1.0 - gap, power, s => power * ln_bend(s)))
    }
  } else if gap > -1.0 {
    Tails.from_below(term * gamma_series(shape, x / scale))
  } else {
    // This is Legendre's fraction.
    fraction = continued_fraction(1.0 - gap, n => (n * (shape - n), 2.0 * n + 1.0 - gap))
    Tails.from_above(term * shape / fraction)
  }
}

// Returns 1 + z / (shape + 1) + z^2 / ((shape + 1) * (shape + 2)) + …
fn gamma_series(shape: F64, z: F64) -> F64 {
  var term = 1.0, total = 1.0
  for n in 1..max_terms {
    term *= z / (shape + F64(n))
    total += term
    if term <= negligible * total { return total }
  }

  did_not_converge("the gamma series")
}

// The tails for a small shape, at an x below (shape + 1) * scale.
fn small_gamma_tails(shape: F64, x: F64, scale: F64) -> Tails {
  z = x / scale
  ln_z = if z >= F64.smallest_normal() { z.ln() } else { x.ln() - scale.ln() }
  Tails.from_ln_below(shape * ln_z - ln_gamma_rise(1.0, shape) + ln_power_series(shape, _ => -z))
}

// Returns ln(1 + shape * (c(1) / (shape + 1) + c(2) / (shape + 2) + …)), where c(n) is
// factor(1) * … * factor(n) / n!. This is what integrating a density term by term from 0 gives.
fn ln_power_series(shape: F64, factor: fn(F64) -> F64) -> F64 {
  var coefficient = 1.0, total = 0.0
  for n in 1..max_terms {
    coefficient *= factor(F64(n)) / F64(n)
    term = coefficient / (shape + F64(n))
    total += term
    if term.abs() <= negligible * total.abs() { return (shape * total).log1p() }
  }

  did_not_converge("the series for a small shape")
}

// The tails of a beta distribution with the shapes a and b, at an x from 0 to 1.
pub fn beta_tails(a: F64, b: F64, x: F64) -> Tails {
  y = 1.0 - x
  gap = binomial_gap(a, b, x)

  // The fraction and the series converge quickly below (a + 1) / (a + b + 2), and the integral
  // needs the density to fall away from x. Mirroring the distribution puts x on the right side for
  // each.
  is_large = min(a, b) >= large_shape
  turning_gap = if is_large { y - x } else { x - y }
  is_below_turn = gap > turning_gap
  if is_below_turn and a < small_shape { return small_beta_tails(a, b, x) }
  if not is_below_turn and b < small_shape { return small_beta_tails(b, a, y).mirrored() }

  term = ln_binomial_term(a, b, x).exp()
  if term == 0.0 {
    return Tails.from_below(if gap > 0.0 { 0.0 } else { 1.0 })
  }

  if is_below_turn {
    Tails.from_below(term * lower_beta_ratio(a, b, x, y, gap))
  } else {
    Tails.from_above(term * lower_beta_ratio(b, a, y, x, -gap))
  }
}

// The tails for a small a, at an x below (a + 1) / (a + b + 2).
fn small_beta_tails(a: F64, b: F64, x: F64) -> Tails {
  ln_first_term = a * x.ln() + ln_gamma_rise(b, a) - ln_gamma_rise(1.0, a)
  Tails.from_ln_below(ln_first_term + ln_power_series(a, n => (n - b) * x))
}

// Returns the tail below x, divided by the binomial term there.
fn lower_beta_ratio(a: F64, b: F64, x: F64, y: F64, gap: F64) -> F64 {
  share = b / (a + b)
  if min(a, b) >= large_shape {
    // The variable s stands for the point x - x * y * s.
    curvature = (a - 1.0) * y * y + (b - 1.0) * x * x
    area = tail_integral(
      gap + x - y,
      curvature,
      s => (a - 1.0) * ln_bend(-y * s) + (b - 1.0) * ln_bend(x * s),
    )
    return a * share * area
  }

  // This is DiDonato and Morris's fraction, divided by a so that a tiny one can't underflow. It
  // uses the gap wherever a large shape would cause cancellation.
  share / continued_fraction((gap + 1.0) / (a + 1.0), n => {
    width = a + (2.0 * n - 1.0)
    pull = n * (b - n) * x / width
    growth = if n == 1.0 { 1.0 } else { a + (n - 1.0) }
    numerator = growth * (a + b + (n - 1.0)) * x * pull / width
    (numerator, n + pull + (a + n) * (gap + 1.0 + n * (1.0 + y)) / (width + 2.0))
  })
}
