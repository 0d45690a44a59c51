// Continued fractions and integrals, each to about the precision of an F64 and in bounded work.
import math { pi }

// The slowest series or fraction in this package needs fewer than 300 terms.
pub const max_terms = 1000

pub fn did_not_converge(what: Str) -> never { panic("{what} didn't converge") }

// A term that is this small a part of its sum no longer changes it.
pub const negligible = F64.epsilon() / 8.0

// Returns first + a1 / (b1 + a2 / (b2 + …)), where term(n) is (an, bn). Steed's method adds up the
// differences between successive values, which shrink to nothing even when they're rounded.
pub fn continued_fraction(first: F64, term: fn(F64) -> (F64, F64)) -> F64 {
  (first_numerator, first_denominator) = term(1.0)
  var ratio = 1.0 / first_denominator
  var difference = first_numerator * ratio
  var value = first + difference

  for n in 2..max_terms {
    if difference.abs() <= negligible * value.abs() { return value }

    (numerator, denominator) = term(F64(n))
    next_ratio = 1.0 / (denominator + numerator * ratio)
    difference *= -numerator * ratio * next_ratio
    ratio = next_ratio
    value += difference
  }

  did_not_converge("a continued fraction")
}

// An integrand is followed until its logarithm has fallen by about this much.
const depth = 50.0

// Integrates e^(bend(s) - slope * s) from 0 to infinity, where bend(s) is close to
// -curvature * s^2 / 2 for as long as the integrand matters.
pub fn tail_integral(slope: F64, curvature: F64, bend: fn(F64) -> F64) -> F64 {
  reach = 2.0 * depth / (slope + (slope * slope + 2.0 * depth * curvature).sqrt())
  var total = 0.0
  for node in nodes {
    s = reach * node.position
    total += node.weight * (bend(s) - slope * s).exp()
  }

  reach * total
}

// A point of the Gauss-Legendre rule for the interval from 0 to 1.
data Node { position: F64, weight: F64 }

const node_count = 32
const nodes = List.filled_by(node_count, index => find_node(index))

// Finds a root of the Legendre polynomial by Newton's method, from the usual estimate.
fn find_node(index: Int) -> Node {
  var x = (pi * (F64(index) + 0.75) / (F64(node_count) + 0.5)).cos()
  for _ in 0..6 {
    (value, slope) = legendre(x)
    x -= value / slope
  }

  (_, final_slope) = legendre(x)
  Node {
    position: 0.5 * (1.0 - x),
    weight: 1.0 / ((1.0 - x) * (1.0 + x) * final_slope * final_slope),
  }
}

// Returns the value and the slope at x of the Legendre polynomial whose degree is node_count.
fn legendre(x: F64) -> (F64, F64) {
  var previous = 1.0, value = x
  for degree in 2..=node_count {
    n = F64(degree)
    (previous, value) = (value, ((2.0 * n - 1.0) * x * value - (n - 1.0) * previous) / n)
  }

  (value, F64(node_count) * (previous - x * value) / ((1.0 - x) * (1.0 + x)))
}
