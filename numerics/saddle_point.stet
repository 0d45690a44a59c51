// The Poisson and binomial terms that the gamma, beta, Poisson and binomial distributions are built
// from, in Loader's saddle-point form. Counts needn't be whole.
//
// The textbook formulas subtract logarithms that grow with the count, and at 1e15 no digit is left.
// Here those parts cancel on paper, and what remains depends on the gap between a count and its
// mean, which fused multiply-adds find without cancellation.
import math { tau }

// Returns ln(mean^count * e^-mean / count!), where the mean is x / scale.
pub fn ln_poisson_term(count: F64, x: F64, scale: F64) -> F64 {
  -factorial_remainder(count) - deviance(count, poisson_gap(count, x, scale), x, 1.0 / scale)
}

// Returns count - x / scale.
pub fn poisson_gap(count: F64, x: F64, scale: F64) -> F64 { count.mul_add(scale, -x) / scale }

// Returns ln((hits + misses)! / (hits! * misses!) * chance^hits * (1 - chance)^misses).
pub fn ln_binomial_term(hits: F64, misses: F64, chance: F64) -> F64 {
  total = hits + misses
  gap = binomial_gap(hits, misses, chance)
  remainder = factorial_remainder(total) - factorial_remainder(hits) - factorial_remainder(misses)
  remainder - deviance(hits, gap, chance, total) - deviance(misses, -gap, 1.0 - chance, total)
}

// Returns hits - (hits + misses) * chance.
pub fn binomial_gap(hits: F64, misses: F64, chance: F64) -> F64 {
  total = hits + misses
  lost_to_rounding = min(hits, misses) - (total - max(hits, misses))
  (-total).mul_add(chance, hits) - lost_to_rounding * chance
}

// The coefficients of 1 / n, 1 / n^3 and so on in Stirling's series.
const stirling_series = [
  1.0 / 12.0,
  -1.0 / 360.0,
  1.0 / 1260.0,
  -1.0 / 1680.0,
  1.0 / 1188.0,
  -691.0 / 360_360.0,
  1.0 / 156.0,
]

// Returns ln(n!) - (n ln n - n), which is about ln(2 pi n) / 2.
fn factorial_remainder(n: F64) -> F64 {
  if n == 0.0 { return 0.0 }
  if n < 10.0 { return (n + 1.0).ln_gamma() - n * (n.ln() - 1.0) }
  0.5 * (tau * n).ln() + polynomial(stirling_series, 1.0 / (n * n)) / n
}

// Returns ln(gamma(z + step) / gamma(z)), for a step below 1. The error shrinks with the step, even
// where z + step rounds to z.
pub fn ln_gamma_rise(z: F64, step: F64) -> F64 {
  // Stirling's series needs a start of at least 10. Moving up to one multiplies the ratio by
  // 1 + excess.
  var start = z, excess = 0.0
  for _ in 0..10 {
    if start >= 10.0 { break }
    excess += step / start * (1.0 + excess)
    start += 1.0
  }

  end = start + step
  leading = (end - 0.5) * (step / start).log1p() + step * (start.ln() - 1.0)
  leading - step / (start * end) * stirling_slope(1.0 / start, 1.0 / end) - excess.log1p()
}

// Returns (s(u) - s(v)) / (u - v) without subtracting, where s(1 / n) is Stirling's series.
fn stirling_slope(u: F64, v: F64) -> F64 {
  // These are the value at u * u, and the slope from there to v * v, of the series divided by u.
  var value = 0.0, slope = 0.0
  for coefficient in reverse stirling_series {
    slope = slope * v * v + value
    value = value * u * u + coefficient
  }

  value + v * (u + v) * slope
}

// Returns count * ln(count / mean) - gap, where the gap is count - mean. The mean comes as two
// factors because it can underflow or overflow when its logarithm still matters.
fn deviance(count: F64, gap: F64, x: F64, weight: F64) -> F64 {
  if count == 0.0 { return -gap }
  if -count < gap < 0.5 * count { return -count * ln_bend(-gap / count) }

  mean = x * weight
  ratio = mean / count
  is_in_range = min(mean, ratio) >= F64.smallest_normal() and ratio.is_finite()
  ln_ratio = if is_in_range { ratio.ln() } else { x.ln() + weight.ln() - count.ln() }
  -count * ln_ratio - gap
}

// The coefficients of r^3, r^5 and so on in the series for atanh(r). These are enough up to 1/3.
const atanh_series = List.filled_by(16, index => 1.0 / F64(2 * index + 3))

// Returns ln(1 + t) - t, accurately even when t is near 0.
pub fn ln_bend(t: F64) -> F64 {
  if not (-0.5 <= t <= 1.0) { return t.log1p() - t }

  // ln(1 + t) is 2 atanh(r), and 2r - t is -rt.
  r = t / (2.0 + t)
  r * (2.0 * r * r * polynomial(atanh_series, r * r) - t)
}

inline fn polynomial(coefficients: [F64], x: F64) -> F64 {
  var total = 0.0
  for coefficient in reverse coefficients { total = total * x + coefficient }
  total
}
