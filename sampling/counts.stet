// The two methods that the Poisson and binomial distributions share: inversion for a small mean,
// and Hörmann's transformed rejection for any other.
import ../numerics/saddle_point { ln_binomial_term }
import ./bits { uniform }

// Inversion takes about one step for each unit of the mean, and the hats only fit from here up.
pub const large_mean = 10.0

// How a distribution's counts are drawn. Inversion starts from the mass at 0.
pub type Method = inversion(F64) | rejection(Hat)

pub fn Method.for_poisson(mean: F64) -> Method {
  if mean >= large_mean { return :rejection(Hat.for_poisson(mean)) }
  :inversion((-mean).exp())
}

// The chance has to be at most 1/2.
pub fn Method.for_binomial(trials: F64, chance: F64) -> Method {
  if trials * chance >= large_mean { return :rejection(Hat.for_binomial(trials, chance)) }
  :inversion((trials * (-chance).log1p()).exp())
}

// With a small mean, the chance of a larger count is below 1e-30, which no uniform number resolves.
const max_inverted_count = 64

// Makes one attempt to find the count whose share of the unit interval holds a uniform number.
// growth(k) is the mass at k + 1, divided by the mass at k.
pub fn try_inversion(word: u64, mass_at_zero: F64, last: Int, growth: fn(F64) -> F64) -> Int? {
  claim if result is some(count) { 0 <= count <= last }

  var left = uniform(word), mass = mass_at_zero
  for count in 0..=min(last, max_inverted_count) {
    if left < mass { return count }
    left -= mass
    mass *= growth(F64(count))
  }

  // Once they're rounded, the masses can add up to slightly less than 1.
  none
}

// Whether the latest attempt by one of the two methods was accepted, and gave this count.
pub spec fn was_accepted(count: Int) -> Bool {
  last try_inversion returned some(count) or last Hat.try_draw returned some(count)
}

// A curve that lies above a distribution's masses. A uniform u from -1/2 to 1/2 becomes the
// candidate floor(whole + offset + (2a / (1/2 - |u|) + b) * u). The names a and b are Hörmann's.
pub data Hat {
  // The center is kept in two parts, because a large F64 has too few bits left for the fraction.
  whole: F64,
  offset: F64,
  a: F64,
  b: F64,
  // Scales the candidates' density to lie above the masses.
  height: F64,
  // The least chance that a candidate from the core is accepted.
  squeeze: F64,
}

// The core is the values of u that are at most this far from 0.
const core = 0.43

// Makes one attempt at a count from 0 to last.
pub fn Hat.try_draw(self, bits: fn() -> u64, last: Int, ln_mass: fn(F64) -> F64) -> Int? {
  require last >= 0
  claim if result is some(count) { 0 <= count <= last }

  u = uniform(bits()) - 0.5
  level = uniform(bits())
  candidate = @candidate(u)
  count = try candidate.to_int(0, last)
  if u.abs() <= core and level <= @squeeze { return count }
  if (level * @height_at(u)).ln() <= ln_mass(candidate) { count } else { none }
}

fn Hat.candidate(self, u: F64) -> F64 {
  @whole + (@offset + (2.0 * @a / (0.5 - u.abs()) + @b) * u).floor()
}

fn Hat.height_at(self, u: F64) -> F64 {
  to_end = 0.5 - u.abs()
  @height / (@a / (to_end * to_end) + @b)
}

// The hat of the algorithm PTRS, for a Poisson distribution with a large mean.
pub fn Hat.for_poisson(mean: F64) -> Hat {
  b = 0.931 + 2.53 * mean.sqrt()
  Hat {
    whole: mean.floor(),
    // The widely copied offset of 0.43 lets some masses stick out of the hat, by up to 0.6%.
    offset: mean - mean.floor() + 0.445,
    a: -0.059 + 0.02483 * b,
    b,
    height: 1.1239 + 1.1328 / (b - 3.4),
    squeeze: 0.9277 - 3.6224 / (b - 2.0),
  }
}

// The hat of the algorithm BTRS, for a binomial distribution with a large mean and a chance that is
// at most 1/2.
pub fn Hat.for_binomial(trials: F64, chance: F64) -> Hat {
  whole = (trials * chance).floor()
  deviation = (trials * chance * (1.0 - chance)).sqrt()
  mode = ((trials + 1.0) * chance).floor()
  b = 1.15 + 2.53 * deviation
  Hat {
    whole,
    offset: trials.mul_add(chance, -whole) + 0.5,
    a: -0.0873 + 0.0248 * b + 0.01 * chance,
    b,
    height: (2.83 + 5.1 / b) * deviation * ln_binomial_term(mode, trials - mode, chance).exp(),
    squeeze: 0.92 - 4.2 / b,
  }
}
