// Draws between two limits, with work that doesn't depend on how much probability they hold.
//
// Drawing again until a value is inside is quickest for wide limits, but could go on for ever with
// narrow or distant ones. So after a few tries, each attempt is an ordinary draw and then a
// candidate from an exponential curve that covers the distribution between the limits. Whichever is
// accepted follows the distribution there, and so a mixture of them does too.
import ../numerics/saddle_point { ln_poisson_term }
import ./bits { uniform }

// A normal draw was asked for between these limits, which are NaN, backwards or equal.
pub data InvalidLimits { low: F64, high: F64 }

InvalidLimits is Shown {
  fn text(self) -> Text { "there is nothing to draw from {@low} to {@high}" }
}

// A Poisson draw was asked for between these limits, which hold no count that can happen.
pub data InvalidCountLimits { low: Int, high: Int }

InvalidCountLimits is Shown {
  fn text(self) -> Text { "there is no count to draw from {@low} to {@high}" }
}

// The ordinary draws that make up the first attempt. A Poisson gets more, since its curve is
// slower. Limits that hold 90% of the probability get past them at most about once in 1000 draws.
pub const normal_tries = 3
pub const poisson_tries = 5

// Turns a word into a distance from 0 to width, whose density falls as e^(-rate * distance). Either
// may be infinite. Rounding can take the distance just past the width.
fn falling_distance(word: u64, rate: F64, width: F64) -> F64 {
  fall = rate * width
  if fall < F64.epsilon() { return uniform(word) * width }
  -(uniform(word) * (-fall).expm1()).log1p() / rate
}

// Makes one attempt at a normal value from low to high, by Robert's method with the curve cut off
// at the farther limit.
pub fn try_normal_curve(bits: fn() -> u64, mean: F64, deviation: F64, low: F64, high: F64) -> F64? {
  claim if result is some(x) { x.is_finite() and low <= x <= high }

  // The curve falls away from the nearer limit, which is `start` deviations past the mean.
  (near, direction) = if mean - low <= high - mean { (low, 1.0) } else { (high, -1.0) }
  start = direction * (near - mean) / deviation

  // Such limits hold the whole of the peak, which the curve fits badly and ordinary draws find.
  if start < -1.5 { return none }

  // The curve touches the density this many deviations past the limit, and has its slope there.
  width = high - low
  touch = min(2.0 / (start + (start * start + 4.0).sqrt()), 0.5 * width / deviation)

  // Measured in deviations, narrow limits could be 0 apart. The distance is added to the limit, and
  // not to the mean, so that it keeps its digits however far away the mean is.
  unit = min(deviation, width)
  distance = unit * falling_distance(bits(), (start + touch) * (unit / deviation), width / unit)
  x = near + direction * distance

  // The density divided by the curve is a bell around the point where they touch.
  miss = distance / deviation - touch
  is_under = uniform(bits()) < (-0.5 * miss * miss).exp()
  if is_under and low <= x <= high and x.is_finite() { x } else { none }
}

// Makes one attempt at a Poisson count from low to high, for a mean above 0.
//
// The curve changes by a factor of mean / touch from each count to the next. The masses divided by
// that are in proportion to those of a Poisson whose mean is `touch`, which lies between the
// limits. So nothing underflows or loses its digits, however unlikely the limits are.
pub fn try_poisson_curve(bits: fn() -> u64, mean: F64, low: Int, high: Int) -> Int? {
  require 0 <= low < high
  claim if result is some(count) { low <= count <= high }

  touch = poisson_touch(mean, F64(low), F64(high))
  is_falling = touch >= mean
  rate = ((touch - mean).abs() / min(touch, mean)).log1p()
  distance = falling_distance(bits(), rate, F64(high - low) + 1.0)
  steps = try distance.floor().to_int(0, high - low)
  count = if is_falling { low + steps } else { high - steps }

  ln_peak = ln_poisson_term(touch.floor(), touch, 1.0)
  if uniform(bits()).ln() <= ln_poisson_term(F64(count), touch, 1.0) - ln_peak {
    count
  } else {
    none
  }
}

// Any point above 0 would give exact draws. To waste few candidates, this is about their average:
// that of a curve that runs on for ever from the nearer limit, or else the middle of the limits.
fn poisson_touch(mean: F64, low: F64, high: F64) -> F64 {
  middle = 0.5 * (low + high)
  if middle >= mean {
    // This solves (touch - low) * (touch - mean) = mean.
    min(0.5 * (low + mean + ((low - mean) * (low - mean) + 4.0 * mean).sqrt()), middle)
  } else {
    // This solves (high - touch) * (mean - touch) = touch.
    root = ((mean - high) * (mean - high) + 2.0 * (mean + high) + 1.0).sqrt()
    max(2.0 * high * mean / (high + mean + 1.0 + root), middle)
  }
}
