// Draws between two limits, with work that doesn't depend on how much probability they hold.
//
// Drawing again until a value is inside is quickest for wide limits, but could go on for ever with
// narrow or distant ones. So an attempt ends with a candidate from an exponential curve that covers
// the distribution between the limits. Whichever of the two is accepted follows the distribution
// there, and so a mixture of them does too.
import ./bits { uniform }

// The ordinary draws that an attempt begins with. With this many, limits that hold 90% of the
// probability need the curve once in 1000 draws.
pub const ordinary_tries = 3

// Turns a word into a distance from 0 to width, whose density falls as e^(-rate * distance). Either
// may be infinite. Rounding can take the distance just past the width.
fn falling_distance(word: u64, rate: F64, width: F64) -> F64 {
  fall = rate * width
  if fall < F64.epsilon() { return uniform(word) * width }
  -(uniform(word) * (-fall).expm1()).log1p() / rate
}

// Makes one attempt at a normal value from low to high, by Robert's method with the curve cut off
// at the farther limit.
pub fn try_normal_curve(bits: fn() -> u64, mean: F64, deviation: F64, low: F64, high: F64) -> F64? {
  // The curve falls away from the nearer limit, which is `start` deviations past the mean.
  (near, direction) = if mean - low <= high - mean { (low, 1.0) } else { (high, -1.0) }
  start = direction * (near - mean) / deviation

  // Such limits hold the whole of the peak, which the curve fits badly and ordinary draws find.
  if start < -1.0 { return none }

  // The curve touches the density this many deviations past the limit, and has its slope there.
  width = high - low
  touch = min(2.0 / (start + (start * start + 4.0).sqrt()), 0.5 * width / deviation)

  // Measured in deviations, narrow limits could be 0 apart. The distance is added to the limit, and
  // not to the mean, so that it keeps its digits however far away the mean is.
  unit = min(deviation, width)
  distance = unit * falling_distance(bits(), (start + touch) * (unit / deviation), width / unit)
  x = near + direction * distance

  // The density divided by the curve is a bell around the point where they touch.
  miss = distance / deviation - touch
  is_under = uniform(bits()) < (-0.5 * miss * miss).exp()
  if is_under and low <= x <= high and x.is_finite() { x } else { none }
}
