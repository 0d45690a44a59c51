import random
import ../families/normal { Normal }
import ../families/poisson { Poisson }
import ./counts { Hat, large_mean }

const infinity = F64.infinity()

// The share of a curve's candidates that are rejected.
fn rejected_share(is_rejected: fn(edit random.Rng) -> Bool) -> F64 {
  size = 4000
  var rng = random.new(2027), rejected = 0
  for _ in 0..size { rejected += Int(is_rejected(edit rng)) }
  F64(rejected) / F64(size)
}

// `max_attempts` relies on this. An attempt is rejected if its ordinary draw and its curve both
// are.
test "between any limits, under 30% of a normal's attempts are rejected" {
  standard = Normal(0.0, 1.0)
  for low in List.filled_by(50, i => F64(i - 30) / 10.0) + [-infinity, -1.501, 5.0, 40.0, 1e9] {
    for width in [1e-6, 0.1, 0.5, 1.0, 1.5, 2.0, 2.5, 3.0, 3.003, 5.0, infinity] {
      high = if low == -infinity { width - 2.0 } else { low + width }

      // The ziggurat itself rejects under 1% of its attempts.
      found = 0.99 * (standard.cumulative(high) - standard.cumulative(low))
      curve = rejected_share((edit rng) => {
        try_normal_curve(() => rng.next(), 0.0, 1.0, low, high) is none
      })

      expect (1.0 - found) * curve < 0.3
    }
  }
}

test "between any limits, under 30% of a Poisson's attempts are rejected" {
  poisson = Poisson(each(1e-300, 0.1, 0.6, 1.0, 1.7, 2.5, 5.0, 9.9, 10.0, 30.5, 1e3, 1e15))
  accepted = if poisson.mean < large_mean {
    1.0
  } else {
    1.0 / Hat.for_poisson(poisson.mean).height
  }

  deviation = max(poisson.mean.sqrt(), 2.0)
  limits = [
    -1e9, -20.0, -5.0, -3.0, -2.0, -1.5, -1.0, -0.5, 0.0, 0.5, 1.0, 2.0, 3.0, 5.0, 20.0, 1e9,
  ].map(z => (poisson.mean + z * deviation).to_int_clamped(0))

  for low in limits {
    for high in limits + [low + 1, low + 2] {
      if high <= low { continue }

      found = accepted * (poisson.cumulative(high) - poisson.cumulative(low - 1))
      curve = rejected_share((edit rng) => {
        try_poisson_curve(() => rng.next(), poisson.mean, low, high) is none
      })

      expect (1.0 - found) * curve < 0.3
    }
  }
}
