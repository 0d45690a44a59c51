// With uniform bits, a normal draw between limits succeeds, and follows the distribution there.
import distributions { Normal }
import random
import ./fit { continuous_misfit, misfit_limit }
import ./helpers { anywhere, expect_good_fit, is_share, mean_words, sample_size, split_mix }

const infinity = F64.infinity()

fn sample(normal: Normal, low: F64, high: F64) -> List<F64> {
  var state: u64 = 2027
  draws: List<F64> =
    List.filled_by(sample_size, _ => F64(normal.draw_between(low, high, edit state, split_mix)))
  expect draws.all(x => low <= x <= high)
  draws
}

fn mean(draws: [F64]) -> F64 { draws.sum() / F64(draws.size) }

// Each mean may be off by about four standard errors.
test "a service time is never negative, and doesn't pile up at 0" {
  draws = sample(Normal(5.0, 3.0), 0.0, infinity)
  expect mean(draws).is_near(5.313, 0.025)
  expect is_share(draws.count(x => x <= 1.0), 0.0456)
}

test "a standard normal has the right mean and share between two limits, and between none" {
  (low, high, expected, share) = each((-1.0, 2.0, 0.2296, 0.417), (-infinity, infinity, 0.0, 0.5))
  draws = sample(Normal(0.0, 1.0), low, high)
  expect mean(draws).is_near(expected, 0.009)
  expect is_share(draws.count(x => x <= 0.0), share)
}

// Expects draws between the limits to follow these cumulative probabilities.
fn expect_values_follow(normal: Normal, low: F64, high: F64, cumulative: fn(F64) -> F64) {
  var rng = random.new(sample_size)
  draws =
    List.filled_by(sample_size, _ => F64(normal.draw_between_from(low, high, () => rng.next())))
  expect continuous_misfit(draws, cumulative) < misfit_limit
}

test "normal draws follow the distribution between wide, narrow and distant limits, on either side" {
  (from, to) = each(
    (-1.01, 1.5),
    (-0.99, infinity),
    (-0.9, 0.9),
    (-0.1, 0.4),
    (0.0, infinity),
    (1.0, 1.000001),
    (2.0, 3.0),
    (6.0, infinity),
    (35.0, 35.05),
  )
  normal = Normal(5.0, 3.0)
  expect_good_fit(:normal_between(normal, 5.0 + 3.0 * from, 5.0 + 3.0 * to))

  (left, right) = (5.0 - 3.0 * to, 5.0 - 3.0 * from)
  (before, up_to) = (normal.cumulative(left), normal.cumulative(right))
  expect_values_follow(normal, left, right, x => (normal.cumulative(x) - before) / (up_to - before))
}

// At z deviations from the mean, the tail falls by a factor of e in every 1 / z deviations.
test "where a normal's tail underflows, draws fall away from the limit exponentially" {
  (gap, deviation) = each((1e4, 1.0), (1e20, 1.0), (1e290, 1e100), (1e290, 1e-10))
  scale = deviation * (deviation / gap)
  expect_values_follow(Normal(-gap, deviation), 0.0, infinity, x => -(-x / scale).expm1())
  expect_values_follow(
    Normal(gap, deviation),
    -scale,
    0.0,
    x => (x / scale + 1.0).expm1() / 1.0.expm1(),
  )
}

test "limits that are too close for a normal's density to change give uniform draws" {
  normal = each(Normal(5.0, 3.0), Normal(0.0, 1e290), Normal(-1e290, 1e290))
  width = each(1e-20, 1e-300)
  expect_values_follow(normal, 0.0, width, x => x / width)
}

test "values from outside don't round to a limit and pile up there" {
  // The F64s here are 2 apart, so the low limit stands for 0 to 1 deviations, out of 0 to 2.
  draws = sample(Normal(1e16, 1.0), 1e16, 1e16 + 2.0)
  expect is_share(draws.count(x => x == 1e16), 0.7152)
  expect is_share(sample(Normal(0.0, 1.0), 0.0, 5e-324).count(x => x == 0.0), 0.5)
}

const corners = [
  -infinity,
  F64.min_value(),
  -1e290,
  -1.0,
  0.0,
  5e-324,
  1e290,
  F64.max_value(),
  infinity,
]

test "between extreme limits, uniform bits always give a normal draw, in few words" {
  normal = Normal(each(-1e290, 0.0, 1e290), each(1e-290, 1.0, 1e290))
  for at, low in corners {
    for high in corners[at + 1..] {
      expect mean_words((edit source) => {
        expect low <= normal.draw_between_from(low, high, () => source.next()) <= high
      }) < 7.0
    }
  }
}

test "uniform bits give a normal draw for any parameters and limits" (seed: u64) {
  var rng = random.new(seed)
  for _ in 0..2000 {
    normal = Normal(with_any_sign(edit rng, 1e290), anywhere(edit rng, 1e-290, 1e290))
    low = with_any_sign(edit rng, 1e308)
    high = max(low + anywhere(edit rng, 5e-324, 1e308), low.nextafter(infinity))
    expect low <= normal.draw_between_from(low, high, () => rng.next()) <= high
  }
}

fn with_any_sign(edit rng: random.Rng, most: F64) -> F64 {
  anywhere(edit rng, 5e-324, most) * if rng.chance(0.5) { 1.0 } else { -1.0 }
}
