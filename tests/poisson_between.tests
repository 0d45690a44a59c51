// With uniform bits, a Poisson draw between limits succeeds, and follows the distribution there.
import distributions { Poisson }
import random
import ./fit { count_misfit, misfit_limit }
import ./helpers { anywhere, expect_good_fit, is_share, mean_words, sample_size, split_mix }

const most = Int.max_value()

// Expects these shares of the counts from `first` up, and no other count.
fn expect_shares(poisson: Poisson, low: Int, high: Int, first: Int, shares: [F64]) {
  var state: u64 = 2027, tally = List.filled(shares.size, 0)
  for _ in 0..sample_size {
    tally[poisson.draw_between(low, high, edit state, split_mix) - first] += 1
  }

  for at, share in shares { expect is_share(tally[at], share) }
}

test "a party's size is from 1 to 6" {
  expect_shares(Poisson(2.5), 1, 6, 1, [0.2271, 0.2838, 0.2365, 0.1478, 0.0739, 0.0308])
}

test "a negative low limit cuts nothing off a Poisson" {
  expect_shares(Poisson(2.5), each(-5, Int.min_value()), 3, 0, [0.1084, 0.2709, 0.3386, 0.2822])
}

// Expects the draws' distances above `origin` to follow these cumulative probabilities. An F64
// holds such a distance even where it can't hold the count.
fn expect_counts_follow(
  poisson: Poisson,
  low: Int,
  high: Int,
  origin: Int,
  cumulative: fn(Int) -> F64,
) {
  var rng = random.new(sample_size)
  distances = List.filled_by(
    sample_size,
    _ => F64(poisson.draw_between_from(low, high, () => rng.next()) - origin),
  )
  expect count_misfit(distances, cumulative) < misfit_limit
}

// The model multiplies each mass by mean / count to get the next, so it needs no tail and works
// where those underflow. The counts that it leaves out are far too rare to be drawn.
test "Poisson draws keep the counts' relative chances, however unlikely the limits are" {
  (mean, low, high, first) = each(
    (5e-324, 1, most, 1),
    (0.01, 1, 6, 1),
    (2.5, 0, 1, 0),
    (2.5, 2, 3, 2),
    (2.5, 3, most, 3),
    (2.5, 300, 400, 300),
    (9.9, 0, 8, 0),
    (10.0, 9, 11, 9),
    (100.0, 0, 5, 0),
    (1e4, 9000, 9030, 9000),
    (1e6, 0, 500_000, 499_970),
    (1e15, 10.pow(15) - 5, 10.pow(15) + 5, 10.pow(15) - 5),
    (1e15, 0, 10.pow(14), 10.pow(14) - 15),
    (1e15, 2 * 10.pow(15), most, 2 * 10.pow(15)),
    (1e15, 10.pow(16) + 1, most, 10.pow(16) + 1),
    (1e15, most - 1, most, most - 1),
  )
  var totals: List<F64> = [0.0], mass = 1.0
  for step in 0..=min(high - first, 50) {
    totals.push(totals[step] + mass)
    mass *= mean / (F64(first) + F64(step + 1))
  }

  whole = totals[totals.size - 1]
  expect_counts_follow(Poisson(mean), low, high, first, step => totals[step + 1] / whole)
}

test "with a large mean, Poisson draws follow the tails between the limits, on either side" {
  poisson = Poisson(each(2000.5, 1e15))
  (from, to) = each((-0.3, 0.4), (0.0, 40.0), (2.0, 3.0), (20.0, 40.0))
  at = [from, to, -to, -from].map(z => {
    (poisson.mean + z * poisson.mean.sqrt()).to_int() else panic("a count fits in an Int")
  })

  expect_good_fit(:poisson_between(poisson, at[0], at[1]))

  (before, up_to) = (poisson.cumulative(at[2] - 1), poisson.cumulative(at[3]))
  expect_counts_follow(
    poisson,
    at[2],
    at[3],
    0,
    k => (poisson.cumulative(k) - before) / (up_to - before),
  )
}

const corners = [Int.min_value(), 0, 1, 10, 10.pow(15), 1 << 53, most - 1, most]

test "between extreme limits, uniform bits always give a Poisson draw, in few words" {
  poisson = Poisson(each(5e-324, 1.0, 9.999, 10.0, 1e15))
  for at, low in corners {
    for high in corners[at + 1..] {
      expect mean_words((edit source) => {
        expect max(low, 0) <= poisson.draw_between_from(low, high, () => source.next()) <= high
      }) < 16.0
    }
  }
}

test "uniform bits give a Poisson draw for any mean and limits" (seed: u64) {
  var rng = random.new(seed)
  for _ in 0..2000 {
    poisson = Poisson(anywhere(edit rng, 5e-324, 1e15))
    low = rng.below(1 << rng.below(63))
    high = low + rng.below(1 << rng.below(63))
    expect low <= poisson.draw_between_from(low, high, () => rng.next()) <= high
  }
}
