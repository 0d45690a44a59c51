// With a small mean, each count owns a share of the words that is as wide as its mass. A sample
// can't show that for a rare count, so these tests try both ends of every share.
import distributions { Binomial, Poisson, TooManyRejections }
import ./helpers { Tape, word_at }

// The most that rounding may move the end of a share.
const margin = 4e-15

// `up_to(count)` is where that count's share should end.
fn expect_exact_shares<E>(up_to: fn(Int) -> F64, draw: fn(u64) -> Int fails E) fails E {
  var count = 0
  while up_to(count - 1) < 1.0 - margin {
    (first, last) = (up_to(count - 1) + margin, up_to(count) - margin)
    if first < last {
      expect draw(word_at(first)) == count and draw(word_at(last)) == count
    }

    count += 1
  }

  // So nearly no word is left over to be rejected.
  expect draw(word_at(1.0 - margin)) succeeds
}

test "every Poisson count has its exact share, far into the tail" {
  poisson = Poisson(each(1e-12, 0.001, 1.0, 5.5, 9.0, 10.0.nextafter(0.0)))
  expect_exact_shares(count => poisson.cumulative(count), word => poisson.draw_from(() => word))
}

test "every binomial count has its exact share, far into the tail" {
  (trials, chance) = each((1, 0.5), (12, 0.3), (19, 0.5), (99, 0.1), (10.pow(15), 9.99e-15))
  binomial = Binomial(trials, chance)
  expect_exact_shares(count => binomial.cumulative(count), word => binomial.draw_from(() => word))
}

test "if success is likelier, every count of failures has its exact share" {
  trials = each(1, 12, 39)
  (successes, failures) = (Binomial(trials, 0.75), Binomial(trials, 0.25))
  expect_exact_shares(
    count => failures.cumulative(count),
    word => trials - successes.draw_from(() => word),
  )
}

test "a word beyond the rounded sum of a Poisson's masses is rejected, and not made into a count" {
  poisson = Poisson(5.5)
  expect poisson.draw_from(() => u64.max_value()) fails TooManyRejections {}

  var tape = Tape.new([u64.max_value(), word_at(0.5)])
  expect poisson.draw_from(() => tape.next()) == 5
}

test "a word beyond the rounded sum of a binomial's masses is rejected, and not made into a count" {
  binomial = Binomial(12, 0.7)
  expect binomial.draw_from(() => u64.max_value()) fails TooManyRejections {}

  var tape = Tape.new([u64.max_value(), word_at(0.6)])
  expect binomial.draw_from(() => tape.next()) == 8
}
