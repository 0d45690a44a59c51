// With a large mean, a count is drawn by rejection. No sample would show that a far tail was cut
// off, so these tests look for the least and the greatest counts that any bits give.
import distributions { Binomial, Poisson }
import ./helpers { Tape, word_at }

fn expect_full_reach<E>(draw: fn(edit Tape) -> Int fails E, cumulative: fn(Int) -> F64) fails E {
  var least = Int.max_value(), greatest = 0
  for step in 0..1000 {
    to_end = 0.05 * 0.995.powi(step)
    for fraction in [to_end, 1.0 - to_end] {
      // The first candidate gets the lowest level, and if it's rejected, a central one follows.
      var tape = Tape.new([word_at(fraction), 0, word_at(0.5), 0])
      count = draw(edit tape)
      least = min(least, count)
      greatest = max(greatest, count)
    }
  }

  expect cumulative(least - 1) < 1e-15 and cumulative(greatest) > 1.0 - 1e-15
}

test "Poisson draws reach to within 1e-15 of both ends" {
  poisson = Poisson(each(10.0, 39.0, 1e6, 1e15))
  expect_full_reach(
    (edit tape) => poisson.draw_from(() => tape.next()),
    count => poisson.cumulative(count),
  )
}

test "binomial draws reach to within 1e-15 of both ends" {
  (trials, probability) =
    each((20, 0.5), (40, 0.75), (1000, 0.039), (10.pow(15), 2e-14), (10.pow(15), 0.5))
  binomial = Binomial(trials, probability)
  expect_full_reach(
    (edit tape) => binomial.draw_from(() => tape.next()),
    count => binomial.cumulative(count),
  )
}
