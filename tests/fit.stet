// Measures how well a sample follows a distribution.
import random

// The misfit that a correct sampler stays under, for all but a rare seed.
pub const misfit_limit = 5.0

// Returns the largest distance, in standard errors, between where a draw ranks in a sample and
// where the cumulative probability says it should.
pub fn continuous_misfit<E>(
  size: Size,
  draw: fn(edit random.Rng) -> F64 fails E,
  cumulative: fn(F64) -> F64,
) -> F64 fails E {
  // A draw was rounded, so it stands for any number between the floats on either side of it.
  misfit(size, draw, x => {
    (cumulative(x.nextafter(-F64.infinity())), cumulative(x.nextafter(F64.infinity())))
  })
}

// The same, for a distribution of counts.
pub fn count_misfit<E>(
  size: Size,
  draw: fn(edit random.Rng) -> Int fails E,
  cumulative: fn(Int) -> F64,
) -> F64 fails E {
  misfit(
    size,
    (edit rng) => F64(draw(edit rng)),
    x => {
      count = x.to_int() else panic("a count is a whole number")
      (cumulative(count - 1), cumulative(count))
    },
  )
}

// `span` gives the cumulative probabilities just before and just after a draw.
fn misfit<E>(
  size: Size,
  draw: fn(edit random.Rng) -> F64 fails E,
  span: fn(F64) -> (F64, F64),
) -> F64 fails E {
  var rng = random.new(size)
  var sample = List.filled_by(size, _ => draw(edit rng).ordered_bits())
  sample.sort()

  var worst = 0.0
  for rank in ranks_to_check(size) {
    // Equal draws fill a run of ranks, and a bias shows at the ends of that run.
    drawn = sample[rank]
    first = sample.partition_point(other => other < drawn)
    last = sample.partition_point(other => other <= drawn) - 1
    (before, after) = span(F64.from_ordered_bits(drawn))
    worst =
      max(worst, max(standard_errors(before, first, size), -standard_errors(after, last, size)))
  }

  worst
}

// How far a probability is above the one that is expected for the draw with this rank.
fn standard_errors(probability: F64, rank: Int, size: Size) -> F64 {
  expected = F64(rank + 1) / F64(size + 1)
  (probability - expected) / (expected * (1.0 - expected) / F64(size)).sqrt()
}

// Every percentile, and ranks that reach far into both tails.
fn ranks_to_check(size: Size) -> List<Int> {
  var ranks = List.filled_by(99, percent => size * (percent + 1) / 100)
  var from_end = 50
  while from_end < size / 100 {
    ranks.extend([from_end, size - 1 - from_end])
    from_end *= 2
  }

  ranks
}
