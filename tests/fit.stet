// Measures how well a sample follows a distribution.

// The misfit that a correct sampler stays under, for all but a rare seed.
pub const misfit_limit = 5.0

// Returns the largest distance, in standard errors, between where a draw ranks in a sample and
// where the cumulative probability says it should.
pub fn continuous_misfit(sample: [F64], cumulative: fn(F64) -> F64) -> F64 {
  // A draw was rounded, so it stands for any number between the floats on either side of it.
  worst_rank_error(sample, x => {
    (cumulative(x.nextafter(-F64.infinity())), cumulative(x.nextafter(F64.infinity())))
  })
}

// The same, for a sample of whole numbers.
pub fn count_misfit(sample: [F64], cumulative: fn(Int) -> F64) -> F64 {
  worst_rank_error(sample, x => {
    count = x.to_int() else panic("a count is a whole number")
    (cumulative(count - 1), cumulative(count))
  })
}

// `span` gives the cumulative probabilities just before and just after a draw.
fn worst_rank_error(sample: [F64], span: fn(F64) -> (F64, F64)) -> F64 {
  size = sample.size
  var ranked = sample.map(x => x.ordered_bits())
  ranked.sort()

  var worst = 0.0
  for rank in ranks_to_check(size) {
    // Equal draws fill a run of ranks, and a bias shows at the ends of that run.
    drawn = ranked[rank]
    first = ranked.partition_point(other => other < drawn)
    last = ranked.partition_point(other => other <= drawn) - 1
    (before, after) = span(F64.from_ordered_bits(drawn))
    worst =
      max(worst, max(standard_errors(before, first, size), -standard_errors(after, last, size)))
  }

  worst
}

// How far a probability is above the one that is expected for the draw with this rank.
fn standard_errors(probability: F64, rank: Int, size: Size) -> F64 {
  expected = F64(rank + 1) / F64(size + 1)
  (probability - expected) / (expected * (1.0 - expected) / F64(size)).sqrt()
}

// Every percentile, and ranks that reach far into both tails.
fn ranks_to_check(size: Size) -> List<Int> {
  var ranks = List.filled_by(99, percent => size * (percent + 1) / 100)
  var from_end = 50
  while from_end < size / 100 {
    ranks.extend([from_end, size - 1 - from_end])
    from_end *= 2
  }

  ranks
}
