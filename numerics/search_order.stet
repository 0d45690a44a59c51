// Proves that quantiles come out in the order of their probabilities.
part of search

// Where a bisection ends, in a form that a proof can follow one step at a time.
pub spec fn bisected<D: Searchable>(distribution: D, goal: Goal, low: Int, high: Int) -> Int {
  claim if low <= high { low <= result <= high }
  decreases high - low

  if low >= high { return low }
  middle = halfway(low, high)
  if goal.is_met_by(distribution.tails_at(middle)) {
    bisected(distribution, goal, low, middle)
  } else {
    bisected(distribution, goal, middle + 1, high)
  }
}

// Whether any tails that meet the later goal also meet this one.
pub spec fn Goal.comes_before(self, later: Goal) -> Bool {
  match (self, later) {
    (:below(p), :below(q)) => p <= q
    (:above(p), :above(q)) => p >= q
    (:below(p), :above(q)) => p <= 0.5 and q <= 0.5
    (:above(p), :below(q)) => p >= 0.5 and q >= 0.5
  }
}

// This asks nothing of the tails, so it holds however they waver.
pub proof fn bisection_keeps_order<D: Searchable>(
  distribution: D,
  earlier: Goal,
  later: Goal,
  low: Int,
  high: Int,
) {
  claim if earlier.comes_before(later) {
    bisected(distribution, earlier, low, high) <= bisected(distribution, later, low, high)
  }

  decreases high - low

  if low < high {
    middle = halfway(low, high)
    bisection_keeps_order(distribution, earlier, later, low, middle)
    bisection_keeps_order(distribution, earlier, later, middle + 1, high)
  }
}

// The same for the quantiles of a distribution whose counts are from 0 to last.
pub proof fn counts_keep_order<D: Searchable>(distribution: D, p: F64, q: F64, last: Int) {
  require 0.0 < p <= q < 1.0
  claim bisected(distribution, :below(p), 0, last) <= bisected(distribution, :below(q), 0, last)
  claim bisected(distribution, :above(q), 0, last) <= bisected(distribution, :above(p), 0, last)
  claim if p <= 0.5 {
    bisected(distribution, :below(p), 0, last) <= bisected(distribution, :above(p), 0, last)
  }

  bisection_keeps_order(distribution, :below(p), :below(q), 0, last)
  bisection_keeps_order(distribution, :above(q), :above(p), 0, last)
  bisection_keeps_order(distribution, :below(p), :above(p), 0, last)
}

// The same for the quantiles of a continuous distribution.
pub proof fn numbers_keep_order<D: Searchable>(
  distribution: D,
  p: F64,
  q: F64,
  first: F64,
  last: F64,
) {
  require 0.0 < p <= q < 1.0

  spec low = position_of(first)
  spec high = position_of(last)
  claim bisected(distribution, Goal.for_quantile(p), low, high)
    <= bisected(distribution, Goal.for_quantile(q), low, high)
  claim bisected(distribution, Goal.for_upper_quantile(q), low, high)
    <= bisected(distribution, Goal.for_upper_quantile(p), low, high)
  claim if p <= 0.5 {
    bisected(distribution, Goal.for_quantile(p), low, high)
      <= bisected(distribution, Goal.for_upper_quantile(p), low, high)
  }

  prove 1.0 - q <= 1.0 - p
  bisection_keeps_order(distribution, Goal.for_quantile(p), Goal.for_quantile(q), low, high)
  bisection_keeps_order(
    distribution,
    Goal.for_upper_quantile(q),
    Goal.for_upper_quantile(p),
    low,
    high,
  )
  bisection_keeps_order(distribution, Goal.for_quantile(p), Goal.for_upper_quantile(p), low, high)
}
