// Finds a quantile by bisection.
//
// Rounding makes a computed tail waver, so a search that began from an estimate could put two close
// quantiles in the wrong order. This one always begins from the same range. Two searches then try
// the same points until they disagree, and from there each keeps to its own side of that point.
part search_order

import ./tails { Tails }

// A quantile was asked for with this probability, which isn't strictly between 0 and 1.
pub data InvalidProbability { value: F64 }

InvalidProbability is Shown {
  fn text(self) -> Text {
    "a quantile's probability must be above 0 and below 1, but it is {@value}"
  }
}

pub fn check_probability(p: F64) fails InvalidProbability {
  if not (0.0 < p < 1.0) { fail InvalidProbability { value: p } }
}

// A distribution whose values have positions, in the same order as the values.
pub trait Searchable { tails_at(self, position: Int) -> Tails }

// A count is its own position. The F64s are numbered in order, from -0 at -1 and 0 at 0.
fn position_of(x: F64) -> Int { Int(i128(x.ordered_bits()) + Int.min_value()) }

pub fn number_at(position: Int) -> F64 {
  F64.from_ordered_bits(u64(i128(position) - Int.min_value()))
}

// What a quantile has to reach: at least this probability below it, or at most this much above.
pub type Goal = below(F64) | above(F64)

// These two name the smaller tail, which is the one that has all its digits. From 0.5 up, 1 - p is
// exact.
pub fn Goal.for_quantile(p: F64) -> Goal {
  if p <= 0.5 { :below(p) } else { :above(1.0 - p) }
}

pub fn Goal.for_upper_quantile(p: F64) -> Goal {
  if p < 0.5 { :above(p) } else { :below(1.0 - p) }
}

pub fn Goal.is_met_by(self, tails: Tails) -> Bool {
  match self {
    :below(p) => tails.below >= p
    :above(p) => tails.above <= p
  }
}

// These two say, for claims, whether a point with these tails is at or past the quantile of p, and
// the upper quantile. They're written apart from Goal, so that a slip there can't hide in both.
pub spec fn is_past_quantile(tails: Tails, p: F64) -> Bool {
  if p > 0.5 { tails.above <= 1.0 - p } else { tails.below >= p }
}

pub spec fn is_past_upper_quantile(tails: Tails, p: F64) -> Bool {
  if p >= 0.5 { tails.below >= 1.0 - p } else { tails.above <= p }
}

// The F64 before a finite x, where -0 comes before 0.
pub fn just_before(x: F64) -> F64 { F64.from_ordered_bits(x.ordered_bits() -% 1) }

// This is the only place where a search works out a probability, so its calls count the work.
pub fn reaches<D: Searchable>(distribution: D, position: Int, goal: Goal) -> Bool {
  goal.is_met_by(distribution.tails_at(position))
}

// Returns the position at which the goal comes to be reached, or `last` if it doesn't before that.
pub fn bisect<D: Searchable>(distribution: D, goal: Goal, first: Int, last: Int) -> Int {
  require first <= last
  claim first <= result <= last
  claim result == last or goal.is_met_by(distribution.tails_at(result))
  claim result == first or not goal.is_met_by(distribution.tails_at(result - 1))
  claim result == bisected(distribution, goal, first, last)

  var low = first, high = last
  for steps in 0..64 {
    invariant first <= low <= high <= last
    invariant high == last or goal.is_met_by(distribution.tails_at(high))
    invariant low == first or not goal.is_met_by(distribution.tails_at(low - 1))
    invariant high - low < 1 << (64 - steps)
    invariant bisected(distribution, goal, low, high) == bisected(distribution, goal, first, last)

    if low == high { break }
    middle = halfway(low, high)
    if reaches(distribution, middle, goal) { high = middle } else { low = middle + 1 }
  }

  low
}

// Rounds down. The two positions can be further apart than the largest Int.
fn halfway(low: Int, high: Int) -> Int { Int((i128(low) + high) >> 1) }

// Searches the F64s from first to last, in at most 64 steps whatever their scale.
pub fn find_number<D: Searchable>(distribution: D, goal: Goal, first: F64, last: F64) -> F64 {
  number_at(bisect(distribution, goal, position_of(first), position_of(last)))
}

// The same, for a distribution whose median is known exactly. Its tails can round to 0.5 at many
// numbers around the median, so a search would miss it. Searching only one side of the median keeps
// the other quantiles in order with it. The goal has to name the smaller tail.
pub inline fn find_beside_median<D: Searchable>(
  distribution: D,
  goal: Goal,
  first: F64,
  median: F64,
  last: F64,
) -> F64 {
  match goal {
    :below(p) if p == 0.5 => median
    :below(_) => find_number(distribution, goal, first, median)
    :above(_) => find_number(distribution, goal, median, last)
  }
}
