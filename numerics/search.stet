// Finds a quantile by bisection.
//
// Rounding makes a computed tail waver, so a search that began from an estimate could put two close
// quantiles in the wrong order. This one always begins from the same range. Two searches then try
// the same points until they disagree, and from there each keeps to its own side of that point.
import ./tails { Tails }

// A distribution whose values have positions, in the same order as the values.
pub trait Searchable { tails_at(self, position: u64) -> Tails }

// What a quantile has to reach: at least this probability below it, or at most this much above.
pub type Goal = below(F64) | above(F64)

// These two name the smaller tail, which is the one that has all its digits. From 0.5 up, 1 - p is
// exact.
pub fn Goal.for_quantile(p: F64) -> Goal {
  if p <= 0.5 { :below(p) } else { :above(1.0 - p) }
}

pub fn Goal.for_upper_quantile(p: F64) -> Goal {
  if p < 0.5 { :above(p) } else { :below(1.0 - p) }
}

pub fn Goal.is_met_by(self, tails: Tails) -> Bool {
  match self {
    :below(p) => tails.below >= p
    :above(p) => tails.above <= p
  }
}

// These two say, for claims, whether a point with these tails is at or past the quantile of p, and
// the upper quantile. They're written apart from Goal, so that a slip there can't hide in both.
pub spec fn is_past_quantile(tails: Tails, p: F64) -> Bool {
  if p > 0.5 { tails.above <= 1.0 - p } else { tails.below >= p }
}

pub spec fn is_past_upper_quantile(tails: Tails, p: F64) -> Bool {
  if p >= 0.5 { tails.below >= 1.0 - p } else { tails.above <= p }
}

// The F64 before a finite x, where -0 comes before 0.
pub fn just_before(x: F64) -> F64 { F64.from_ordered_bits(x.ordered_bits() -% 1) }

// This is the only place where a search works out a probability, so its calls count the work.
pub fn reaches<D: Searchable>(distribution: D, position: u64, goal: Goal) -> Bool {
  goal.is_met_by(distribution.tails_at(position))
}

// Returns the position at which the goal comes to be reached, or `last` if it doesn't before that.
inline fn bisect<D: Searchable>(distribution: D, goal: Goal, first: u64, last: u64) -> u64 {
  require first <= last
  claim first <= result <= last
  claim result == last or goal.is_met_by(distribution.tails_at(result))
  claim result == first or not goal.is_met_by(distribution.tails_at(result - 1))

  var low = first, high = last
  for steps in 0..64 {
    invariant first <= low <= high <= last
    invariant high == last or goal.is_met_by(distribution.tails_at(high))
    invariant low == first or not goal.is_met_by(distribution.tails_at(low - 1))
    invariant high - low < 1 << (64 - steps)

    if low == high { break }
    middle = low + (high - low) / 2
    if reaches(distribution, middle, goal) { high = middle } else { low = middle + 1 }
  }

  low
}

// Searches the counts from 0 to last. A count is its own position.
pub fn find_count<D: Searchable>(distribution: D, goal: Goal, last: Int) -> Int {
  require last >= 0

  Int(bisect(distribution, goal, 0, u64(last)))
}

// Searches the F64s from first to last. A number's position is its ordered bits, so this takes at
// most 64 steps, whatever the scale.
pub fn find_number<D: Searchable>(distribution: D, goal: Goal, first: F64, last: F64) -> F64 {
  F64.from_ordered_bits(bisect(distribution, goal, first.ordered_bits(), last.ordered_bits()))
}
