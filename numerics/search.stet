// Finds a quantile by bisection.
//
// Rounding makes a computed tail waver, so a search that began from an estimate could put two close
// quantiles in the wrong order. This one always begins from the same range. Two searches then try
// the same points until they disagree, and from there each keeps to its own side of that point.
import ./tails { Tails }

// A distribution whose values have positions, in the same order as the values.
pub trait Searchable { tails_at(self, position: u64) -> Tails }

// What a quantile has to reach: at least this probability below it, or at most this much above.
pub type Goal = below(F64) | above(F64)

// These two name the smaller tail, which is the one that has all its digits. From 0.5 up, 1 - p is
// exact.
pub fn Goal.for_quantile(p: F64) -> Goal {
  if p <= 0.5 { :below(p) } else { :above(1.0 - p) }
}

pub fn Goal.for_upper_quantile(p: F64) -> Goal {
  if p < 0.5 { :above(p) } else { :below(1.0 - p) }
}

fn reaches<D: Searchable>(distribution: D, position: u64, goal: Goal) -> Bool {
  tails = distribution.tails_at(position)
  match goal {
    :below(p) => tails.below >= p
    :above(p) => tails.above <= p
  }
}

// Returns the position at which the goal comes to be reached, or `last` if it doesn't before that.
fn bisect<D: Searchable>(distribution: D, goal: Goal, first: u64, last: u64) -> u64 {
  var low = first, high = last
  while low < high {
    middle = low + (high - low) / 2
    if reaches(distribution, middle, goal) { high = middle } else { low = middle + 1 }
  }

  low
}

// Searches the counts from 0 to last. A count is its own position.
pub fn find_count<D: Searchable>(distribution: D, goal: Goal, last: Int) -> Int {
  require last >= 0

  Int(bisect(distribution, goal, 0, u64(last)))
}

// Searches the F64s from first to last. A number's position is its ordered bits, so this takes at
// most 64 steps, whatever the scale.
pub fn find_number<D: Searchable>(distribution: D, goal: Goal, first: F64, last: F64) -> F64 {
  F64.from_ordered_bits(bisect(distribution, goal, first.ordered_bits(), last.ordered_bits()))
}
