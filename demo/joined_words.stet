// README.md's remedy for a generator that falls short. A test keeps the two the same.
import distributions { Gamma }

// Makes one word from two. `shift` is how many bits lie below the highest 32 that `next` fills.
pub fn join_words(state: u64, next: fn(u64) -> (u64, u64), shift: Int) -> (u64, u64) {
  (first, between) = next(state)
  (second, after) = next(between)
  (((first >> shift) << 32) | (second >> shift), after)
}

fn congruential(state: u64) -> (u64, u64) {
  after = state *% 6364136223846793005 +% 1442695040888963407
  (after, after)
}

fn joined(state: u64) -> (u64, u64) { join_words(state, congruential, shift: 32) }

fn main() {
  gamma = Gamma(shape: 0.5, scale: 1.0)
  draws = 5_000_000
  var state: u64 = 1, total = 0.0
  for _ in 0..draws { total += gamma.draw(edit state, joined) }
  Console.print("The draws average {(total / F64(draws)).to_fixed(3)}")  // 0.500
}
