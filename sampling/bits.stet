// Reads the caller's generator, and limits how much of it one draw may use.

// No sampler rejects more than 30% of its attempts, so uniform bits use these up in fewer than one
// draw in 10^66. That holds even without the first, which a draw between limits may nearly always
// reject.
pub const max_attempts = 128

// Every attempt at one draw was rejected, which means that the bits aren't uniform.
pub data TooManyRejections {}

TooManyRejections is Shown {
  fn text(self) -> Text {
    "the random bits were rejected {max_attempts} times in a row"
  }
}

// Returns the generator's next 64 bits, and moves it on.
pub fn advance<State: Owned>(edit state: State, next: fn(State) -> (u64, State)) -> u64 {
  (word, after) = next(state)
  state = after
  word
}

// Returns the first attempt that isn't rejected. Every draw repeats its attempts here, so that one
// limit covers the whole of it. `made` counts any that were rejected before the call.
pub fn first_accepted<Draw: Plain>(attempt: fn() -> Draw?, made: Size = 0) -> Draw
    fails TooManyRejections {
  for attempts in made..max_attempts {
    // The beta's attempts are the longest, at up to 12 words.
    invariant advance.calls.size <= 12 * attempts

    if attempt() is some(draw) { return draw }
  }

  fail TooManyRejections {}
}

// Turns a word's top 52 bits into the middle of one of 2^52 equal parts of (0, 1). That is never 0
// or 1, so its logarithm is finite and negative.
pub fn uniform(word: u64) -> F64 {
  claim 1e-16 <= result < 1.0

  (F64(word >> 12) + 0.5) * F64.epsilon()
}
