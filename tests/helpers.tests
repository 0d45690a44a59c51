// Sources of bits, and checks that the tests of every distribution share.

// Plays back a list of words, over and over.
pub type Tape { words: List<u64>, pub readonly used: Size = 0 } where not words.is_empty()

pub fn Tape.new(words: [u64]) -> Tape { Tape { words } }

pub fn Tape.next(edit self) -> u64 {
  @used += 1
  @words[(@used - 1) % @words.size]
}

// The word that stands for about this uniform number, with its low 12 bits clear.
pub fn word_at(fraction: F64) -> u64 {
  u64(fraction.ldexp(52).to_int() else panic("a fraction is between 0 and 1")) << 12
}
