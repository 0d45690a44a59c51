// A draw can't tell that its generator falls short, so README.md is the only warning a user gets.
import distributions { Exponential, Gamma, Normal }
import ./helpers { split_mix }

const readme: [u8] = embed "../README.md"

table Generator | name_in_readme: Str {
  congruential  | "linear congruential"
  low_63_bits   | "only the low 63 bits"
  top_53_bits   | "only the top 53 bits"
  low_32_bits   | "32-bit generator"
}

fn Generator.next(self, state: u64) -> (u64, u64) {
  (word, after) = split_mix(state)
  match self {
    :congruential => {
      stepped = state *% 6364136223846793005 +% 1442695040888963407
      (stepped, stepped)
    }
    :low_63_bits => (word >> 1, after)
    :top_53_bits => (word & ~0x7ff, after)
    :low_32_bits => (word >> 32, after)
  }
}

const draws = 5_000_000

// The mean of five million draws, from a state of 1.
fn mean_of<E>(draw: fn(edit u64) -> F64 fails E) -> F64 fails E {
  var state: u64 = 1, total = 0.0
  for _ in 0..draws { total += draw(edit state) }
  total / F64(draws)
}

test "generators that fall short give wrong draws, and no error" {
  (gamma, waits, normal) = (Gamma(0.5, 1.0), Exponential(1.0), Normal(0.0, 1.0))
  expect mean_of((edit state) => gamma.draw(edit state, s => Generator.congruential.next(s)))
      .to_fixed(3)
    == "0.487"
  expect mean_of((edit state) => waits.draw(edit state, s => Generator.low_63_bits.next(s)))
      .to_fixed(2)
    == "0.50"
  expect mean_of((edit state) => normal.draw(edit state, s => Generator.top_53_bits.next(s)))
      .to_fixed(2)
    == "1.96"
  expect mean_of((edit state) => waits.draw(edit state, s => Generator.low_32_bits.next(s)))
      .to_fixed(2)
    == "0.00"
}

test "README.md's terms rule those generators out, and it names each" {
  terms: List<Text> = ["independent of one another and of earlier words", "wrong with no warning"]
  names = Generator.all.map(generator => "{generator.name_in_readme}")
  expect (terms + names).filter(words => not readme.contains(words)) == []
}
