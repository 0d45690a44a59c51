import ../tests/helpers { Tape, word_at }

test "the chance of accepting a candidate lies between the cheap bound and 1" {
  gamma = StandardGamma(each(1e-300, 1.0, 2.5, 100.0, 1e15))
  for step in -1300..=1300 {
    z = F64(step) / 100.0
    if gamma.spread * z <= -1.0 { continue }
    chance = gamma.ln_acceptance(gamma.spread * z).exp()
    expect 1.0 - 0.0331 * z.powi(4) <= chance <= 1.0 + 1e-13
  }
}

test "the chance of accepting a candidate matches the published formula" {
  gamma = StandardGamma(each(1.0, 2.5, 30.0))
  z = each(-2.0, -0.5, 1.0, 4.0)
  v = (1.0 + gamma.spread * z).powi(3)
  expected = 0.5 * z * z + gamma.center * (1.0 - v + v.ln())
  expect gamma.ln_acceptance(gamma.spread * z).is_near(expected, 1e-13)
}

// Words that try_normal accepts, for points all along its base layer and far out in its tail.
fn normal_words(sign: u64) -> List<List<u64>> {
  base: List<List<u64>> = List.filled_by(900, i => [word_at(F64(i) / 1000.0) | sign])
  tail: List<List<u64>> =
    List.filled_by(30, i => [word_at(0.99) | sign, word_at(0.5.powi(i + 1)), 0])
  base + tail
}

test "a gamma candidate is accepted exactly when its height is under its chance of acceptance" {
  gamma = StandardGamma(each(1e-300, 1.0, 2.5, 100.0, 1e15))
  for words in normal_words(0) + normal_words(0x100) {
    var normal_tape = Tape.new(words)
    z = try_normal(() => normal_tape.next()) else panic("these words are accepted")
    t = gamma.spread * z
    chance = if t <= -1.0 { 0.0 } else { gamma.ln_acceptance(t).exp() }
    for height in [chance - 1e-9, chance + 1e-9] {
      if not (0.0 <= height < 1.0) { continue }
      var tape = Tape.new(words + [word_at(height)])
      expect (gamma.try_draw(() => tape.next()) is not none) == (height < chance)
    }
  }
}
