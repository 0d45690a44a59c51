// Whatever the bits are, a draw is finite, inside the support and inside any limits.
import distributions { Beta, Binomial, Exponential, Gamma, Normal, Poisson, TooManyRejections }
import ./helpers { Tape, most_trials, word_at }

// Calls `use` with every sequence of four words from a set that reaches the ends of the uniform
// numbers and of the ziggurats, with either sign.
fn for_extreme_bits(use: fn(edit Tape)) {
  top = u64.max_value() ^ 0xfff
  words: List<u64> = [0, 0x1ff, word_at(0.5), word_at(0.27) | 0x101, top, top | 0x100, top | 0xff]
  for a in words {
    for b in words {
      for c in words {
        for d in words {
          var tape = Tape.new([a, b, c, d])
          use(edit tape)
        }
      }
    }
  }
}

test "extreme bits give finite normal draws" {
  normal = Normal(each(-1e290, 1e290), each(1e-290, 1e290))
  for_extreme_bits((edit tape) => {
    x = normal.draw_from(() => tape.next()) catch _ { return }
    expect x.is_finite()
  })
}

test "extreme bits give finite, positive exponential draws" {
  waits = Exponential(each(1e-290, 1e290))
  for_extreme_bits((edit tape) => {
    x = waits.draw_from(() => tape.next()) catch _ { return }
    expect x.is_finite() and x > 0.0
  })
}

test "extreme bits give finite, positive gamma draws" {
  gamma = Gamma(each(1e-300, 0.001, 0.999, 1.0, 1e15), each(1e-290, 1e290))
  for_extreme_bits((edit tape) => {
    x = gamma.draw_from(() => tape.next()) catch _ { return }
    expect x.is_finite() and x > 0.0
  })
}

test "a gamma draw that underflows is the smallest positive number" {
  var state: u64 = 0
  expect Gamma(1e-300, 1.0).draw(edit state, n => (n, n)) == 5e-324
}

test "extreme bits give beta draws strictly between 0 and 1" {
  beta = Beta(each(1e-300, 0.001, 1.0, 1e15), each(1e-300, 1.0, 1e15))
  for_extreme_bits((edit tape) => {
    x = beta.draw_from(() => tape.next()) catch _ { return }
    expect 0.0 < x < 1.0
  })
}

test "extreme bits give Poisson counts that could really happen" {
  poisson = Poisson(each(5e-324, 0.5, 9.999, 10.0, 1e15))
  for_extreme_bits((edit tape) => {
    count = poisson.draw_from(() => tape.next()) catch _ { return }
    expect poisson.mass(count) > 1e-40
  })
}

test "extreme bits give binomial counts that could really happen" {
  binomial = Binomial(each(0, 1, 20, most_trials), each(5e-324, 9e-15, 0.5, 1.0.nextafter(0.0)))
  for_extreme_bits((edit tape) => {
    count = binomial.draw_from(() => tape.next()) catch _ { return }
    expect binomial.mass(count) > 1e-40
  })
}

test "extreme bits give finite normal draws between the limits" {
  normal = each(Normal(0.0, 1.0), Normal(-1e290, 1e-290), Normal(1e290, 1e290))
  (low, high) = each((-F64.infinity(), -0.1), (0.1, 0.3), (F64.max_value(), F64.infinity()))
  for_extreme_bits((edit tape) => {
    x = normal.draw_between_from(low, high, () => tape.next()) catch TooManyRejections(_) { return }
    expect x.is_finite() and low <= x <= high
  })
}

test "extreme bits give Poisson counts between the limits" {
  most = Int.max_value()
  poisson = Poisson(each(5e-324, 2.5, 1e15))
  (low, high) = each((1, 6), (-1, 1), (20, most), (most - 1, most))
  for_extreme_bits((edit tape) => {
    count = poisson.draw_between_from(low, high, () => tape.next()) catch TooManyRejections(_) {
      return
    }

    expect max(low, 0) <= count <= high
  })
}
