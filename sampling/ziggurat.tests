import ../tests/helpers { Tape, word_at }

fn expect_equal_areas(ziggurat: Ziggurat) {
  areas = List.filled_by(layers, layer => {
    ziggurat.edges[layer] * (ziggurat.heights[layer + 1] - ziggurat.heights[layer])
  })

  for area in areas { expect (area / areas[0]).is_near(1.0, 1e-12) }
  for layer in 0..layers { expect ziggurat.edges[layer] > ziggurat.edges[layer + 1] }
}

test "the exponential's layers have equal areas" { expect_equal_areas(exponential) }

fn exponential_from(words: [u64]) -> F64? {
  var tape = Tape.new(words)
  try_exponential(() => tape.next())
}

test "the exponential's tail carries on from the end of the base layer" {
  x = exponential_from([word_at(0.99), word_at(0.5)]) else panic("the tail is never rejected")
  expect x.is_near(exponential_tail_start + 2.0.ln(), 1e-14)
}

test "a point in an exponential layer's corner is accepted only under the density" {
  // Halfway along the top layer, the density is at about half of the layer's height.
  expect exponential_from([word_at(0.5) | 255, word_at(0.48)]) is not none
  expect exponential_from([word_at(0.5) | 255, word_at(0.51)]) is none
}

test "the extreme exponential draws are in the documented range" {
  expect exponential_from([255, 0]) is some(least) and least > 1e-18
  expect exponential_from([word_at(0.99), 0]) is some(most) and most < 45.0
}

test "the normal's layers have equal areas" { expect_equal_areas(normal) }

fn normal_from(words: [u64]) -> F64? {
  var tape = Tape.new(words)
  try_normal(() => tape.next())
}

test "the sign bit mirrors a normal draw, in the core, a corner and the tail" {
  first = each(word_at(0.5) | 7, word_at(0.5) | 255, word_at(0.99))
  x = normal_from([first, word_at(0.5), 0]) else panic("these words are accepted")
  expect x > 0.0 and normal_from([first | 0x100, word_at(0.5), 0]) == -x
}

test "a point in a normal layer's corner is accepted only under the density" {
  // Halfway along the top layer, the density is at about three quarters of the layer's height.
  expect normal_from([word_at(0.5) | 255, word_at(0.74)]) is not none
  expect normal_from([word_at(0.5) | 255, word_at(0.76)]) is none
}

test "the normal's tail is thinned from the exponential curve to the density" {
  excess = 1.0
  point = word_at((-normal_tail_start * excess).exp())
  expect normal_from([word_at(0.99), point, word_at(0.606)]) is some(x)
    and x.is_near(normal_tail_start + excess, 1e-12)
  expect normal_from([word_at(0.99), point, word_at(0.607)]) is none
}

test "no normal draw is as far out as 13" {
  for point in u64(0)..1000 {
    expect (normal_from([word_at(0.99), point << 12, 0]) else 0.0) < 13.0
  }
}
