import ../tests/helpers { Tape, word_at }

fn expect_equal_areas(ziggurat: Ziggurat) {
  areas = List.filled_by(layers, layer => {
    ziggurat.edges[layer] * (ziggurat.heights[layer + 1] - ziggurat.heights[layer])
  })

  for area in areas { expect (area / areas[0]).is_near(1.0, 1e-12) }
  for layer in 0..layers { expect ziggurat.edges[layer] > ziggurat.edges[layer + 1] }
}

test "the exponential's layers have equal areas" { expect_equal_areas(exponential) }

fn exponential_from(words: [u64]) -> F64? {
  var tape = Tape.new(words)
  try_exponential(() => tape.next())
}

test "the exponential's tail carries on from the end of the base layer" {
  x = exponential_from([word_at(0.99), word_at(0.5)]) else panic("the tail is never rejected")
  expect x.is_near(exponential_tail_start + 2.0.ln(), 1e-14)
}

test "a point in an exponential layer's corner is accepted only under the density" {
  // Halfway along the top layer, the density is at about half of the layer's height.
  expect exponential_from([word_at(0.5) | 255, word_at(0.48)]) is not none
  expect exponential_from([word_at(0.5) | 255, word_at(0.51)]) is none
}

test "the extreme exponential draws are in the documented range" {
  expect exponential_from([255, 0]) is some(least) and least > 1e-18
  expect exponential_from([word_at(0.99), 0]) is some(most) and most < 45.0
}
