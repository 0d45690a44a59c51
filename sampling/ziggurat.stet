// Marsaglia and Tsang's ziggurat method, for the standard exponential and normal distributions.
//
// A falling density is covered by 256 stacked layers of equal area. An attempt picks a layer and a
// point in it, and is accepted if the point is under the density. Nearly always the layer above
// already shows that it is, so that one word and one multiplication are enough.
import ../numerics/checked_math { ln_of_uniform }
import ./bits { uniform }

const layers = 256

// Layer i reaches from 0 out to edges[i], and from heights[i] up to heights[i + 1]. Layer 0 is a
// rectangle out to edges[1], and then an exponential curve that covers the density's tail. Its own
// edge is that of a rectangle with the same area. The `where` is checked as the tables are built.
data Ziggurat { edges: [F64; layers + 1], heights: [F64; layers + 1] }
  where every layer in 0..layers { 0.05 <= edges[layer] <= 9.0 }

// Stacks layers under a density whose peak is 1. The tail's curve falls at tail_rate. There is just
// one tail_start for which the last layer ends at the peak, and the tests check that it's this one.
fn Ziggurat.new(
  tail_start: F64,
  tail_rate: F64,
  density: fn(F64) -> F64,
  inverse: fn(F64) -> F64,
) -> Ziggurat {
  var edges = [0.0; layers + 1], heights = [0.0; layers + 1]
  edges[0] = tail_start + 1.0 / tail_rate
  edges[1] = tail_start
  heights[1] = density(tail_start)
  area = edges[0] * heights[1]

  for layer in 2..layers {
    heights[layer] = heights[layer - 1] + area / edges[layer - 1]
    edges[layer] = inverse(heights[layer])
  }

  heights[layers] = 1.0
  Ziggurat { edges, heights }
}

inline fn Ziggurat.point_in(self, layer: u8, word: u64) -> F64 {
  claim 1e-18 <= result <= 9.0

  uniform(word) * @edges[layer]
}

fn Ziggurat.height_in(self, layer: u8, word: u64) -> F64 {
  bottom = @heights[layer]
  bottom + uniform(word) * (@heights[Int(layer) + 1] - bottom)
}

const exponential_tail_start = 7.69711747013105
const exponential = Ziggurat.new(exponential_tail_start, 1.0, x => (-x).exp(), y => -y.ln())

fn exponential_tail(word: u64) -> F64 {
  claim 7.0 <= result <= 45.0

  exponential_tail_start - ln_of_uniform(uniform(word))
}

// Makes one attempt at a standard exponential draw.
pub inline fn try_exponential(bits: fn() -> u64) -> F64? {
  claim if result is some(x) { 1e-18 <= x <= 45.0 }

  // The layer and the point come from different bits of the word, so that they are independent.
  word = bits()
  layer = u8.wrap(word)
  x = exponential.point_in(layer, word)
  if x < exponential.edges[Int(layer) + 1] { return x }

  if layer == 0 { return exponential_tail(bits()) }
  if exponential.height_in(layer, bits()) < (-x).exp() { x } else { none }
}

// This is a little above the usual 3.654, because the base layer counts the whole of its curve.
// That lets a rejection in the tail start a new attempt, like any other.
const normal_tail_start = 3.6554204190269415
const normal = Ziggurat.new(normal_tail_start, normal_tail_start, bell, y => (-2.0 * y.ln()).sqrt())

fn bell(x: F64) -> F64 { (-0.5 * x * x).exp() }

// How far a point of the tail's curve is beyond the start of the tail.
fn normal_excess(word: u64) -> F64 {
  claim 0.0 <= normal_tail_start + result <= 14.0

  -ln_of_uniform(uniform(word)) / normal_tail_start
}

// Bit 8 is the sign, since neither the layer nor the point uses it.
inline fn with_sign(x: F64, word: u64) -> F64 {
  claim if 0.0 <= x <= 14.0 { -14.0 <= result <= 14.0 }

  x.copysign(F64.from_bits((word & 0x100) << 55))
}

// Makes one attempt at a standard normal draw, which is between -13 and 13.
pub inline fn try_normal(bits: fn() -> u64) -> F64? {
  // This is looser than 13, since the proof doesn't follow which points of the tail are rejected.
  claim if result is some(z) { -14.0 <= z <= 14.0 }

  word = bits()
  layer = u8.wrap(word)
  x = normal.point_in(layer, word)
  if x < normal.edges[Int(layer) + 1] { return with_sign(x, word) }

  if layer == 0 {
    excess = normal_excess(bits())
    return if uniform(bits()) < bell(excess) {
      with_sign(normal_tail_start + excess, word)
    } else {
      none
    }
  }

  if normal.height_in(layer, bits()) < bell(x) { with_sign(x, word) } else { none }
}
