// Marsaglia and Tsang's ziggurat method, for the standard exponential and normal distributions.
//
// A falling density is covered by 256 stacked layers of equal area. An attempt picks a layer and a
// point in it, and is accepted if the point is under the density. Nearly always the layer above
// already shows that it is, so that one word and one multiplication are enough.
import ./bits { uniform }

const layers = 256

// Layer i reaches from 0 out to edges[i], and from heights[i] up to heights[i + 1]. Layer 0 is a
// rectangle out to edges[1], and then an exponential curve that covers the density's tail. Its own
// edge is that of a rectangle with the same area.
data Ziggurat { edges: [F64; layers + 1], heights: [F64; layers + 1] }

// Stacks layers under a density whose peak is 1. The tail's curve falls at tail_rate. There is just
// one tail_start for which the last layer ends at the peak, and the tests check that it's this one.
fn Ziggurat.new(
  tail_start: F64,
  tail_rate: F64,
  density: fn(F64) -> F64,
  inverse: fn(F64) -> F64,
) -> Ziggurat {
  var edges = [0.0; layers + 1], heights = [0.0; layers + 1]
  edges[0] = tail_start + 1.0 / tail_rate
  edges[1] = tail_start
  heights[1] = density(tail_start)
  area = edges[0] * heights[1]

  for layer in 2..layers {
    heights[layer] = heights[layer - 1] + area / edges[layer - 1]
    edges[layer] = inverse(heights[layer])
  }

  heights[layers] = 1.0
  Ziggurat { edges, heights }
}

fn Ziggurat.height_in(self, layer: u8, word: u64) -> F64 {
  bottom = @heights[layer]
  bottom + uniform(word) * (@heights[Int(layer) + 1] - bottom)
}

const exponential_tail_start = 7.69711747013105
const exponential = Ziggurat.new(exponential_tail_start, 1.0, x => (-x).exp(), y => -y.ln())

// Makes one attempt at a standard exponential draw, which is between 1e-18 and 45.
pub inline fn try_exponential(bits: fn() -> u64) -> F64? {
  // The layer and the point come from different bits of the word, so that they are independent.
  word = bits()
  layer = u8.wrap(word)
  x = uniform(word) * exponential.edges[layer]
  if x < exponential.edges[Int(layer) + 1] { return x }

  if layer == 0 { return exponential_tail_start - uniform(bits()).ln() }
  if exponential.height_in(layer, bits()) < (-x).exp() { x } else { none }
}

// This is a little above the usual 3.654, because the base layer counts the whole of its curve.
// That lets a rejection in the tail start a new attempt, like any other.
const normal_tail_start = 3.6554204190269415
const normal = Ziggurat.new(normal_tail_start, normal_tail_start, bell, y => (-2.0 * y.ln()).sqrt())

fn bell(x: F64) -> F64 { (-0.5 * x * x).exp() }

// Makes one attempt at a standard normal draw, which is between -13 and 13.
pub inline fn try_normal(bits: fn() -> u64) -> F64? {
  // Bit 8 is the sign, since neither the layer nor the point uses it.
  word = bits()
  layer = u8.wrap(word)
  sign = F64.from_bits((word & 0x100) << 55)
  x = uniform(word) * normal.edges[layer]
  if x < normal.edges[Int(layer) + 1] { return x.copysign(sign) }

  if layer == 0 {
    excess = -uniform(bits()).ln() / normal_tail_start
    return if uniform(bits()) < bell(excess) {
      (normal_tail_start + excess).copysign(sign)
    } else {
      none
    }
  }

  if normal.height_in(layer, bits()) < bell(x) { x.copysign(sign) } else { none }
}
