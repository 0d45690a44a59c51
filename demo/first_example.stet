// README.md's first example. A test keeps the two the same.
import distributions { Beta, Normal, Poisson }

// Bring a generator of 64 uniform, independent bits: see "Your generator". This is SplitMix64.
fn split_mix(state: u64) -> (u64, u64) {
  after = state +% 0x9e37_79b9_7f4a_7c15
  once = (after ^ (after >> 30)) *% 0xbf58_476d_1ce4_e5b9
  twice = (once ^ (once >> 27)) *% 0x94d0_49bb_1331_11eb
  (twice ^ (twice >> 31), after)
}

fn main() {
  var state: u64 = 2027

  arrivals = Poisson(mean: 12.0)
  Console.print("{arrivals.draw(edit state, split_mix)} customers came this hour")
  Console.print("At most 15 come with probability {arrivals.cumulative(15).to_fixed(3)}")
  Console.print("Staff for {arrivals.quantile(0.95)} to cover 95% of hours")

  // A service time is normal, but can't be negative.
  service = Normal(mean: 5.0, standard_deviation: 3.0)
  minutes = service.draw_between(0.0, F64.infinity(), edit state, split_mix)
  Console.print("The first took {minutes.to_fixed(1)} minutes to serve")

  conversion = Beta(alpha: 41.0, beta: 961.0)
  Console.print("A plausible rate is {conversion.draw(edit state, split_mix).to_fixed(3)}")
  (low, high) = (conversion.quantile(0.025), conversion.upper_quantile(0.025))
  Console.print("The 95% interval is {low.to_fixed(3)} to {high.to_fixed(3)}")
}
