// Two uses of the package: a queue at a help desk, and an experiment on a sign-up page.
import distributions { Beta, Exponential, Gamma, Poisson }

// The generator is the user's choice. This one is SplitMix64.
fn split_mix(state: u64) -> (u64, u64) {
  after = state +% 0x9e37_79b9_7f4a_7c15
  once = (after ^ (after >> 30)) *% 0xbf58_476d_1ce4_e5b9
  twice = (once ^ (once >> 27)) *% 0x94d0_49bb_1331_11eb
  (twice ^ (twice >> 31), after)
}

const rounds = 200_000

// A customer arrives every 5 minutes on average, and one clerk takes about 4 to serve each.
fn mean_wait_in_minutes(edit state: u64) -> F64 {
  arrival_gap = Exponential(rate: 0.2)
  service_time = Gamma(shape: 2.0, scale: 2.0)

  var wait = 0.0, total = 0.0
  for _ in 0..rounds {
    done = wait + service_time.draw(edit state, split_mix)
    wait = max(done - arrival_gap.draw(edit state, split_mix), 0.0)
    total += wait
  }

  total / F64(rounds)
}

// The conversion rates that are plausible after these visits, if any rate was as likely beforehand.
fn plausible_rates(sign_ups: Int, visits: Int) -> Beta {
  Beta(F64(sign_ups + 1), F64(visits - sign_ups + 1))
}

fn chance_that_new_page_wins(edit state: u64) -> F64 {
  old_page = plausible_rates(40, 1000)
  new_page = plausible_rates(52, 1000)

  var wins = 0
  for _ in 0..rounds {
    new_rate = new_page.draw(edit state, split_mix)
    if new_rate > old_page.draw(edit state, split_mix) { wins += 1 }
  }

  F64(wins) / F64(rounds)
}

fn percent(probability: F64) -> Text { "{(100.0 * probability).to_fixed(0)}%" }

fn main() {
  var state: u64 = 2027
  Console.print("Mean wait: {mean_wait_in_minutes(edit state).to_fixed(0)} minutes")
  Console.print("Hours with at most 15 customers: {percent(Poisson(12.0).cumulative(15))}")
  Console.print(
    "Chance that the new page is better: {percent(chance_that_new_page_wins(edit state))}"
  )
}
