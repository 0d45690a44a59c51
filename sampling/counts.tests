import ../numerics/saddle_point { ln_poisson_term }
import ../numerics/tails { gamma_tails }
import ../tests/helpers { Tape, word_at }

// Inverts the masses 1/2, 1/4, 1/8 and so on.
fn invert_halves(fraction: F64, last: Int) -> Int? {
  try_inversion(word_at(fraction), 0.5, last, _ => 0.5)
}

test invert_halves {
  0.0, 2  => some(0)
  0.49, 2 => some(0)
  0.51, 2 => some(1)
  0.87, 2 => some(2)
  0.88, 2 => none
}

// A binomial's tail is lighter than that of a Poisson with the same mean.
test "inversion stops only where the rest of the tail is below 1e-30" {
  expect gamma_tails(F64(max_inverted_count + 1), large_mean, 1.0).below < 1e-30
}

// Returns the u that the hat takes to this distance from its center, by solving a quadratic.
fn Hat.uniform_at(self, distance: F64) -> F64 {
  middle = distance.abs() + 2.0 * @a + 0.5 * @b
  distance / (middle + (middle * middle - 2.0 * @b * distance.abs()).sqrt())
}

// Rejection is exact if the hat is above every mass, and the squeeze is under those in the core. A
// sample would have to be huge to show a small gap, so this checks the worst u for each count.
fn expect_fit(hat: Hat, last: F64, ln_mass: fn(F64) -> F64) {
  step = (hat.b / 100.0).ceil()
  for steps in -400..=400 {
    count = hat.whole + F64(steps) * step
    if count < 0.0 or count > last { continue }

    from = hat.uniform_at(count - hat.whole - hat.offset)
    to = hat.uniform_at(count - hat.whole - hat.offset + 1.0)
    expect hat.candidate(0.5 * (from + to)) == count

    mass = ln_mass(count).exp()
    expect mass <= min(hat.height_at(from), hat.height_at(to))
    if from <= core and to >= -core {
      expect mass >= hat.squeeze * hat.height_at(0.0.clamp(from, to))
    }
  }

  // The share of attempts that are accepted is 1 / height.
  expect 1.0 / hat.height > 0.7
}

// The fit is tightest for the smallest means, so those are tried closely.
fn large_means() -> List<F64> {
  List.filled_by(5000, i => large_mean + F64(i) / 100.0)
    + List.filled_by(1000, i => 1e15 * 0.97.powi(i))
}

test "the Poisson hat fits every large mean, and accepts over 70% of attempts" {
  for mean in large_means() {
    expect_fit(Hat.for_poisson(mean), F64.infinity(), count => ln_poisson_term(count, mean, 1.0))
  }
}

test "the binomial hat fits every large mean, and accepts over 70% of attempts" {
  rough_chance = each(0.5, 0.46, 0.3, 0.1, 0.01, 1e-9)
  for mean in large_means() {
    trials = (mean / rough_chance).ceil()
    if trials > 1e15 { continue }

    chance = mean / trials
    expect_fit(
      Hat.for_binomial(trials, chance),
      trials,
      count => ln_binomial_term(count, trials - count, chance),
    )
  }
}

fn Hat.attempt(self, u: F64, level: F64, last: Int, ln_mass: fn(F64) -> F64) -> Int? {
  var tape = Tape.new([word_at(u + 0.5), word_at(level)])
  @try_draw(() => tape.next(), last, ln_mass)
}

test "a candidate is accepted exactly when its level is under the mass" {
  mean = each(10.0, 14.05, 250.5, 1e15)
  hat = Hat.for_poisson(mean)
  for step in -999..=999 {
    u = F64(step) / 2000.0
    count = hat.candidate(u).to_int(0, 1 << 53) else continue
    chance = ln_poisson_term(F64(count), mean, 1.0).exp() / hat.height_at(u)
    for level in [chance * 0.9999 - 1e-15, chance * 1.0001 + 1e-15] {
      if not (0.0 <= level < 1.0) { continue }
      drawn = hat.attempt(u, level, 1 << 53, k => ln_poisson_term(k, mean, 1.0))
      expect drawn == if level < chance { some(count) } else { none }
    }
  }
}

test "a candidate outside the support is rejected, whatever its mass is said to be" {
  expect Hat.for_binomial(20.0, 0.5).attempt(each(-0.499, 0.499), 0.0, 20, _ => 0.0) is none
}
