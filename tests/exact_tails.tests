// The binomial tails that have no error at all, and so give a textbook's quantiles.
import distributions { Binomial }
import random
import ./helpers { any_trials, most_trials }

test "a few coins have the textbook's tails and quantiles" {
  two = Binomial(2, 0.5)
  expect two.cumulative(0) == 0.25
  expect two.quantile(0.25) == 0 and two.quantile(0.25.nextafter(1.0)) == 1
  expect Binomial(4, 0.5).quantile(0.6875) == 2 and Binomial(4, 0.5).upper_quantile(0.3125) == 2
  expect Binomial(5, 0.5).upper_tail(4) == 0.03125 and Binomial(5, 0.5).upper_quantile(0.03125) == 4
}

test "a few trials with chances in quarters have the textbook's tails and quantiles" {
  three = Binomial(3, 0.25)
  expect three.cumulative(0) == 0.421875 and three.upper_tail(0) == 0.578125
  expect three.quantile(0.421875) == 0 and three.upper_quantile(0.578125) == 0
  expect Binomial(2, 0.75).quantile(0.0625) == 0
}

test "a binomial's tails are exact for halves up to 53 trials, quarters to 26, and eighths to 17" {
  coins = Binomial(53, 0.5)
  expect coins.cumulative(0) == 1.0.ldexp(-53) and coins.upper_tail(52) == 1.0.ldexp(-53)
  expect coins.upper_quantile(1.0.ldexp(-53)) == 52
  expect Binomial(26, 0.25).upper_quantile(1.0.ldexp(-52)) == 25
  expect Binomial(17, 0.125).upper_quantile(1.0.ldexp(-51)) == 16
}

// Each trial rolls a die, and succeeds on some of its faces. Returns how many of the equally likely
// outcomes have each count of successes.
fn outcomes_by_count(trials: Int, winning_faces: Int, faces: Int) -> List<Int> {
  var outcomes: List<Int> = [1]
  for _ in 0..trials {
    var after = List.filled(outcomes.size + 1, 0)
    for count, ways in outcomes {
      after[count] += ways * (faces - winning_faces)
      after[count + 1] += ways * winning_faces
    }

    outcomes = after
  }

  outcomes
}

fn expect_exact(trials: Int, winning_faces: Int, faces: Int) {
  binomial = Binomial(trials, F64(winning_faces) / F64(faces))
  outcomes = outcomes_by_count(trials, winning_faces, faces)
  for count in 0..=trials {
    below = F64(outcomes[..count + 1].sum()) / F64(faces.pow(trials))
    above = F64(outcomes[count + 1..].sum()) / F64(faces.pow(trials))
    expect binomial.cumulative(count) == below and binomial.upper_tail(count) == above
    if below == 0.0 or above == 0.0 { continue }

    // A tie goes to this count, and anything past it goes to the next.
    expect binomial.quantile(below) == count and binomial.upper_quantile(above) == count
    expect binomial.upper_quantile(above.nextafter(0.0)) == count + 1
    if below.nextafter(1.0) < 1.0 { expect binomial.quantile(below.nextafter(1.0)) == count + 1 }
  }
}

test "from 3 trials up, tails are exact for every multiple of 1 / 2^b with b * trials at most 53" {
  for trials in 3..=53 {
    faces = 2.pow(53 / trials)
    for winning_faces in 0..=faces { expect_exact(trials, winning_faces, faces) }
  }
}

test "below 3 trials, tails are exact for a sample of the multiples of each 1 / 2^b" (seed: u64) {
  var rng = random.new(seed)
  for trials in 0..=2 {
    for b in 0..=53 / max(trials, 1) {
      faces = 2.pow(b)
      for winning_faces in [1, rng.below(faces + 1), faces - 1] {
        expect_exact(trials, winning_faces, faces)
      }
    }
  }
}

test "a probability of 0 or 1 gives exact tails for any number of trials" (seed: u64) {
  var rng = random.new(seed)
  for trials in [54, 55, 1000, any_trials(edit rng, least: 1), most_trials] {
    (no_chance, certain) = (Binomial(trials, 0.0), Binomial(trials, 1.0))
    for count in [0, trials / 2, rng.below(trials), trials - 1] {
      expect no_chance.cumulative(count) == 1.0 and no_chance.upper_tail(count) == 0.0
      expect certain.cumulative(count) == 0.0 and certain.upper_tail(count) == 1.0
    }
  }
}
