test "the extreme words stay equally far inside the unit interval" {
  expect uniform(0) == F64.epsilon() / 2.0
  expect uniform(u64.max_value()) == 1.0 - F64.epsilon() / 2.0
}

fn count_up(state: u64) -> (u64, u64) { (10 * state, state + 1) }

test "each word comes from the state that the last one left" {
  var state: u64 = 1
  expect advance(edit state, count_up) == 10
  expect advance(edit state, count_up) == 20
  expect state == 3
}

// Accepts the attempt with this number, counting from 1.
fn accept_attempt(wanted: Int) -> Int {
  var attempts = 0
  first_accepted(() => {
    attempts += 1
    if attempts >= wanted { some(attempts) } else { none }
  })
}

test "a draw gets 128 attempts, and then fails" {
  expect accept_attempt(1) == 1
  expect accept_attempt(128) == 128
  expect accept_attempt(129) fails TooManyRejections {}
  expect "{TooManyRejections {}}" == "the random bits were rejected 128 times in a row"
}
