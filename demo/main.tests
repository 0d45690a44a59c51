import system { FakeLog, FakeStdout }

// The Pollaczek-Khinchine formula gives a wait of 0.2 * 24 / (2 * (1 - 0.8)), which is 12 minutes.
test "the demo's answers are the ones that theory gives" {
  var stdout = FakeStdout.new()
  code = with Console = edit stdout, Log = FakeLog.new() { main() }
  expect code == 0
  expect stdout.out.utf8_lossy() == """
    Mean wait: 12 minutes
    Hours with at most 15 customers: 84%
    Chance that the new page is better: 90%

    """
}
