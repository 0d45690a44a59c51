import system { FakeLog, FakeStdout }
import ../tests/readme { is_in_readme }

const source: [u8] = embed "joined_words.stet"

test "the remedy prints the mean that its comment gives" {
  var stdout = FakeStdout.new()
  code = with Console = edit stdout, Log = FakeLog.new() { main() }
  expect code == 0
  expect stdout.out.utf8_lossy() == "The draws average 0.500\n"
}

test "README.md shows the remedy as it is here" { expect is_in_readme(source) }
