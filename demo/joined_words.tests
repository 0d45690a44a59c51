import system { FakeLog, FakeStdout }

const readme: [u8] = embed "../README.md"
const source: [u8] = embed "joined_words.stet"

test "the example prints the mean that its comment gives" {
  var stdout = FakeStdout.new()
  code = with Console = edit stdout, Log = FakeLog.new() { main() }
  expect code == 0
  expect stdout.out.utf8_lossy() == "The draws average 0.500\n"
}

test "README.md shows this very program, with a user's import" {
  rest = source.utf8_lossy().cut_text("import distributions").1 else panic("it imports the package")
  is_shown = readme.contains("```stet\nimport stats/distributions{rest}```")
  expect is_shown
}
