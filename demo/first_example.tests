import system { FakeLog, FakeStdout }
import ../tests/readme { is_in_readme, readme }

const source: [u8] = embed "first_example.stet"

const output = """
  10 customers came this hour
  At most 15 come with probability 0.844
  Staff for 18 to cover 95% of hours
  The first took 3.7 minutes to serve
  A plausible rate is 0.030
  The 95% interval is 0.030 to 0.054

  """

test "the first example prints its six lines" {
  var stdout = FakeStdout.new()
  code = with Console = edit stdout, Log = FakeLog.new() { main() }
  expect code == 0
  expect stdout.out.utf8_lossy() == output
}

test "README.md shows the first example and its output as they are here" {
  expect is_in_readme(source)
  is_output_shown = readme.contains("```text\n{output}```")
  expect is_output_shown
}
