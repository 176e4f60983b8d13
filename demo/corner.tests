import system { FakeLog, FakeStdout }
import ../tests/helpers { expect_readme_shows, readme }

const source: [u8] = embed "corner.stet"

test "README.md shows this same code, and all that it prints" {
  expect_readme_shows(source)

  var stdout = FakeStdout.new()
  code = with Console = edit stdout, Log = FakeLog.new() { main() }
  expect code == 0
  expect readme.contains(concat(["```text\n", stdout.out, "```"]))
}
