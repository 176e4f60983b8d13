import system { FakeLog, FakeStdout }
import ../tests/helpers { expect_readme_shows }

const source: [u8] = embed "laps.stet"

test "the example gives the pose at the end of each piece on two laps" {
  var stdout = FakeStdout.new()
  code = with Console = edit stdout, Log = FakeLog.new() { main() }
  expect code == 0

  output = stdout.out.utf8_lossy()
  lines = output.lines()
  expect lines.size == 32
  expect lines[0] == "246.284124: (323.142062, 0.000000), 0.000000, 0"
  expect lines[16] == "1545.579886: (323.142062, 0.000000), 6.283185, 0"
  expect lines[17] == "1595.579886: (371.906446, 8.185702), 6.783185, 0.02"

  // The last spiral ends a rounding below the x axis, and `to_fixed` keeps that sign.
  expect lines[31] == "2598.591524: (76.857938, -0.000000), 12.566371, 0"
}

test "README.md shows this same code, with a user's import" { expect_readme_shows(source) }
