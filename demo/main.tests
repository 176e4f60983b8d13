import system { FakeLog, FakeStdout }

test "the demo lists both bends, and says what a wider one lacks" {
  var stdout = FakeStdout.new()
  code = with Console = edit stdout, Log = FakeLog.new() { main() }
  expect code == 0

  output = stdout.out.utf8_lossy()
  lines = output.lines()
  expect lines.size == 10
  expect lines[2] == "arc      at 124.0 m: (123.7,   4.1), heading  14.3°, curvature 0.0100"
  expect lines[8] == "end      at 656.1 m: (220.0, 500.0), heading  84.3°, curvature 0.0000"
  expect lines[9] == "A wider bend needs 60.07 m more from point 0 to 1."
}
