import system { FakeLog, FakeStdout }

test "the demo recovers the sway with zero delay" {
  var stdout = FakeStdout.new()
  code = with Console = edit stdout, Log = FakeLog.new() { main() }
  expect code == 0

  printed = stdout.out.utf8_lossy()
  expect printed.contains("zero_delay: a low_pass of order 5\n")
  expect printed.ends_with("The result is off by up to 0.000.\n")
}
