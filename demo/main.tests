import system { FakeLog, FakeStdout }

test "the demo prints both filters, and recovers the sway with zero delay" {
  var stdout = FakeStdout.new()
  code = with Console = edit stdout, Log = FakeLog.new() { main() }
  expect code == 0

  expect stdout.out.utf8_lossy() == """
    Away from its ends, the recording is off by up to 1.085.

    forward: a low_pass of order 7
      b = 0.042143 0.042143 0.000000, a = 1 -0.915714 0.000000
      b = 0.001832 0.003663 0.001832, a = 1 -1.888843 0.896170
      b = 0.001895 0.003790 0.001895, a = 1 -1.954084 0.961664
      b = 0.001790 0.003581 0.001790, a = 1 -1.846188 0.853350
      Its ripple is 0.039 dB, and its reduction 64.1 dB.
      The result is off by up to 1.208.

    zero_delay: a low_pass of order 5
      b = 0.052805 0.052805 0.000000, a = 1 -0.894390 0.000000
      b = 0.002843 0.005685 0.002843, a = 1 -1.823620 0.834990
      b = 0.002995 0.005991 0.002995, a = 1 -1.921604 0.933585
      Its ripple is 0.028 dB, and its reduction 71.1 dB.
      The result is off by up to 0.000.

    """
}
