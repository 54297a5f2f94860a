import system { FakeLog, FakeStdout }

test "the demo finds the beam's three modes, and flags the one that grows" {
  var stdout = FakeStdout.new()
  code = with Console = edit stdout, Log = FakeLog.new() { main() }
  expect code == 0
  expect stdout.out.utf8_lossy().lines() == [
    "        Hz   decay/s amplitude     phase",
    "     12.00      2.01      3.00      0.50",
    "     75.00      5.92      0.99     -1.00",
    "     40.00     -1.02      0.10      1.99  growing",
    "Error in the fitted samples: 0.020",
    "Error in the 50 held back: 0.023, in a signal of 0.384",
  ]
}
