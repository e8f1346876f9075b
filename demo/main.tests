import system { FakeLog, FakeStdout }

test "the demo prints its fits and a promise" {
  var stdout = FakeStdout.new()
  code = with Console = edit stdout, Log = FakeLog.new() { main() }
  expect code == 0
  expect stdout.out.utf8_lossy().lines() == [
    "10th percentile: 6.82 min + 3.45 min/km, pinned by trips [2, 12]",
    "50th percentile: 7.62 min + 3.82 min/km, pinned by trips [0, 14]",
    "90th percentile: 7.64 min + 6.07 min/km, pinned by trips [9, 13]",
    "For 6 km, promise 45 minutes.",
  ]
}
