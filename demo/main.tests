import system { FakeLog, FakeStdout }

test "the demo runs all three studies" {
  var stdout = FakeStdout.new()
  code = with Console = edit stdout, Log = FakeLog.new() { main() }
  expect code == 0

  output = stdout.out.utf8_lossy()
  expect output.contains("by hospital: 6.72\n    bootstrap error 0.35\n    jackknife error 0.36\n")
  expect output.contains("in blocks of 50: 23.25\n    bootstrap error 0.88\n")
  expect output.ends_with("95% percentile  3.75 to 6.41\n    95% BCa         3.80 to 6.47\n")
}
