import system { FakeLog, FakeStdout }

test "the demo draws slopes, reuses its envelope, and shows a bend" {
  var stdout = FakeStdout.new()
  code = with Console = edit stdout, Log = FakeLog.new() { main() }
  printed = stdout.out.utf8_lossy()
  expect code == 0
  expect printed.contains("\n5 accepted + ") and printed.contains("\n10005 accepted + ")
  expect printed.contains("the log density bends upward")
}
