import system { FakeLog, FakeStdout }

test "there's forest before the range, and desert behind it" {
  var stdout = FakeStdout.new()
  code = with Console = edit stdout, Log = FakeLog.new() { main() }
  expect code == 0
  expect stdout.out.contains("(22, 6) is forest") and stdout.out.contains("(42, 6) is desert")
}
