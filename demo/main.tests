import system { FakeLog, FakeStdout }

test "the demo counts its rows, and marks six plots around the lake" {
  var stdout = FakeStdout.new()
  code = with Console = edit stdout, Log = FakeLog.new() { main() }
  expect code == 0

  output = stdout.out.utf8_lossy()
  expect output.contains("999999998996 rows are left\n")
  expect output.contains("500000 rows are new, and 1000000498997 are left\n")
  expect output.count("#") == 6 and output.count("~") == 9
}
