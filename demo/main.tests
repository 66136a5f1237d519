import system { FakeLog, FakeStdout }

test "the heat of the first heater crosses the pipe's seam" {
  var stdout = FakeStdout.new()
  code = with Console = edit stdout, Log = FakeLog.new() { main() }
  expect code == 0

  printed = stdout.out.utf8_lossy()
  lines = printed.lines()
  expect lines[0] == "3 colors, in planes of [399, 399, 399] cells"
  expect lines[7].starts_with("|*#@#*") and lines[7].ends_with("===+|")
}
