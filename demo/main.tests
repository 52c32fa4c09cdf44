import system { FakeLog, FakeStdout }

test "every interval's row shows all three errors, kept whole" {
  var stdout = FakeStdout.new()
  with Console = edit stdout, Log = FakeLog.new() { main() }
  printed = stdout.out.utf8_lossy()
  lines = printed.lines()
  expect lines.size == 16
  for row in lines[2..] { expect row.words().get(3) == "3" and row.ends_with(" 1/1") }
}
