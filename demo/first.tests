import system { FakeLog, FakeStdout }

test "the first example prints what README.md shows" {
  var stdout = FakeStdout.new()
  with Console = edit stdout, Log = FakeLog.new() { main() }
  printed = stdout.out.utf8_lossy()
  expect printed.lines() == [
    "GET /cart 200: sent 299985, kept 9937, weights add up to 300353",
    "GET /cart 500: sent 15, kept 15, weights add up to 15",
  ]
}
