import system { FakeLog, FakeStdout }

test "the example prints what README.md shows" {
  var stdout = FakeStdout.new()
  with Console = edit stdout, Log = FakeLog.new() { main() }
  printed = stdout.out.utf8_lossy()
  expect printed.lines() == [
    "errors: kept 5 of 5 (places taken: 5, overflowed: 0)",
    "users: kept 20 of 50000 (places taken: 0, overflowed: 50000)",
    "ungrouped: kept 948 of 49995 (places taken: 50, overflowed: 18745)",
  ]
}
