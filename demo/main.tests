import system { FakeLog, FakeStdout }

test "the coaster takes two pens, and is 100 mm across" {
  var stdout = FakeStdout.new(), log = FakeLog.new()
  code = with Console = edit stdout, Log = edit log { main() }
  expect code == 0
  expect stdout.out.utf8_lossy().count("M0 (MSG, load tool") == 2
  expect log.lines == ["covers X 10 to 110, and Y 10 to 110", "travels 2163 mm"]
}
