import system { FakeLog, FakeStdout }

test "the ship's tail hits the top of the first spike" {
  var stdout = FakeStdout.new()
  code = with Console = edit stdout, Log = FakeLog.new() { main() }
  expect code == 0
  expect stdout.out.utf8_lossy().starts_with("The ship hits the rock at (19, 6).\n")

  // The ship is drawn one step before that. This is the row with its nose.
  expect stdout.out.utf8_lossy().lines()[7] == "#.................####.....................#"
}
