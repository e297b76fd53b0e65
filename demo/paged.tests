import system { FakeLog, FakeStdout }

test "the demo fetches the last three lines" {
  var stdout = FakeStdout.new()
  with Console = edit stdout, Log = FakeLog.new() { expect main() == 0 }
  expect stdout.out.utf8_lossy() == "line 999997\nline 999998\nline 999999\nThat took 27 requests\n"
}
