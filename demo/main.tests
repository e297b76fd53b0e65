import system { FakeLog, FakeStdout }

test "the demo fetches and reads the same view" {
  var stdout = FakeStdout.new()
  with Console = edit stdout, Log = FakeLog.new() { main() }
  printed = stdout.out.utf8_lossy()
  expect printed.contains("Of 9 lines, fetch [7, 5, 3]\n")
  expect printed.ends_with("One pass needs room for 3 lines\nline 99\nline 97\nline 95\n")
}
