import system { FakeLog, FakeStdout }

test "the demo finds the squats and the curls, and nothing else" {
  var stdout = FakeStdout.new()
  with Console = edit stdout, Log = FakeLog.new() { _ = main() }
  printed = stdout.out.utf8_lossy()
  expect printed.count("starts") == 2
  expect printed.contains(
    "slowing since repetition 5\nSet 1 ends: 6 full, 0 partial\nRest for 20.1 s"
  )
  expect printed.ends_with("Set 2 ends: 4 full, 1 partial\n")
}
