import system { FakeLog, FakeStdout }

// What the demo prints for the free workout, and for the guided one.
fn printed() -> (Text, Text) {
  var stdout = FakeStdout.new()
  with Console = edit stdout, Log = FakeLog.new() { _ = main() }
  all = stdout.out.utf8_lossy()
  (free, guided) = all.cut_text("\nA guided workout\n")
  (free, guided else panic("both are shown"))
}

test "the demo finds the squats and the curls, and nothing else" {
  (free, _) = printed()
  expect free.count("starts") == 2
  expect free.contains("slowing since repetition 5\nSet 1 ends: 6 full, 0 partial\nRest for 20.1 s")
  expect free.ends_with("Set 2 ends: 4 full, 1 partial\n")
}

test "each cue of the guided workout ends a set, and the walks make none" {
  (_, guided) = printed()
  expect guided.count("starts") == 3
  expect guided.contains("Set 1 ends: 4 full, 0 partial\n> Take a break\n> Do 4 curls\n")
  expect guided.contains("Set 2 ends: 4 full, 0 partial\n> Go straight on to 4 raises\n")
  expect guided.ends_with("Set 3 ends: 4 full, 0 partial\n")
}
