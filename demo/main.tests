import system { FakeLog, FakeStdout }

test "the demo singles out the summer bursts by the harbor" {
  var stdout = FakeStdout.new()
  code = with Console = edit stdout, Log = FakeLog.new() { main() }
  lines = stdout.out.utf8_lossy()
  expect code == 0
  expect lines.starts_with("Harbor, Docks (Jul to Sep): worth a look\n  42 bursts, 30.3 more than")
  expect lines.count("could well be luck") == 2
}
