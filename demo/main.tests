import system { FakeLog, FakeStdout }

test "the demo reaches the far side of the Earth, and cuts its track once" {
  var stdout = FakeStdout.new()
  code = with Console = edit stdout, Log = FakeLog.new() { main() }
  expect code == 0

  printed = stdout.out.utf8_lossy()
  expect printed.contains("Salamanca is 19959679.267 m away, on a bearing of 161.07")
  expect printed.contains("180.0000\nThe track to Vancouver, piece 2:\n  -35.5474, -180.0000\n")
}
