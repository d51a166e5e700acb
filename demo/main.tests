import system { FakeLog, FakeStdout }

test "the demo measures the worn pack, and reaches zero before the chair does" {
  var stdout = FakeStdout.new()
  with Console = edit stdout, Log = FakeLog.new() { main() }
  printed = stdout.out.utf8_lossy()
  expect printed.contains("measured at 25336 mAh")
  expect printed.contains("0.0 km   1.3 km")
}
