import system { FakeLog, FakeStdout }

test "the demo shows a finished run, a starved one and a circular wait" {
  var stdout = FakeStdout.new()
  code = with Console = edit stdout, Log = FakeLog.new() { main() }
  printed = stdout.out.utf8_lossy()
  expect code == 0
  expect printed.contains("  encoder advances encoded to 50\n  preview wakes\n")
  expect printed.contains("  encoder (failed) needed 50, but the scripts only add up to 48\n")
  expect printed.contains("circular wait: decoder, encoder\n")
}
