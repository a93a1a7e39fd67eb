import system { FakeLog, FakeStdout }

test "the technician sees the clogged filter first, and the month of retries on one line" {
  var stdout = FakeStdout.new()
  code = with Console = edit stdout, Log = FakeLog.new() { main() }
  expect code == 0

  output = stdout.out.utf8_lossy()
  expect output.contains("oldest first:\n  day 5 18:00:00  E2 filter clogged (carried forward)\n")
  expect output.contains("43,199 x [retry, drain started, E3 drain pump stalled] until day 329")
  expect output.contains("\n  E1 low water pressure, 100 times in 100 spells, first day 1 18:50:00")
}
