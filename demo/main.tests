import system { FakeLog, FakeStdout }

test "the night call pushes Ada's duty back by five hours" {
  var stdout = FakeStdout.new()
  code = with Console = edit stdout, Log = FakeLog.new() { main() }
  expect code == 0
  expect stdout.out.utf8_lossy().lines() == [
    "day 1 23:00  Ada: duty from day 2 08:00, next call day 2 08:00",
    "day 1 23:00  Ben: duty from any time, next call day 1 23:00",
    "day 2 03:00  call to Ada: timed_out, rest restarted",
    "day 2 03:05  call to Ben: declined, rest undisturbed",
    "day 2 08:00  Ada: duty from day 2 13:00, next call day 2 13:00",
    "day 2 13:00  call to Ada: accepted, rest undisturbed",
  ]
}
