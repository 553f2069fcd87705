import system { FakeLog, FakeStdout }

test "the demo finds all three faults, and names their causes" {
  var stdout = FakeStdout.new()
  code = with Console = edit stdout, Log = FakeLog.new() { main() }
  expect code == 0

  lines = stdout.out.utf8_lossy().lines().map(line => line.words().list().join(" "))
  expect lines.has("820 575 28 180 0.762 1 latency")
  expect lines.has("900 450 78 38 0.204 2 cpu, requests")
  expect lines.has("980 4000 49 44 0.730 2 requests")
}
