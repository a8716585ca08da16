import system { FakeLog, FakeStdout }

test "the scrub repairs the log and names the damaged file" {
  var stdout = FakeStdout.new()
  code = with Console = edit stdout, Log = FakeLog.new() { main() }
  expect code == 0
  expect stdout.out.utf8_lossy().lines() == ["Repaired: [2]", "Damaged: listing-8/front.jpg"]
}
