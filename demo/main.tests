import system { FakeLog, FakeStdout }

test "the demo prints what README.md shows" {
  var stdout = FakeStdout.new()
  code = with Console = edit stdout, Log = FakeLog.new() { main() }
  expect code == 0
  expect stdout.out.utf8_lossy().lines() == [
    "Deleting 10000 photos wrote 74 blocks.",
    "Starting up after a power cut read 17 blocks.",
    "listing-7/front.jpg is a picture of item 7.",
    "Files use 20000 blocks, and bookkeeping 279.",
  ]
}
