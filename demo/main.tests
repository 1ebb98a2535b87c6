import system { FakeLog, FakeStdout }

test "the sale comes first, and the sold-out return is missing" {
  var stdout = FakeStdout.new()
  code = with Console = edit stdout, Log = FakeLog.new() { main() }
  expect code == 0
  expect stdout.out.utf8_lossy().lines() == [
    "95 offers in 497 bytes",
    "Returns for LHR-AMS Fri 09:05",
    "  AMS-LHR Sun 18:40  $99.05",
    "  AMS-LHR Sun 14:40  $140.65",
    "  AMS-LHR Sun 15:40  $142.75",
    "  AMS-LHR Sun 17:40  $146.95",
    "  AMS-LHR Sun 19:40  $151.15",
  ]
}
