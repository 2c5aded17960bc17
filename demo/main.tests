import system { FakeLog, FakeStdout }

test "the demo prints where its orders stall" {
  var stdout = FakeStdout.new()
  code = with Console = edit stdout, Log = FakeLog.new() { main() }
  expect code == 0
  expect stdout.out.utf8_lossy().lines() == [
    "step      reached  pending  expired  canceled",
    "cart            5        0        1         0",
    "payment         4        1        0         1",
    "delivery        2        0        0         0",
    "Finishers took 30 to 50 hours, and 40 on average.",
    "Order 105 has until 2027-01-12T12:00:00.000Z.",
  ]
}
