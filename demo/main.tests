import system { FakeLog, FakeStdout }

test "the sensor frees every reading that it stored, and can fill the chip again" {
  var stdout = FakeStdout.new()
  code = with Console = edit stdout, Log = FakeLog.new() { main() }
  expect code == 0
  expect stdout.out.utf8_lossy() == """
    set up: 1 call, 2 transfers, 17 bytes
    stored: 18,299 calls, 78 transfers, 689 bytes
    refused: 1 call, 0 transfers, 0 bytes
    freed: 18,299 calls, 914 transfers, 5140 bytes
    stored: 18,499 calls, 219 transfers, 5625 bytes
    refused: 1 call, 31 transfers, 124 bytes
    freed: 18,499 calls, 930 transfers, 14171 bytes

    """
}
