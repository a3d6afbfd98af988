import system { FakeLog, FakeStdout }

test "the sensor frees every reading that it stored, and can fill the chip again" {
  var stdout = FakeStdout.new()
  code = with Console = edit stdout, Log = FakeLog.new() { main() }
  expect code == 0
  expect stdout.out.utf8_lossy() == """
    set up: 1 call, 512 transfers, 136704 bytes
    stored: 18,504 calls, 3368 transfers, 187156 bytes
    refused: 1 call, 0 transfers, 0 bytes
    freed: 18,504 calls, 3606 transfers, 189476 bytes
    stored: 18,499 calls, 3376 transfers, 187680 bytes
    refused: 1 call, 0 transfers, 0 bytes
    freed: 18,499 calls, 3648 transfers, 190756 bytes

    """
}
