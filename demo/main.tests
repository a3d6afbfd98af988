import system { FakeLog, FakeStdout }

test "the sensor frees every reading that it stored, and can fill the chip again" {
  var stdout = FakeStdout.new()
  code = with Console = edit stdout, Log = FakeLog.new() { main() }
  expect code == 0
  expect stdout.out.utf8_lossy() == """
    set up: 1 call, 0 transfers, 0 bytes
    stored: 18,149 calls, 323 transfers, 12997 bytes
    refused: 1 call, 2 transfers, 109 bytes
    freed: 18,149 calls, 64 transfers, 3879 bytes
    stored: 18,199 calls, 337 transfers, 13746 bytes
    refused: 1 call, 0 transfers, 0 bytes
    freed: 18,199 calls, 318 transfers, 22889 bytes

    """
}
