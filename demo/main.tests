import system { FakeLog, FakeStdout }

test "the sensor frees every reading that it stored, and can fill the chip again" {
  var stdout = FakeStdout.new()
  code = with Console = edit stdout, Log = FakeLog.new() { main() }
  expect code == 0
  expect stdout.out.utf8_lossy() == """
    set up: 1 call, 2 transfers, 17 bytes
    stored: 18,299 calls, 78 transfers, 695 bytes
    refused: 1 call, 0 transfers, 0 bytes
    freed: 18,299 calls, 913 transfers, 5132 bytes
    stored: 18,499 calls, 190 transfers, 4097 bytes
    refused: 1 call, 31 transfers, 124 bytes
    freed: 18,499 calls, 913 transfers, 13328 bytes

    """
}
