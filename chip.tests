test "the chip keeps what's written, and counts each transfer" with Bus = Chip.new(64) {
  Bus.write(60, [1, 2, 3, 4])
  var into = [u8(0); 2]
  Bus.read(61, edit into)
  expect into == [2, 3]
  expect Bus.traffic == Cost { reads: 1, writes: 1, bytes: 6 }
  expect Bus.traffic.byte_times(setup: 50) == 106
}
