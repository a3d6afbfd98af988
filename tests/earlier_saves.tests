// Saves that earlier versions made, as fixed bytes. Never make these again with a later version.

import codec
import farheap { ShrinkError }
import farheap/bus { Address, Bus }
import farheap/chip { Chip }
import ./helpers/blocks { fill }
import ./helpers/chips { reopened, tiny_chip }

with Bus = Chip.new(tiny_chip)

// The tables as version 3bd8b4c left them, on a chip of zeros. It had made a slab of each size,
// shrunk a block in one, saved, and then changed two zones' records.
const earlier_tables: List<(Address, Text)> = [
  (0, "4661723100000000ffff00002000000010004d000000000000000552006e"),
  (59, "6b00036a00055e00010000001800001c00006e00026e00026e00026e00026e00026e00026e00026e"),
  (100, "026e00026e0002000000000001"),
  (1728, "03d001c00a"),
  (2132, "01c01701c00a"),
  (2536, "0230e13d01c006"),
  (2941, "d000c0"),
  (3344, "0340a1410701c004"),
  (3748, "0440017ab10001c008"),
  (3950, "0340017a0101c004"),
]

test "a save that an earlier version made reopens with the same blocks and bookmark" {
  Bus.write(0, [u8(0); 8192])
  for (address, hex) in earlier_tables {
    Bus.write(address, codec.from_hex(hex) else panic("it's hex"))
  }

  addresses = [8192, 8256, 11_712, 11_776, 15_232, 18_752, 22_272, 22_496, 25_792, 28_320]
  sizes = [32, 32, 32, 64, 512, 3520, 224, 2528, 2528, 96]
  var heap = reopened(tiny_chip, zones: 16, bookmark: 77)
  expect fill(edit heap, 32).size == 16 * 110 - sizes.sum() / 32
  for n, address in addresses {
    expect heap.shrink(address, sizes[n]) succeeds
    expect heap.shrink(address, sizes[n] + 1) fails ShrinkError.too_large
  }
}
