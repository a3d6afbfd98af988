// Saves that earlier versions made, as fixed bytes. Never make these again with a later version.

import codec
import farheap { FarHeap, ShrinkError }
import farheap/bus { Address, Bus }
import farheap/chip { Chip }
import ./helpers/blocks { fill }
import ./helpers/chips { reopened, tiny_chip }

with Bus = Chip.new(tiny_chip)

// Writes the tables of a heap of 16 zones, and reopens it. Their other bytes are zeros.
fn reopened_from(tables: [(Address, Text)], bookmark: u64) -> FarHeap {
  Bus.write(0, [u8(0); 8192])
  for (address, hex) in tables {
    Bus.write(address, codec.from_hex(hex) else panic("it's hex"))
  }

  reopened(tiny_chip, zones: 16, bookmark)
}

fn expect_block(edit heap: FarHeap, address: Address, bytes: Size) {
  expect heap.shrink(address, bytes) succeeds
  expect heap.shrink(address, bytes + 1) fails ShrinkError.too_large
}

// The tables as version 3bd8b4c left them, on a chip of zeros. It had made a slab of each size,
// shrunk a block in one, saved, and then changed two zones' records.
const tables_before_first_fit: List<(Address, Text)> = [
  (0, "4661723100000000ffff00002000000010004d000000000000000552006e"),
  (59, "6b00036a00055e00010000001800001c00006e00026e00026e00026e00026e00026e00026e00026e"),
  (100, "026e00026e0002000000000001"),
  (1728, "03d001c00a"),
  (2132, "01c01701c00a"),
  (2536, "0230e13d01c006"),
  (2941, "d000c0"),
  (3344, "0340a1410701c004"),
  (3748, "0440017ab10001c008"),
  (3950, "0340017a0101c004"),
]

test "a save from before first fit reopens with the same blocks and bookmark" {
  addresses = [8192, 8256, 11_712, 11_776, 15_232, 18_752, 22_272, 22_496, 25_792, 28_320]
  sizes = [32, 32, 32, 64, 512, 3520, 224, 2528, 2528, 96]
  var heap = reopened_from(tables_before_first_fit, bookmark: 77)
  expect fill(edit heap, 32).size == 16 * 110 - sizes.sum() / 32
  for n, address in addresses { expect_block(edit heap, address, sizes[n]) }
}

// The tables as version 6b6e1c6 left them. It had filled a slab with 55 blocks of 64 bytes, and
// shrunk the eleventh to 32. Then it took 1,000 bytes, kept 100, took 1,000 more, and saved.
const tables_with_split_grid: List<(Address, Text)> = [
  (0, "4661723100000000ffff000020000000100009"),
  (59, "0100044a00816e00026e00026e00026e00026e00026e00026e00026e00026e00026e00026e00026e"),
  (99, "00026e00026e0002"),
  (1728, "6cf0151001300e"),
  (2132, "0230717801c004"),
]

test "a save with a split grid and a skipped zone reopens with the same blocks and bookmark" {
  var heap = reopened_from(tables_with_split_grid, bookmark: 9)
  expect fill(edit heap, 32).size == 1615
  for n in 0..55 {
    expect_block(edit heap, 8192 + n * 64, if n == 10 { 32 } else { 64 })
  }

  expect_block(edit heap, 11_712, 128)
  expect_block(edit heap, 11_840, 1024)
}
