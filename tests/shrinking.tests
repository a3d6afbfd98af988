// Shrinking: which blocks and sizes are accepted, and what is given back.

import farheap { FarHeap, HeapError, ShrinkError }
import farheap/bus { Bus }
import farheap/chip { Chip }
import ./helpers/blocks { fill, overlap }
import ./helpers/chips {
  large_chip, paged_chip, reopened, sleep, small_chip, small_zone, tiny_chip,
}

with Bus = Chip.new(small_chip)

test "the end of a block is used again, and the rest keeps its bytes" {
  var heap = FarHeap(0, small_chip)
  a = heap.allocate(1000)
  written = List.filled_by(1000, n => u8(n % 251))
  Bus.write(a, written)
  heap.shrink(a, 100)

  rest = fill(edit heap, 32)
  expect rest.size == 28_860 and not rest.any(other => overlap(other, 32, a, 128))
  expect Bus.memory[a..a + 128] == written[..128]
}

test "a full heap gets a hole of exactly the freed units" {
  var heap = FarHeap(0, small_chip)
  blocks = List.filled_by(64, _ => heap.allocate(small_zone))
  heap.shrink(blocks[0], 4000)
  expect heap.allocate(10_433) fails :no_room
  expect heap.allocate(10_432) == blocks[0] + 4000
}

test "shrinking to the present size changes nothing, and a larger one is refused" {
  var heap = FarHeap(0, small_chip)
  a = heap.allocate(1000)
  heap.shrink(a, 993)
  heap.shrink(a, 1024)
  expect heap.shrink(a, each(1025, 1 << 40, 1 << 56)) fails ShrinkError.too_large
  expect fill(edit heap, 32).size == 28_832
  expect "{ShrinkError.too_large}" == "too large"
}

test "a block can be shrunk again, down to one unit, and then freed" {
  var heap = FarHeap(0, small_chip)
  a = heap.allocate(1000)
  heap.shrink(a, 500)
  heap.shrink(a, 0)
  expect heap.shrink(a, 33) fails ShrinkError.too_large
  heap.free(a)
  heap.flush()
  expect fill(edit heap, small_zone).size == 64
}

test "only the start of a block can be shrunk" {
  var heap = FarHeap(0, small_chip)
  a = heap.allocate(1000)
  for address in [a + 1, a + 32, a + 1024, 0, (1 << 32) - 1] {
    expect heap.shrink(address, 32) fails ShrinkError.not_a_block
  }

  heap.flush()
  expect fill(edit heap, 32).size == 28_832
  expect "{ShrinkError.not_a_block}" == "not a block"
}

test "a save keeps a block's new size" {
  var heap = FarHeap(0, small_chip)
  heap.shrink(heap.allocate(1000), 100)
  sleep(edit heap, small_chip, bookmark: 5)
  expect fill(edit heap, 32).size == 28_860
}

test "a block of many pages can be shrunk" with Bus = Chip.new(large_chip) {
  var heap = FarHeap(0, large_chip, zones: 4)
  blocks = List.filled_by(4, _ => heap.allocate(1_864_000))
  heap.shrink(blocks[0], 100_000)
  expect heap.allocate(1_764_001) fails :no_room
  expect heap.allocate(1_764_000) == blocks[0] + 100_000
}

test "a block that fills a zone of several pages gives back exactly its end"
    with Bus = Chip.new(paged_chip) {
  var heap = FarHeap(0, paged_chip)
  lowest = List.filled_by(64, _ => heap.allocate(232_896)).sorted()[0]
  heap.shrink(lowest, 32_768)
  if each(false, true) { sleep(edit heap, paged_chip) }
  expect heap.allocate(200_129) fails :no_room
  expect heap.allocate(200_128) == lowest + 32_768
}

test "more small blocks can be shrunk than the slabs keep track of, and no unit is lost" {
  var heap = FarHeap(0, tiny_chip, zones: 16)
  blocks = fill(edit heap, 64).sorted()
  expect blocks.size == 880
  for address in blocks[..6] { heap.shrink(address, 32) }
  if each(false, true) { sleep(edit heap, tiny_chip, zones: 16) }
  expect heap.allocate(64) fails :no_room
  expect fill(edit heap, 32).sorted() == blocks[..6].map(address => address + 32)
}

test "a block that has been freed isn't a block, even while its free is waiting" {
  var heap = FarHeap(0, small_chip)
  size = each(32, 64, 1000)
  a = heap.allocate(size)
  if each(false, true) { _ = heap.allocate(size) }
  heap.free(a)
  if each(false, true) { heap.flush() }
  expect heap.shrink(a, each(0, size, 1 << 40)) fails ShrinkError.not_a_block
  expect heap.flush() succeeds
}

test "an earlier bad free is reported first, and can't take a block from the freed units" {
  var heap = FarHeap(0, small_chip)
  a = heap.allocate(1000)
  heap.free(a + 128)
  expect heap.shrink(a, 100) fails HeapError.bad_free(a + 128)
  expect heap.shrink(a, 1000) succeeds

  heap.shrink(a, 100)
  expect heap.allocate(100) == a + 128
  expect fill(edit heap, 32).size == 28_856
}

test "reopening undoes a shrink since the save" {
  var first = FarHeap(0, small_chip)
  a = first.allocate(1000)
  first.save(0)
  first.shrink(a, 100)
  _ = fill(edit first, 100)

  var heap = reopened(small_chip)
  expect heap.shrink(a, 1000) succeeds
  expect fill(edit heap, 32).size == 28_832
}
