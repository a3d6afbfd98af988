// Shrinking, as a user sees it. The numbered cases are those of the ticket that added it, "Give
// back the unused end of a block".

import farheap { FarHeap, HeapError, ShrinkError }
import random
import farheap/bus { Address, Bus, Cost }
import farheap/chip { Chip }
import ./helpers/blocks { Clutter, clutter, fill, overlap }
import ./helpers/chips { large_chip, reopened, sleep, small_chip, small_zone }

with Bus = Chip.new(small_chip)

test "case 1: the end of a block is used again, and the rest keeps its bytes" {
  var heap = FarHeap(0, small_chip)
  a = heap.allocate(1000)
  written = List.filled_by(1000, n => u8(n % 251))
  Bus.write(a, written)
  heap.shrink(a, 100)

  rest = fill(edit heap, 32)
  expect rest.size == 28_860 and not rest.any(other => overlap(other, 32, a, 128))
  expect Bus.memory[a..a + 128] == written[..128]
}

test "case 2: a full heap gets a hole of exactly the freed units" {
  var heap = FarHeap(0, small_chip)
  blocks = List.filled_by(64, _ => heap.allocate(small_zone))
  heap.shrink(blocks[0], 4000)
  expect heap.allocate(10_433) fails :no_room
  expect heap.allocate(10_432) == blocks[0] + 4000
}

test "case 3: the present size changes nothing, and a larger one is refused" {
  var heap = FarHeap(0, small_chip)
  a = heap.allocate(1000)
  heap.shrink(a, 993)
  heap.shrink(a, 1024)
  expect heap.shrink(a, each(1025, 1 << 40, 1 << 56)) fails ShrinkError.too_large
  expect fill(edit heap, 32).size == 28_832
  expect "{ShrinkError.too_large}" == "too large"
}

test "case 4: a block can be shrunk again, down to one unit, and then freed" {
  var heap = FarHeap(0, small_chip)
  a = heap.allocate(1000)
  heap.shrink(a, 500)
  heap.shrink(a, 0)
  expect heap.shrink(a, 33) fails ShrinkError.too_large
  heap.free(a)
  heap.flush()
  expect fill(edit heap, small_zone).size == 64
}

test "case 5: only the start of a block can be shrunk" {
  var heap = FarHeap(0, small_chip)
  a = heap.allocate(1000)
  for address in [a + 1, a + 32, a + 1024, 0, (1 << 32) - 1] {
    expect heap.shrink(address, 32) fails ShrinkError.not_a_block
  }

  heap.flush()
  expect fill(edit heap, 32).size == 28_832
  expect "{ShrinkError.not_a_block}" == "not a block"
}

test "case 6: a run of captures packs tightly, and its shrinks are cheap" {
  var heap = FarHeap(0, small_chip), captures = List<Address>(), total = Cost {}
  loop {
    address = heap.allocate(4000) catch :no_room { break }
    heap.shrink(address, 1000)
    total.add(heap.last_cost())
    captures.push(address)
  }

  expect captures.size == 704 and total.transfers() <= 10 * 704
  for zone in captures.sorted().chunks(11) { expect zone[10] == zone[0] + 10 * 1024 }

  heap = FarHeap(0, small_chip)
  expect fill(edit heap, 4000).size == 192
}

test "case 7: a save keeps a block's new size" {
  var heap = FarHeap(0, small_chip)
  heap.shrink(heap.allocate(1000), 100)
  sleep(edit heap, small_chip, bookmark: 5)
  expect fill(edit heap, 32).size == 28_860
}

test "case 8: a block of many pages can be shrunk" with Bus = Chip.new(large_chip) {
  var heap = FarHeap(0, large_chip, zones: 4)
  blocks = List.filled_by(4, _ => heap.allocate(1_864_000))
  heap.shrink(blocks[0], 100_000)
  expect heap.allocate(1_764_001) fails :no_room
  expect heap.allocate(1_764_000) == blocks[0] + 100_000
}

test "a block that has been freed isn't a block, even while its free is waiting" {
  var heap = FarHeap(0, small_chip)
  size = each(32, 64, 1000)
  a = heap.allocate(size)
  if each(false, true) { _ = heap.allocate(size) }
  heap.free(a)
  if each(false, true) { heap.flush() }
  expect heap.shrink(a, each(0, size, 1 << 40)) fails ShrinkError.not_a_block
  expect heap.flush() succeeds
}

test "an earlier bad free is reported first, and can't take a block from the freed units" {
  var heap = FarHeap(0, small_chip)
  a = heap.allocate(1000)
  heap.free(a + 128)
  expect heap.shrink(a, 100) fails HeapError.bad_free(a + 128)
  expect heap.shrink(a, 1000) succeeds

  heap.shrink(a, 100)
  expect heap.allocate(100) == a + 128
  expect fill(edit heap, 32).size == 28_856
}

test "reopening undoes a shrink since the save" {
  var first = FarHeap(0, small_chip)
  a = first.allocate(1000)
  first.save(0)
  first.shrink(a, 100)
  _ = fill(edit first, 100)

  var heap = reopened(small_chip)
  expect heap.shrink(a, 1000) succeeds
  expect fill(edit heap, 32).size == 28_832
}

// Each shrink here has waiting changes to send, a backup to make, and a record of unknown size.
test "shrinks are cheap on a cluttered chip, even straight after waking"
    with Bus = Chip.new(large_chip) {
  set_time_limit(120s)
  var heap = FarHeap(0, large_chip)
  clutter(edit heap, each(Clutter.all))
  for _ in 0..64 {
    sleep(edit heap, large_chip)
    address = heap.allocate(40)
    heap.shrink(address, 20)
    expect heap.last_cost().transfers() <= 10
  }
}

test "shrinks are cheap among frees and saves, in any order" with Bus = Chip.new(large_chip) {
  set_time_limit(120s)
  var heap = FarHeap(0, large_chip), rng = random.new(1)
  size = each(64, 96, 1000)
  var blocks = fill(edit heap, size)
  rng.shuffle(edit blocks)
  for n in 0..500 {
    if n % 20 == 0 { sleep(edit heap, large_chip) } else if n % 10 == 0 { heap.save(0) }
    for address in blocks[n * 10 + 1..n * 10 + 10] { heap.free(address) }
    heap.shrink(blocks[n * 10], rng.below(size))
    expect heap.last_cost().transfers() <= 10
  }
}

// Keeps the start of each capture, with a reading after it, until they would fill 4 zones. Returns
// how many zones are then empty.
fn zones_left(most: Size, kept: Size, reading: Size?, sleeps: Bool) -> Int {
  var heap = FarHeap(0, small_chip)
  for _ in 0..4 * heap.largest_block() / (kept + (reading else 0)) {
    heap.shrink(heap.allocate(most), kept)
    if reading is some(bytes) { _ = heap.allocate(bytes) }
    if sleeps { sleep(edit heap, small_chip) }
  }

  fill(edit heap, heap.largest_block()).size
}

test "a run of captures isn't scattered over the zones, even if they start out in slabs" {
  set_time_limit(120s)
  (most, kept) = each((64, 32), (96, 32), (96, 64), (4000, 1024))
  reading = each(none, some(32), some(64), some(96))
  expect zones_left(most, kept, reading, sleeps: each(false, true)) >= 56
}
