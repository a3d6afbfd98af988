// Saving and reopening: which saves are found, and which blocks they hold.

import farheap { FarHeap, LayoutError, ReopenError }
import random
import farheap/bus { Address, Bus }
import farheap/chip { Chip }
import ./helpers/blocks { fill, free_now, overlap }
import ./helpers/chips { large_chip, reopened, sleep, small_chip, small_zone, tiny_chip }
import ../power { chip_with }

with Bus = Chip.new(small_chip)

fn expect_no_save(start: Address = 0, size: Size = small_chip, unit: Int = 32, zones: Int = 64) {
  writes = Bus.traffic.writes
  expect FarHeap.reopen(start, size, unit, zones) fails ReopenError.no_saved_heap
  expect Bus.traffic.writes == writes
}

test "reopening gives exactly the blocks that were in use, and they keep their bytes" {
  var heap = FarHeap(0, small_chip)
  (a, b, c) = (heap.allocate(100), heap.allocate(100), heap.allocate(100))
  for n, address in [a, b, c] { Bus.write(address, [u8(n + 1); 100]) }
  heap.free(b)
  sleep(edit heap, small_chip, bookmark: u64.max_value())

  rest = fill(edit heap, 32)
  expect rest.size == 28_856
  expect not rest.any(other => overlap(other, 32, a, 100) or overlap(other, 32, c, 100))

  heap = reopened(small_chip, bookmark: u64.max_value())
  expect Bus.memory[a..a + 100] == [u8(1); 100] and Bus.memory[c..c + 100] == [u8(3); 100]
  expect free_now(edit heap, a) succeeds
  expect free_now(edit heap, b) fails :bad_free(b)
}

test "a free and an allocation after the save are undone" {
  var first = FarHeap(0, small_chip)
  blocks = List.filled_by(64, _ => first.allocate(small_zone))
  first.save(1)
  first.free(blocks[0])
  _ = first.allocate(32)
  first.flush()

  var heap = reopened(small_chip, bookmark: 1)
  expect heap.allocate(1) fails :no_room
  heap.free(blocks[0])
  expect heap.allocate(small_zone) == blocks[0]
}

test "a chip that has never had a heap has no save" {
  var rng = random.new(1)
  byte = each(some(u8(0)), some(u8(0xff)), none)
  Bus.write(0, List.filled_by(small_chip, _ => byte else u8(rng.below(256))))
  expect_no_save()
  expect "{ReopenError.no_saved_heap}" == "no saved heap"
}

test "a save is only found with its own settings, and a new heap cancels it" {
  var heap = FarHeap(0, small_chip)
  _ = heap.allocate(100)
  heap.flush()
  expect_no_save()

  heap.save(1)
  expect_no_save(zones: 32)
  expect_no_save(unit: 64)
  expect_no_save(size: small_chip - 1)
  expect_no_save(start: 1, size: small_chip - 1)
  _ = reopened(small_chip, bookmark: 1)

  expect FarHeap(0, small_chip, zones: each(64, 4)).last_cost().transfers() <= 3
  expect_no_save()
}

test "two heaps on one chip each have their own save" {
  split = small_chip - tiny_chip
  var low = FarHeap(0, split)
  _ = low.allocate(1000)
  low.save(1)
  var high = FarHeap(split, tiny_chip, zones: 1)
  _ = high.allocate(1000)
  high.save(2)
  _ = reopened(split, bookmark: 1)

  _ = FarHeap(0, split)
  expect_no_save(size: split)
  (woken, bookmark) = FarHeap.reopen(split, tiny_chip, zones: 1)
  high = woken
  expect bookmark == 2 and fill(edit high, 32).size == 1784
}

test "the smallest heap cancels the save of a large one" {
  var heap = FarHeap(0, small_chip)
  heap.save(1)
  heap.save(2)
  _ = FarHeap(0, 129, unit: 1, zones: 1)
  expect_no_save()
}

test "settings that a new heap refuses are refused in the same way, and cancel nothing" {
  var heap = FarHeap(0, small_chip)
  heap.save(1)
  traffic = copy Bus.traffic
  expect FarHeap(0, 190, zones: 1) fails :zones_too_small
  expect FarHeap.reopen(0, 190, zones: 1) fails LayoutError.zones_too_small
  expect FarHeap.reopen(0, 4 << 20, zones: 1) fails LayoutError.zones_too_large
  expect FarHeap.reopen(0, (1 << 32) + 1) fails LayoutError.past_last_address
  expect Bus.traffic == traffic
}

test "a save that reports a bad free saves nothing" {
  var first = FarHeap(0, small_chip)
  a = first.allocate(1000)
  first.save(1)
  b = first.allocate(1000)
  first.free(a + 32)
  expect first.save(2) fails :bad_free(a + 32)

  with Bus = chip_with(Bus.memory) {
    var copied = reopened(small_chip, bookmark: 1)
    expect_only(edit copied, [a], 1000)
  }

  sleep(edit first, small_chip, bookmark: 2)
  expect_only(edit first, [a, b], 1000)
}

// Checks that these are the only blocks in use, in a heap of 28,864 units.
fn expect_only(edit heap: FarHeap, blocks: [Address], bytes: Size) {
  rest = fill(edit heap, 32)
  expect rest.size == 28_864 - blocks.size * bytes.ceil_div(32)
  for address in blocks {
    expect not rest.any(other => overlap(other, 32, address, bytes))
    expect free_now(edit heap, address) succeeds
  }
}

test "the smallest region at the default unit can be saved" with Bus = Chip.new(191) {
  var heap = FarHeap(0, 191, zones: 1)
  address = heap.allocate(32)
  sleep(edit heap, 191, zones: 1, bookmark: 7)
  expect heap.allocate(1) fails :no_room
  heap.free(address)
  expect heap.allocate(1) == address
}

test "changes to zones of many pages are undone" with Bus = Chip.new(large_chip) {
  set_time_limit(120s)
  var first = FarHeap(0, large_chip, zones: 4)
  blocks = List.filled_by(4, _ => first.allocate(1_000_000))
  first.save(0)
  for address in blocks { first.free(address) }
  for _ in 0..5000 { _ = first.allocate(100) }
  first.flush()

  var heap = reopened(large_chip, zones: 4)
  rest = fill(edit heap, 32)
  expect rest.size == 108_000
  for address in blocks {
    expect not rest.any(other => overlap(other, 32, address, 1_000_000))
  }
}

test "what a reopening has undone doesn't have to be undone again" {
  var first = FarHeap(0, small_chip)
  blocks = fill(edit first, 5000)
  first.save(0)
  for address in blocks[..blocks.size / 2] { first.free(address) }
  _ = fill(edit first, 100)

  expect reopened(small_chip).last_cost().writes > 0
  expect reopened(small_chip).last_cost().transfers() == 2
}
