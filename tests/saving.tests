// Saving and reopening, as a user sees them. The numbered cases are those of the ticket that added
// them, "Keep the heap through sleep and power cuts".

import farheap { FarHeap, LayoutError, ReopenError }
import random
import farheap/bus { Address, Bus, Cost }
import farheap/chip { Chip }

const small_chip = 1 << 20
const large_chip = 8 << 20

with Bus = Chip.new(small_chip)

// Takes blocks of one size until the heap refuses.
fn fill(edit heap: FarHeap, bytes: Size) -> List<Address> {
  var blocks = List<Address>()
  loop {
    blocks.push(heap.allocate(bytes) catch :no_room { return blocks })
  }
}

fn reopened(size: Size = small_chip, zones: farheap.ZoneCount = 64, bookmark: u64 = 0) -> FarHeap {
  (heap, found) = FarHeap.reopen(0, size, zones: zones)
  expect found == bookmark
  heap
}

fn expect_no_save(start: Address = 0, size: Size = small_chip, unit: Int = 32, zones: Int = 64) {
  writes = Bus.traffic.writes
  expect FarHeap.reopen(start, size, unit, zones) fails ReopenError.no_saved_heap
  expect Bus.traffic.writes == writes
}

test "case 4: a chip that has never had a heap has no save" {
  var rng = random.new(1)
  byte = each(some(u8(0)), some(u8(0xff)), none)
  Bus.write(0, List.filled_by(small_chip, _ => byte else u8(rng.below(256))))
  expect_no_save()
  expect "{ReopenError.no_saved_heap}" == "no saved heap"
}

test "case 4: a save is only found with its own settings, and a new heap cancels it" {
  var heap = FarHeap(0, small_chip)
  _ = heap.allocate(100)
  heap.flush()
  expect_no_save()

  heap.save(1)
  expect_no_save(zones: 32)
  expect_no_save(unit: 64)
  expect_no_save(size: small_chip - 1)
  expect_no_save(start: 1, size: small_chip - 1)
  _ = reopened(bookmark: 1)

  expect FarHeap(0, small_chip, zones: each(64, 4)).last_cost().transfers() <= 4
  expect_no_save()
}

test "the smallest heap cancels the save of a large one" {
  var heap = FarHeap(0, small_chip)
  heap.save(1)
  heap.save(2)
  _ = FarHeap(0, 129, unit: 1, zones: 1)
  expect_no_save()
}

test "settings that a new heap refuses are refused in the same way, and cancel nothing" {
  var heap = FarHeap(0, small_chip)
  heap.save(1)
  traffic = copy Bus.traffic
  expect FarHeap(0, 190, zones: 1) fails :zones_too_small
  expect FarHeap.reopen(0, 190, zones: 1) fails LayoutError.zones_too_small
  expect FarHeap.reopen(0, 4 << 20, zones: 1) fails LayoutError.zones_too_large
  expect FarHeap.reopen(0, (1 << 32) + 1) fails LayoutError.past_last_address
  expect Bus.traffic == traffic
}

test "case 6: a sensor that sleeps after each block wakes cheaply, and keeps its zones"
    with Bus = Chip.new(large_chip) {
  set_time_limit(120s)
  var first = FarHeap(0, large_chip), blocks = List<Address>(), total = Cost {}
  first.save(0)
  for round in 0..10_000 {
    var heap = reopened(large_chip, bookmark: u64(round))
    expect heap.last_cost().transfers() <= 4
    total.add(heap.last_cost())
    blocks.push(heap.allocate(40))
    total.add(heap.last_cost())
    heap.save(u64(round + 1))
    total.add(heap.last_cost())
  }

  blocks.sort()
  for n in 1..blocks.size { expect blocks[n - 1] + 40 <= blocks[n] }
  expect total.transfers() <= 20 * 10_000 and total.bytes <= 5000 * 10_000
  var heap = reopened(large_chip, bookmark: 10_000)
  expect fill(edit heap, 116_384).size == 58
}

test "case 7: the smallest region at the default unit can be saved" with Bus = Chip.new(191) {
  var first = FarHeap(0, 191, zones: 1)
  address = first.allocate(32)
  first.save(7)

  var heap = reopened(191, zones: 1, bookmark: 7)
  expect heap.allocate(1) fails :no_room
  heap.free(address)
  expect heap.allocate(1) == address
}
