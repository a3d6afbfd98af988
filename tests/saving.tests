// Saving and reopening, as a user sees them. The numbered cases are those of the ticket that added
// them, "Keep the heap through sleep and power cuts".

import codec
import farheap { FarHeap, LayoutError, ReopenError, ShrinkError }
import random
import farheap/bus { Address, Bus, Cost }
import farheap/chip { Chip }
import ./helpers/blocks { Clutter, clutter, fill, free_now, overlap }
import ../power { chip_with }
import ./helpers/chips {
  large_chip, large_zone, reopened, sleep, small_chip, small_zone, tiny_chip,
}

with Bus = Chip.new(small_chip)

fn expect_no_save(start: Address = 0, size: Size = small_chip, unit: Int = 32, zones: Int = 64) {
  writes = Bus.traffic.writes
  expect FarHeap.reopen(start, size, unit, zones) fails ReopenError.no_saved_heap
  expect Bus.traffic.writes == writes
}

test "case 1: exactly the blocks that were in use are, and they keep their bytes" {
  var heap = FarHeap(0, small_chip)
  (a, b, c) = (heap.allocate(100), heap.allocate(100), heap.allocate(100))
  for n, address in [a, b, c] { Bus.write(address, [u8(n + 1); 100]) }
  heap.free(b)
  sleep(edit heap, small_chip, bookmark: u64.max_value())

  rest = fill(edit heap, 32)
  expect rest.size == 28_856
  expect not rest.any(other => overlap(other, 32, a, 100) or overlap(other, 32, c, 100))

  heap = reopened(small_chip, bookmark: u64.max_value())
  expect Bus.memory[a..a + 100] == [u8(1); 100] and Bus.memory[c..c + 100] == [u8(3); 100]
  expect free_now(edit heap, a) succeeds
  expect free_now(edit heap, b) fails :bad_free(b)
}

test "case 2: a free and an allocation after the save are undone" {
  var first = FarHeap(0, small_chip)
  blocks = List.filled_by(64, _ => first.allocate(small_zone))
  first.save(1)
  first.free(blocks[0])
  _ = first.allocate(32)
  first.flush()

  var heap = reopened(small_chip, bookmark: 1)
  expect heap.allocate(1) fails :no_room
  heap.free(blocks[0])
  expect heap.allocate(small_zone) == blocks[0]
}

test "case 4: a chip that has never had a heap has no save" {
  var rng = random.new(1)
  byte = each(some(u8(0)), some(u8(0xff)), none)
  Bus.write(0, List.filled_by(small_chip, _ => byte else u8(rng.below(256))))
  expect_no_save()
  expect "{ReopenError.no_saved_heap}" == "no saved heap"
}

test "case 4: a save is only found with its own settings, and a new heap cancels it" {
  var heap = FarHeap(0, small_chip)
  _ = heap.allocate(100)
  heap.flush()
  expect_no_save()

  heap.save(1)
  expect_no_save(zones: 32)
  expect_no_save(unit: 64)
  expect_no_save(size: small_chip - 1)
  expect_no_save(start: 1, size: small_chip - 1)
  _ = reopened(small_chip, bookmark: 1)

  expect FarHeap(0, small_chip, zones: each(64, 4)).last_cost().transfers() <= 4
  expect_no_save()
}

test "the smallest heap cancels the save of a large one" {
  var heap = FarHeap(0, small_chip)
  heap.save(1)
  heap.save(2)
  _ = FarHeap(0, 129, unit: 1, zones: 1)
  expect_no_save()
}

test "settings that a new heap refuses are refused in the same way, and cancel nothing" {
  var heap = FarHeap(0, small_chip)
  heap.save(1)
  traffic = copy Bus.traffic
  expect FarHeap(0, 190, zones: 1) fails :zones_too_small
  expect FarHeap.reopen(0, 190, zones: 1) fails LayoutError.zones_too_small
  expect FarHeap.reopen(0, 4 << 20, zones: 1) fails LayoutError.zones_too_large
  expect FarHeap.reopen(0, (1 << 32) + 1) fails LayoutError.past_last_address
  expect Bus.traffic == traffic
}

test "case 5: a save that reports a bad free saves nothing" {
  var first = FarHeap(0, small_chip)
  a = first.allocate(1000)
  first.save(1)
  b = first.allocate(1000)
  first.free(a + 32)
  expect first.save(2) fails :bad_free(a + 32)

  with Bus = chip_with(Bus.memory) {
    var copied = reopened(small_chip, bookmark: 1)
    expect_only(edit copied, [a], 1000)
  }

  sleep(edit first, small_chip, bookmark: 2)
  expect_only(edit first, [a, b], 1000)
}

// Checks that these are the only blocks in use, in a heap of 28,864 units.
fn expect_only(edit heap: FarHeap, blocks: [Address], bytes: Size) {
  rest = fill(edit heap, 32)
  expect rest.size == 28_864 - blocks.size * bytes.ceil_div(32)
  for address in blocks {
    expect not rest.any(other => overlap(other, 32, address, bytes))
    expect free_now(edit heap, address) succeeds
  }
}

test "case 6: a sensor that sleeps after each block wakes cheaply, and keeps its zones"
    with Bus = Chip.new(large_chip) {
  set_time_limit(120s)
  var first = FarHeap(0, large_chip), blocks = List<Address>(), total = Cost {}
  first.save(0)
  for round in 0..10_000 {
    var heap = reopened(large_chip, bookmark: u64(round))
    expect heap.last_cost().transfers() <= 4
    total.add(heap.last_cost())
    blocks.push(heap.allocate(40))
    total.add(heap.last_cost())
    heap.save(u64(round + 1))
    total.add(heap.last_cost())
  }

  blocks.sort()
  for n in 1..blocks.size { expect blocks[n - 1] + 40 <= blocks[n] }
  expect total.transfers() <= 20 * 10_000 and total.bytes <= 5000 * 10_000
  var heap = reopened(large_chip, bookmark: 10_000)
  expect fill(edit heap, large_zone).size == 58
}

test "case 7: the smallest region at the default unit can be saved" with Bus = Chip.new(191) {
  var heap = FarHeap(0, 191, zones: 1)
  address = heap.allocate(32)
  sleep(edit heap, 191, zones: 1, bookmark: 7)
  expect heap.allocate(1) fails :no_room
  heap.free(address)
  expect heap.allocate(1) == address
}

test "case 8: changes to zones of many pages are undone" with Bus = Chip.new(large_chip) {
  set_time_limit(120s)
  var first = FarHeap(0, large_chip, zones: 4)
  blocks = List.filled_by(4, _ => first.allocate(1_000_000))
  first.save(0)
  for address in blocks { first.free(address) }
  for _ in 0..5000 { _ = first.allocate(100) }
  first.flush()

  var heap = reopened(large_chip, zones: 4)
  rest = fill(edit heap, 32)
  expect rest.size == 108_000
  for address in blocks {
    expect not rest.any(other => overlap(other, 32, address, 1_000_000))
  }
}

test "what a reopening has undone doesn't have to be undone again" {
  var first = FarHeap(0, small_chip)
  blocks = fill(edit first, 5000)
  first.save(0)
  for address in blocks[..blocks.size / 2] { first.free(address) }
  _ = fill(edit first, 100)

  expect reopened(small_chip).last_cost().writes > 0
  expect reopened(small_chip).last_cost().transfers() == 2
}

// The tables as version 3bd8b4c left them, on a chip of zeros. It had made a slab of each size,
// shrunk a block in one, saved, and then changed two zones' records.
const earlier_tables: List<(Address, Text)> = [
  (0, "4661723100000000ffff00002000000010004d000000000000000552006e"),
  (59, "6b00036a00055e00010000001800001c00006e00026e00026e00026e00026e00026e00026e00026e"),
  (100, "026e00026e0002000000000001"),
  (1728, "03d001c00a"),
  (2132, "01c01701c00a"),
  (2536, "0230e13d01c006"),
  (2941, "d000c0"),
  (3344, "0340a1410701c004"),
  (3748, "0440017ab10001c008"),
  (3950, "0340017a0101c004"),
]

test "a save that an earlier version made reopens with the same blocks and bookmark" {
  Bus.write(0, [u8(0); 8192])
  for (address, hex) in earlier_tables {
    Bus.write(address, codec.from_hex(hex) else panic("it's hex"))
  }

  addresses = [8192, 8256, 11_712, 11_776, 15_232, 18_752, 22_272, 22_496, 25_792, 28_320]
  sizes = [32, 32, 32, 64, 512, 3520, 224, 2528, 2528, 96]
  var heap = reopened(tiny_chip, zones: 16, bookmark: 77)
  expect fill(edit heap, 32).size == 16 * 110 - sizes.sum() / 32
  for n, address in addresses {
    expect heap.shrink(address, sizes[n]) succeeds
    expect heap.shrink(address, sizes[n] + 1) fails ShrinkError.too_large
  }
}

// Makes the requests over and over, until its blocks would fill 8 zones. Returns how many zones
// are then empty.
fn zones_left(requests: [Request], sleeps: Bool) -> Int {
  var heap = FarHeap(0, large_chip), stored = 0
  while stored < 8 * heap.largest_block() {
    for request in requests {
      address = heap.allocate(request.bytes) catch :no_room { return 0 }
      if request.is_kept { stored += request.bytes.round_up(32) } else { heap.free(address) }
      if sleeps { sleep(edit heap, large_chip) }
    }
  }

  fill(edit heap, heap.largest_block()).size
}

data Request { bytes: Size, is_kept: Bool = true }

test "sleeping doesn't scatter blocks of one size" with Bus = Chip.new(large_chip) {
  set_time_limit(120s)
  requests = [Request { bytes: each(32, 100, 1000, 10_000, 35_000) }]
  expect zones_left(requests, sleeps: true) >= zones_left(requests, sleeps: false)
}

test "sleeping doesn't scatter small blocks that come between large ones"
    with Bus = Chip.new(large_chip) {
  set_time_limit(120s)
  var requests = List.filled(each(1, 9, 49), Request { bytes: 3000 })
  requests.push(Request { bytes: each(20_000, 70_000, large_zone), is_kept: each(true, false) })

  // Some of these scatter blocks with no sleeping, and even over all of the zones.
  expect zones_left(requests, sleeps: true) >= max(zones_left(requests, sleeps: false), 48)
}

test "waking is cheap on a chip that's up to 85% full" with Bus = Chip.new(large_chip) {
  set_time_limit(120s)
  var heap = FarHeap(0, large_chip), total = Cost {}
  clutter(edit heap, each(Clutter.all))
  heap.save(0)
  for _ in 0..64 {
    heap = reopened(large_chip)
    expect heap.last_cost().transfers() <= 4
    total.add(heap.last_cost())
    _ = heap.allocate(40)
    total.add(heap.last_cost())
    heap.save(0)
    total.add(heap.last_cost())
  }

  expect total.transfers() <= 20 * 64 and total.bytes <= 5000 * 64
}
