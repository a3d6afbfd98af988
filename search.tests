// Which zones a request reads, and when it is refused.

import random
import ./chip { Chip }

with Bus = Chip.new(1 << 16)

test "freed memory is used again" {
  var heap = small_heap()
  blocks = List.filled_by(4, _ => heap.allocate(heap.largest_block()))
  expect heap.allocate(1) fails :no_room
  heap.free(blocks[2])
  expect heap.allocate(heap.largest_block()) == blocks[2]
}

test "empty blocks have different addresses" {
  var heap = small_heap()
  expect heap.allocate(0) != heap.allocate(0)
}

test "a request that every summary rules out costs nothing" {
  var heap = small_heap()
  for _ in 0..4 { _ = heap.allocate(heap.largest_block() - 64) }
  heap.flush()
  expect heap.allocate(each(65, 1 << 20, 1 << 56)) fails :no_room
  expect heap.last_cost() == Cost {}
}

test "a search that finds nothing isn't repeated" {
  var heap = FarHeap(0, 1 << 16, zones: 16)
  for _ in 0..16 { _ = heap.allocate(heap.largest_block() - 9 * 32) }

  // The last zone's bound hasn't been lowered yet.
  expect heap.allocate(10 * 32) fails :no_room
  expect heap.last_cost().transfers() > 0
  expect heap.allocate(10 * 32) fails :no_room
  expect heap.last_cost() == Cost {}
}

test "pending frees that only fit a request together are applied before it's refused" {
  var heap = small_heap()
  blocks = List.filled_by(440, _ => heap.allocate(32)).sorted()
  for at in [0, 2, 4, 6, 200, 202, 201, 400] { heap.free(blocks[at]) }
  expect heap.allocate(96) == blocks[200]
  expect heap.allocate(each(64, 1 << 20)) fails :no_room
  expect heap.with_frees().is_empty()
}

test "a slab's holes serve other sizes before a request is refused" {
  var heap = FarHeap(0, 1 << 16, zones: 16)
  blocks = List.filled_by(heap.largest_block() / 64 * 16, _ => heap.allocate(64))
  for address in blocks[10..13] { heap.free(address) }
  expect heap.allocate(160) == blocks[10]
  expect heap.allocate(64) fails :no_room
}

test "a heap that's a quarter full keeps zones whole, however its blocks are freed"
    with Bus = Chip.new(1 << 20) {
  var heap = FarHeap(0, 1 << 20), rng = random.new(1)
  var blocks = List.filled_by(1000, _ => heap.allocate(rng.below(440)))
  for _ in 0..20_000 {
    edit address = blocks[rng.below(1000)]
    heap.free(address)
    address = heap.allocate(rng.below(440))
  }

  for _ in 0..24 { expect heap.allocate(heap.largest_block()) succeeds }
}
