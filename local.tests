// What is done with no transfers, and the local memory that it takes.

import bytes
import random
import sim
import ./chip { Chip }

with Bus = Chip.new(1 << 16)

test "a run of new blocks shares its transfers" {
  var heap = FarHeap(0, 1 << 16, unit: 4, zones: 16), total = Cost {}
  size = each(4, 8, 12)
  for _ in 0..1300 {
    _ = heap.allocate(size)
    total.add(heap.last_cost())
  }

  expect total.transfers() <= if size == 12 { 32 } else { 0 }
}

test "a small block that's freed is used again with no transfers" {
  var heap = FarHeap(0, 1 << 16, zones: 16), rng = random.new(1)
  sizes = List.filled_by(900, n => 32 + n % 2 * 32)
  blocks = sizes.map(size => heap.allocate(size))
  heap.flush()
  for _ in 0..1000 {
    n = rng.below(900)
    heap.free(blocks[n])
    expect heap.last_cost() == Cost {}
    expect heap.allocate(sizes[n]) == blocks[n] and heap.last_cost() == Cost {}
  }
}

test "a flush doesn't write a full slab whose frees have all been used again" {
  var heap = FarHeap(0, 1 << 16, zones: 16)
  blocks = List.filled_by(heap.largest_block() / 32, _ => heap.allocate(32))
  heap.flush()
  heap.free(blocks[7])
  expect heap.allocate(32) == blocks[7]
  heap.flush()
  expect heap.last_cost() == Cost {}

  heap.free(blocks[7])
  heap.flush()
  expect heap.last_cost().reads == 0 and heap.last_cost().writes == 1
}

test "the heap stays within its local budget" {
  // Room for one heap in a list is its exact size, where `bytes.memory_size` only estimates.
  var heaps = List<FarHeap>()
  expect sim.bytes_allocated(() => heaps.reserve(100)) <= 100 * local_budget

  var heap = FarHeap(0, 1 << 16, unit: 4)
  empty = bytes.memory_size(heap) else panic("a heap can be measured")
  blocks = List.filled_by(5000, _ => heap.allocate(4))
  for at in 0..blocks.size by 2 { heap.free(blocks[at]) }
  expect bytes.memory_size(heap) == empty
}
