import bytes
import sim
import ./bus { Bus }
import ./chip { Chip }

with Bus = Chip.new(1 << 16)

// Four zones of 110 units.
fn small_heap() -> FarHeap { FarHeap(0, 1 << 14, zones: 4) }

test "freed memory is used again" {
  var heap = small_heap()
  blocks = List.filled_by(4, _ => heap.allocate(heap.largest_block()))
  expect heap.allocate(1) fails :no_room
  heap.free(blocks[2])
  expect heap.allocate(heap.largest_block()) == blocks[2]
}

test "a request that every summary rules out costs nothing" {
  var heap = small_heap()
  for _ in 0..4 { _ = heap.allocate(heap.largest_block() - 64) }
  expect heap.allocate(each(65, 1 << 20, 1 << 56)) fails :no_room
  expect heap.last_cost() == Cost {}
}

test "a search that finds nothing isn't repeated" {
  var heap = FarHeap(0, 1 << 16, zones: 16)
  for _ in 0..16 { _ = heap.allocate(heap.largest_block() - 9 * 32) }

  // Each bound is now 15 units, since that's all that the list of a 9-unit hole says.
  expect heap.allocate(10 * 32) fails :no_room
  expect heap.last_cost().reads > 0
  expect heap.allocate(10 * 32) fails :no_room
  expect heap.last_cost() == Cost {}
}

test "a run of small blocks shares its transfers" {
  var heap = FarHeap(0, 1 << 16, zones: 1), total = Cost {}
  for _ in 0..1600 {
    _ = heap.allocate(32)
    total.add(heap.last_cost())
  }

  // Sixteen headers share a line, which is read once and written once.
  expect total.reads <= 101 and total.writes <= 101
}

test "empty blocks have different addresses" {
  var heap = small_heap()
  expect heap.allocate(0) != heap.allocate(0)
}

test "the heap stays within its local budget" {
  // Room for one heap in a list is its exact size, where `bytes.memory_size` only estimates.
  var heaps = List<FarHeap>()
  expect sim.bytes_allocated(() => heaps.reserve(100)) <= 100 * local_budget

  var heap = FarHeap(0, 1 << 16, unit: 4)
  empty = bytes.memory_size(heap) else panic("a heap can be measured")
  blocks = List.filled_by(5000, _ => heap.allocate(4))
  for at in 0..blocks.size by 2 { heap.free(blocks[at]) }
  expect bytes.memory_size(heap) == empty
}

test "frees cost nothing until the queue fills, and then only the fullest zone is visited" {
  var heap = small_heap()
  blocks = List.filled_by(440, _ => heap.allocate(32))
  heap.flush()
  for address in blocks[..30] + blocks[110..127] {
    heap.free(address)
    expect heap.last_cost() == Cost {}
  }

  heap.free(blocks[127])
  expect heap.pending.size == 18 and heap.bounds[..4] == [30, 0, 0, 0]
  expect heap.last_cost().transfers() <= 4
}

test "pending frees that only fit a request together are applied before it's refused" {
  var heap = small_heap()
  blocks = List.filled_by(440, _ => heap.allocate(32))
  for at in [0, 2, 4, 6, 200, 202, 201, 400] { heap.free(blocks[at]) }
  expect heap.allocate(96) == blocks[202]
  expect heap.allocate(each(64, 1 << 20)) fails :no_room
  expect heap.pending.size == 0
}

test "an address that can't start a block is reported at once" {
  var heap = small_heap()
  address = each(0, heap.allocate(64) + 1, 1 << 14, (1 << 32) - 1)
  expect heap.free(address) fails :bad_free(address)
}

test "a double free is reported, and doesn't take the block from its next owner" {
  var heap = small_heap()
  address = heap.allocate(64)
  heap.free(address)
  expect heap.free(address) fails :bad_free(address)

  heap.flush()
  heap.free(address)
  expect heap.allocate(64) fails :bad_free(address)
  expect heap.allocate(64) == address
  heap.flush()
  expect heap.allocate(64) == address - 64
}

test "a bad free in a full queue doesn't lose the others" {
  var heap = small_heap()
  blocks = List.filled_by(47, _ => heap.allocate(64))
  inside = blocks[20] + 32
  heap.free(inside)
  for address in blocks[1..] { heap.free(address) }
  expect heap.free(blocks[0]) fails :bad_free(inside)
  expect heap.allocate(heap.largest_block()) succeeds
  heap.flush()
  expect heap.bounds[0] == 110
}
