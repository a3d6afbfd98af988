import bytes
import ./bus { Bus }
import ./chip { Chip }

with Bus = Chip.new(1 << 16)

// Four zones of 110 units.
fn small_heap() -> FarHeap { FarHeap(0, 1 << 14, zones: 4) }

test "freed memory is used again" {
  var heap = small_heap()
  blocks = List.filled_by(4, _ => heap.allocate(heap.largest_block()))
  expect heap.allocate(1) fails :no_room
  heap.free(blocks[2])
  expect heap.allocate(heap.largest_block()) == blocks[2]
}

test "a request that every summary rules out costs nothing" {
  var heap = small_heap()
  for _ in 0..4 { _ = heap.allocate(heap.largest_block() - 64) }
  expect heap.allocate(each(65, 1 << 20, 1 << 56)) fails :no_room
  expect heap.last_cost() == Cost {}
}

test "a search that finds nothing isn't repeated" {
  var heap = FarHeap(0, 1 << 16, zones: 16)
  for _ in 0..16 { _ = heap.allocate(heap.largest_block() - 9 * 32) }

  // Each bound is now 15 units, since that's all that the list of a 9-unit hole says.
  expect heap.allocate(10 * 32) fails :no_room
  expect heap.last_cost().reads > 0
  expect heap.allocate(10 * 32) fails :no_room
  expect heap.last_cost() == Cost {}
}

test "a run of small blocks shares its transfers" {
  var heap = FarHeap(0, 1 << 16, zones: 1), total = Cost {}
  for _ in 0..1600 {
    _ = heap.allocate(32)
    total.add(heap.last_cost())
  }

  // Sixteen headers share a line, which is read once and written once.
  expect total.reads <= 101 and total.writes <= 101
}

test "empty blocks have different addresses" {
  var heap = small_heap()
  expect heap.allocate(0) != heap.allocate(0)
}

test "the heap stays within its local budget" {
  var heap = FarHeap(0, 1 << 16, unit: 4)
  empty = bytes.memory_size(heap) else panic("a heap can be measured")
  for _ in 0..5000 { _ = heap.allocate(4) }
  expect bytes.memory_size(heap) == empty and empty <= local_budget
}
