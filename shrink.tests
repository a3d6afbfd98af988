// Shrinks in slabs, and at the edges of pages. tests/ has the rest.

import ./chip { Chip }

with Bus = Chip.new(1 << 16)

test "a slab goes on after four shrinks, and what they gave back is used before a refusal" {
  var heap = FarHeap(0, 1 << 16, zones: 16)
  blocks = List.filled_by(heap.largest_block() / 64 * 16, _ => heap.allocate(64))
  shrunk = [blocks[0], blocks[1], blocks[54], blocks[200]]
  for address in shrunk { heap.shrink(address, 32) }
  heap.free(blocks[30])
  expect heap.allocate(64) == blocks[30] and heap.last_cost() == Cost {}

  // Its whole slot comes back when a shrunk block is freed.
  heap.free(blocks[1])
  expect heap.allocate(64) == blocks[1] and heap.slabs.zones().count() == 16

  tails = List.filled_by(3, _ => heap.allocate(32)).sorted()
  expect tails == [blocks[0] + 32, blocks[54] + 32, blocks[200] + 32]
  expect heap.allocate(32) fails :no_room
}

test "slabs are started again once one of those that shrinks ended is half full" {
  var heap = FarHeap(0, 1 << 16, zones: 16)
  for _ in 0..3 * 5 { heap.shrink(heap.allocate(64), 32) }

  // The first two of these are kept apart, in other zones than the rest.
  for _ in 0..heap.largest_block() / 128 + 3 { _ = heap.allocate(64) }
  expect heap.slabs.zones().is_empty()

  heap.flush()
  _ = heap.allocate(64)
  expect heap.slabs.zones().count() == 1
}

test "a block can start, end and be shrunk at the edge of a page or of its zone" {
  var heap = FarHeap(0, 25_724, unit: 1, zones: 1), model = heap.empty_model()
  expect model.zone_units == 5 * 1024
  start = each(1, 1023, 1024)
  end = each(2047, 2048, 2049, 5119, 5120)
  heap.checked_allocate(edit model, start)
  heap.checked_allocate(edit model, end - start)
  if each(false, true) { heap.checked_allocate(edit model, 1) }

  new_end = each(1025, 2047, 2048, 2049, 5119, 5120, 5121)
  heap.checked_shrink(edit model, model.first_address + start, new_end - start)
  heap.checked_flush(model)
}
