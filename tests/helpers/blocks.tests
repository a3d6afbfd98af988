// Ways to fill a heap, and to look at its blocks.

import farheap { FarHeap }
import random
import farheap/bus { Address }

// Takes blocks of one size until the heap refuses.
pub fn fill(edit heap: FarHeap, bytes: Size) -> List<Address> {
  var blocks = List<Address>()
  loop {
    blocks.push(heap.allocate(bytes) catch :no_room { return blocks })
  }
}

// Reports a bad free at once, by flushing.
pub fn free_now(edit heap: FarHeap, address: Address) {
  heap.free(address)
  heap.flush()
}

pub fn overlap(a: Address, a_bytes: Size, b: Address, b_bytes: Size) -> Bool {
  a < b + b_bytes and b < a + a_bytes
}

// Ways to leave a chip at most 85% full.
pub type Clutter = readings | sensor_records | longest_records

pub fn clutter(edit heap: FarHeap, kind: Clutter) {
  var rng = random.new(1), blocks = List<Address>()
  match kind {
    :readings => blocks = fill(edit heap, each(32, 40, 96))
    :sensor_records => loop {
      bytes = if rng.chance(0.9) { 12 + rng.below(53) } else { 200 + rng.below(1801) }
      blocks.push(heap.allocate(bytes) catch :no_room { break })
    }
    :longest_records => return lengthen_records(edit heap)
  }

  for address in blocks {
    if rng.chance(0.17) { heap.free(address) }
  }
}

// Gives each zone thousands of headers that aren't evenly spaced, and thousands of holes. Just one
// of those fits 40 bytes, and using it changes the record from end to end.
fn lengthen_records(edit heap: FarHeap) {
  // A block of three units stops a zone from being a slab.
  blocks = fill(edit heap, 32).sorted()
  for zone in blocks.chunks(blocks.size / 64) {
    for address in zone[..3] { heap.free(address) }
    _ = heap.allocate(96)
  }

  for zone in blocks.chunks(blocks.size / 64) {
    heap.free(zone[3])
    for n in 4..zone.size by 2 { heap.free(zone[n]) }
  }
}
