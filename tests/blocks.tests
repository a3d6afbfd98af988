// Helpers for the other tests in this folder.

import farheap { FarHeap }
import farheap/bus { Address }

// Takes blocks of one size until the heap refuses.
pub fn fill(edit heap: FarHeap, bytes: Size) -> List<Address> {
  var blocks = List<Address>()
  loop {
    blocks.push(heap.allocate(bytes) catch :no_room { return blocks })
  }
}

pub fn overlap(a: Address, a_bytes: Size, b: Address, b_bytes: Size) -> Bool {
  a < b + b_bytes and b < a + a_bytes
}
