// No call allocates local memory. That claim takes in the bus's own calls, so on the heap's methods
// it would stop a release whose host provides the bus. So it's made here, with a Chip as the bus.

import ./bus { Address, Bus }
import ./chip { Chip }
import ./farheap { FarHeap, HeapError, LayoutError, ReopenError, ShrinkError, UnitBytes, ZoneCount }

pub fn new_on(
  edit chip: Chip,
  start: Address,
  size: Size,
  unit: UnitBytes,
  zones: ZoneCount,
) -> FarHeap fails LayoutError {
  claim never allocates

  with Bus = edit chip { FarHeap(start, size, unit, zones) }
}

pub fn allocate_on(edit chip: Chip, edit heap: FarHeap, bytes: Size) -> Address fails HeapError {
  claim never allocates

  with Bus = edit chip { heap.allocate(bytes) }
}

pub fn free_on(edit chip: Chip, edit heap: FarHeap, address: Address) fails HeapError {
  claim never allocates

  with Bus = edit chip { heap.free(address) }
}

pub fn shrink_on(edit chip: Chip, edit heap: FarHeap, address: Address, bytes: Size)
    fails HeapError | ShrinkError {
  claim never allocates

  with Bus = edit chip { heap.shrink(address, bytes) }
}

pub fn flush_on(edit chip: Chip, edit heap: FarHeap) fails HeapError {
  claim never allocates

  with Bus = edit chip { heap.flush() }
}

pub fn save_on(edit chip: Chip, edit heap: FarHeap, bookmark: u64) fails HeapError {
  claim never allocates

  with Bus = edit chip { heap.save(bookmark) }
}

pub fn reopen_on(
  edit chip: Chip,
  start: Address,
  size: Size,
  unit: UnitBytes,
  zones: ZoneCount,
) -> (FarHeap, u64) fails LayoutError | ReopenError {
  claim never allocates

  with Bus = edit chip { FarHeap.reopen(start, size, unit, zones) }
}
