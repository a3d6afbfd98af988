// The heap's calls as a C library, whose host provides the bus. test/firmware.sh runs it, and
// test/stack.sh reads how much stack it needs from its header.

import farheap { FarHeap, HeapError, LayoutError, ReopenError, ShrinkError, UnitBytes, ZoneCount }
import farheap/bus { Address }

export fn new(size: Size, unit: UnitBytes, zones: ZoneCount) -> FarHeap fails LayoutError {
  FarHeap(0, size, unit, zones)
}

export fn allocate(edit heap: FarHeap, bytes: Size) -> Address fails HeapError {
  heap.allocate(bytes)
}

export fn free(edit heap: FarHeap, address: Address) fails HeapError { heap.free(address) }

export fn shrink(edit heap: FarHeap, address: Address, bytes: Size) fails HeapError | ShrinkError {
  heap.shrink(address, bytes)
}

export fn flush(edit heap: FarHeap) fails HeapError { heap.flush() }

export fn save(edit heap: FarHeap, bookmark: u64) fails HeapError { heap.save(bookmark) }

export fn reopen(size: Size, unit: UnitBytes, zones: ZoneCount, edit bookmark: u64) -> FarHeap
    fails LayoutError | ReopenError {
  (heap, saved) = FarHeap.reopen(0, size, unit, zones)
  bookmark = saved
  heap
}
