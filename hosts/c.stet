// The heap's calls as a C library, whose header says how much stack they need. test/stack.sh reads
// that.

import farheap { FarHeap, HeapError, LayoutError, UnitBytes, ZoneCount }
import farheap/bus { Address }

export fn new(start: Address, size: Size, unit: UnitBytes, zones: ZoneCount) -> FarHeap
    fails LayoutError {
  FarHeap(start, size, unit, zones)
}

export fn allocate(edit heap: FarHeap, bytes: Size) -> Address fails HeapError {
  heap.allocate(bytes)
}

export fn free(edit heap: FarHeap, address: Address) fails HeapError { heap.free(address) }
export fn flush(edit heap: FarHeap) fails HeapError { heap.flush() }
