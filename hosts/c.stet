// The heap's calls as a C library, whose header says how much stack they need. test/stack.sh reads
// that. The bus is a Chip, since one that C provided couldn't be checked for allocating.

import farheap { FarHeap, HeapError, LayoutError, UnitBytes, ZoneCount }
import farheap/bus { Address, Bus }
import farheap/chip { Chip }

export fn new(edit chip: Chip, size: Size, unit: UnitBytes, zones: ZoneCount) -> FarHeap
    fails LayoutError {
  with Bus = edit chip { FarHeap(0, size, unit, zones) }
}

export fn allocate(edit chip: Chip, edit heap: FarHeap, bytes: Size) -> Address fails HeapError {
  with Bus = edit chip { heap.allocate(bytes) }
}

export fn free(edit chip: Chip, edit heap: FarHeap, address: Address) fails HeapError {
  with Bus = edit chip { heap.free(address) }
}

export fn flush(edit chip: Chip, edit heap: FarHeap) fails HeapError {
  with Bus = edit chip { heap.flush() }
}
