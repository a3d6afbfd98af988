#!/bin/sh
# Releases the heap as a C library, and runs it on a bus that C provides, as a real chip's would be.
set -eu

out=$(mktemp -d)
trap 'rm -rf "$out"' EXIT
mkdir -p tmp
cat > tmp/firmware.stet <<'END'
import farheap { FarHeap, HeapError, LayoutError, UnitBytes, ZoneCount }
import farheap/bus { Address }

export fn new(size: Size, unit: UnitBytes, zones: ZoneCount) -> FarHeap fails LayoutError {
  FarHeap(0, size, unit, zones)
}

export fn allocate(edit heap: FarHeap, bytes: Size) -> Address fails HeapError {
  heap.allocate(bytes)
}

export fn free(edit heap: FarHeap, address: Address) fails HeapError { heap.free(address) }

export fn flush(edit heap: FarHeap) fails HeapError { heap.flush() }
END
stet release tmp/firmware.stet --lib c --name heap -o "$out"
cc -I"$out" test/firmware.c "$out/heap_rt.c" "$out/libheap.a" -o "$out/firmware"
"$out/firmware"
