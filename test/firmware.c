// Firmware with a bus driver of its own, for test/firmware.sh.

#include <assert.h>
#include <string.h>
#include "heap.h"

_Static_assert(sizeof(heap_FarHeap) <= 1024, "the heap is over its budget");

static uint8_t chip[1 << 16];
static int reads, writes;

void heap_Bus_read(int64_t address, heap_MutableBytes into) {
  memcpy(into.data, chip + address, into.size);
  reads += 1;
}

void heap_Bus_write(int64_t address, heap_Bytes bytes) {
  memcpy(chip + address, bytes.data, bytes.size);
  writes += 1;
}

int main(void) {
  heap_FarHeapOrLayoutError made = heap_new(sizeof chip, 32, 1);
  assert(made.kind == heap_FarHeapOrLayoutError_ok);
  heap_FarHeap *heap = &made.ok;
  assert(reads == 1 && writes == 1);
  reads = writes = 0;

  // Only one block of this size fits.
  heap_IntOrHeapError first = heap_allocate(heap, 40000);
  assert(first.kind == heap_IntOrHeapError_ok);
  assert(heap_flush(heap).kind == heap_NothingOrHeapError_ok);
  assert(reads == 0 && writes == 1);

  heap_IntOrHeapError refused = heap_allocate(heap, 40000);
  assert(refused.kind == heap_IntOrHeapError_failed);
  assert(refused.failed.kind == heap_HeapError_no_room);

  assert(heap_free(heap, first.ok).kind == heap_NothingOrHeapError_ok);
  heap_IntOrHeapError second = heap_allocate(heap, 40000);
  assert(second.kind == heap_IntOrHeapError_ok && second.ok == first.ok);
  assert(reads == 1);

  // The sensor sleeps, which loses its local memory and undoes the free.
  assert(heap_save(heap, UINT64_MAX).kind == heap_NothingOrHeapError_ok);
  assert(heap_free(heap, second.ok).kind == heap_NothingOrHeapError_ok);
  assert(heap_allocate(heap, 30000).kind == heap_IntOrHeapError_ok);
  assert(heap_flush(heap).kind == heap_NothingOrHeapError_ok);
  memset(&made, 0, sizeof made);

  uint64_t bookmark = 0;
  heap_FarHeapOrLayoutErrorOrReopenError woken = heap_reopen(sizeof chip, 32, 2, &bookmark);
  assert(woken.kind == heap_FarHeapOrLayoutErrorOrReopenError_failed);
  assert(woken.failed.ReopenError == heap_ReopenError_no_saved_heap);

  woken = heap_reopen(sizeof chip, 32, 1, &bookmark);
  assert(woken.kind == heap_FarHeapOrLayoutErrorOrReopenError_ok && bookmark == UINT64_MAX);
  assert(heap_allocate(&woken.ok, 20000).failed.kind == heap_HeapError_no_room);

  // Giving back the end of the block makes room.
  heap = &woken.ok;
  assert(heap_shrink(heap, second.ok, 40001).failed.ShrinkError == heap_ShrinkError_too_large);
  assert(heap_shrink(heap, second.ok, 3200).kind == heap_NothingOrHeapErrorOrShrinkError_ok);
  assert(heap_allocate(heap, 20000).ok == second.ok + 3200);
}
