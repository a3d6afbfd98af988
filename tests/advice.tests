// The limits that README.md gives, and its advice on getting past them.

import farheap { FarHeap }
import farheap/bus { Address, Bus }
import farheap/chip { Chip }
import ./helpers/loads { Load }
import ./helpers/chips { large_chip, reopened, small_chip, tiny_chip }

with Bus = Chip.new(large_chip)

test "a heap of their own for short-lived blocks lets the kept ones pack" {
  (brief, batch, kept, together, apart) =
    each((1280, some(512), 96, 1408, 9024), (500, none, 600, 832, 1408))
  var load = Load { chip_bytes: small_chip, round: [:brief(brief), :keep(kept)] }
  if batch is some(bytes) { load.round.insert(1, :batch(bytes)) }
  expect load.run(together) succeeds
  expect load.run(together + 1) fails :no_room

  split = small_chip - tiny_chip
  var lasting = FarHeap(0, split), passing = FarHeap(split, tiny_chip, zones: 1)
  var batches = Deque<Address>()
  for _ in 0..apart {
    passing.free(passing.allocate(brief))
    if batch is some(bytes) { batches.push_back(passing.allocate(bytes)) }
    if batches.size > 50 { passing.free(batches.pop_front() else never) }
    expect lasting.allocate(kept) succeeds
  }
}

// Opens three captures, the last in `other` if there is one, and then shrinks them.
fn capture_three(edit heap: FarHeap, edit other: FarHeap?) {
  (a, b) = (heap.allocate(4000), heap.allocate(4000))
  edit last = if edit other is some(second) { second } else { heap }
  last.shrink(last.allocate(4000), 100)
  heap.shrink(a, 100)
  heap.shrink(b, 100)
}

test "a third open capture needs a heap of its own" {
  set_time_limit(120s)
  var heap = FarHeap(0, large_chip), other: FarHeap? = none
  for _ in 0..2732 { capture_three(edit heap, edit other) }
  expect capture_three(edit heap, edit other) fails :no_room

  (heap, other) = (FarHeap(0, 5 << 20), FarHeap(5 << 20, 3 << 20))
  for _ in 0..17_000 { capture_three(edit heap, edit other) }
}

test "if a damaged zone stops all saving, the saved records can be read, and a new heap saves" {
  var heap = FarHeap(0, small_chip)
  record = heap.allocate(1000)
  Bus.write(record, "8.5 C")
  heap.save(u64(record))

  // This is the first zone's record.
  Bus.write(6912, [u8(0); 64])
  for _ in 0..3 {
    heap = reopened(small_chip, bookmark: u64(record))
    _ = heap.allocate(1000)
    expect heap.save(0) fails :damaged
  }

  var found = [u8(0); 5]
  Bus.read(Address(FarHeap.reopen(0, small_chip).1), edit found)
  expect found[..] == "8.5 C".bytes

  heap = FarHeap(0, small_chip)
  heap.save(u64(heap.allocate(1000)))
  expect FarHeap.reopen(0, small_chip) succeeds
}
