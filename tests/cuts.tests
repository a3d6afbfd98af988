// Cuts the power at each write in turn. saves.tests does so at random, in longer runs.

import farheap { FarHeap, ReopenError }
import farheap/bus { Bus }
import farheap/chip { Chip }
import ../power { Junk, after_cut, chip_with }
import ../recorder { Recorder }
import ./helpers/chips { small_chip, small_zone }

// The chip ends where the tables do, so that touching a block would panic.
with Bus = Chip.new(64 * 1920)

// What a reopening finds, and how many whole zones it has room for.
type Found = nothing | save(u64, Int)

fn look(take chip: Chip) -> Found {
  with Bus = edit chip {
    (woken, bookmark) = FarHeap.reopen(0, small_chip) catch ReopenError.no_saved_heap {
      return :nothing
    }

    var heap = woken, room = 0
    loop {
      _ = heap.allocate(small_zone) catch :no_room { return :save(bookmark, room) }
      room += 1
    }
  }
}

// The same, and checks that a reopening makes no difference, wherever it's cut.
fn look_despite_cuts(chip: Chip) -> Found {
  var recorder = Recorder {}
  with Bus = copy chip {
    with Bus = edit recorder {
      _ = FarHeap.reopen(0, small_chip) catch ReopenError.no_saved_heap {}
    }
  }

  found = look(chip)
  for at in 0..=recorder.writes.size {
    for junk in Junk.all {
      expect look(after_cut(chip, recorder.writes, at, junk)) == found
    }
  }

  found
}

test "a cut gives the save before it or the one under way, and the same each time" {
  set_time_limit(120s)
  var heap = FarHeap(0, small_chip), recorder = Recorder {}
  blocks = List.filled_by(10, _ => heap.allocate(small_zone))
  heap.save(1)

  chip = chip_with(Bus.memory)
  with Bus = edit recorder {
    for address in blocks[..3] { heap.free(address) }

    // This empties their zones, so that the next blocks' records go over the saved ones.
    if each(false, true) { heap.flush() }
    for _ in 0..20 { _ = heap.allocate(small_zone) }
    heap.flush()
  }

  save_begins = recorder.writes.size
  with Bus = edit recorder { heap.save(2) }
  for at in 0..=recorder.writes.size {
    for junk in Junk.all {
      found = look_despite_cuts(after_cut(chip, recorder.writes, at, junk))
      expect (found == :save(1, 54) and at < recorder.writes.size)
        or (found == :save(2, 37) and at >= save_begins)
    }
  }
}

test "a first save that's cut gives that save or none, and never one that was canceled" {
  var earlier = FarHeap(0, small_chip)
  for _ in 0..each(0, 1, 2) { earlier.save(9) }

  var heap = FarHeap(0, small_chip), recorder = Recorder {}
  _ = heap.allocate(100)
  chip = chip_with(Bus.memory)
  with Bus = edit recorder { heap.save(1) }
  for at in 0..=recorder.writes.size {
    for junk in Junk.all {
      found = look(after_cut(chip, recorder.writes, at, junk))
      expect found == :save(1, 63) or (found == :nothing and at < recorder.writes.size)
    }
  }
}

test "a new heap that's cut leaves the latest save whole or none, and never an earlier one" {
  var heap = FarHeap(0, small_chip), recorder = Recorder {}
  saves = each(1, 2, 3)
  for n in 1..=saves {
    _ = heap.allocate(small_zone)
    heap.save(u64(n))
  }

  chip = chip_with(Bus.memory)
  with Bus = edit recorder { _ = FarHeap(0, small_chip, zones: each(64, 4)) }
  for at in 0..=recorder.writes.size {
    for junk in Junk.all {
      cut = after_cut(chip, recorder.writes, at, junk)
      found = look(cut)
      expect found == :nothing
        or (found == :save(u64(saves), 64 - saves) and at < recorder.writes.size)
      with Bus = take cut {
        expect FarHeap.reopen(0, small_chip, zones: 4) fails ReopenError.no_saved_heap
      }
    }
  }
}
