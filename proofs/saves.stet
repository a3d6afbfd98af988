// How a heap and its saves agree.

part of farheap

spec fn FarHeap.is_flushed(self) -> Bool {
  every zone in 0..max_zones { not @pending.zones.has(zone) and not @has_unsent(zone) }
}

spec fn FarHeap.is_described_by(self, snapshot: Snapshot) -> Bool {
  snapshot.has_lane(@lane)
    and every zone in 0..@layout.zones { snapshot.has_entry(zone, @entry(zone)) }
}

// Whether the save is of this heap, just as it is now.
spec fn FarHeap.is_kept_as(self, save: Save) -> Bool {
  @is_sound()
    and @is_flushed()
    and save.plan == @layout
    and save.ledger == @ledger
    and @is_described_by(save.snapshot)
}

spec fn FarHeap.is_saved_with(self, bookmark: u64) -> Bool {
  @wire.save is some(save) and @is_kept_as(save) and save.snapshot.bookmark() == bookmark
}

// Whether it's sound, and has the same blocks as the heap that the save is of.
spec fn FarHeap.is_woken_from(self, save: Save) -> Bool {
  opaque

  every saved: FarHeap {
    if saved.is_kept_as(save) { @is_sound() and @has_same_blocks(saved) }
  }
}

// A heap's records are all that its save needs, once the snapshot has been written.
proof fn save_is_ready(heap: FarHeap, save: Save, memory: Memory) {
  require heap.is_kept_as(save) and save.snapshot.is_stored_in(memory, save.plan, save.slot)
  require memory.is_same_from(save.plan.table_start(0), heap.wire.memory, 0, 0)
  require every zone in 0..save.plan.zones { save.flagged_half(memory, zone) == :records }
  claim save.is_ready_in(memory)

  prove every zone in 0..save.plan.zones { save.is_in(:records, memory, zone) } by {
    prove heap.is_sound_in(zone) and save.snapshot.is_blank(zone) == heap.blank.has(zone)
    prove save.is_in(:records, heap.wire.memory, zone)
    half_stays(save, :records, heap.wire.memory, memory, zone)
  }
}

// A visit may read anything, and may write the records of a zone that needs no backup.
proof fn save_stays_guarded(before: FarHeap, after: Wire, zone: ZoneNumber) {
  spec plan = before.layout

  require zone < plan.zones
  require after.wrote_only(before.wire, 0, 0)
    or (after.wrote_only(
      before.wire,
      plan.half_start(zone, :records),
      plan.half_end(zone, :records),
    ) and not (before.needs_backup.has(zone) and before.is_saved()))

  claim if after.is_intact and before.wire.save is some(save) {
    save.is_guarded(after.memory, before.needs_backup)
  }

  if after.is_intact and before.wire.save is some(save) {
    still_guarded(save, before.wire.memory, after.memory, before.needs_backup, zone)
  }
}

// Whether the heap has the snapshot's lane and its first entries, and nothing waiting.
spec fn FarHeap.is_loaded_from(self, snapshot: Snapshot, count: Int) -> Bool {
  not @is_damaged
    and @is_flushed()
    and (every saved: Lane { not snapshot.has_lane(saved) or @lane.is_like(saved) })
    and every zone in 0..min(count, max_zones) {
      @blank.has(zone) == snapshot.is_blank(zone)
        and @slabs.mark_in(zone) == 0
        and @slabs.run_end(zone) == 0
        and every entry: Entry {
          not snapshot.has_entry(zone, entry) or @has_entry(zone, entry)
        }
    }
}

spec fn FarHeap.has_entry(self, zone: ZoneNumber, entry: Entry) -> Bool {
  @bounds[zone] == entry.bound
    and @slabs.size_in(zone) == match entry.kind {
      :slab_of_ones => 1
      :slab_of_twos => 2
      :dense | :sparse | :blank | :split_slab => 0
    }
}

proof fn has_woken(heap: FarHeap, save: Save) {
  require heap.layout == save.plan and heap.ledger == save.ledger
  require heap.is_loaded_from(save.snapshot, save.plan.zones) and save.is_on(heap.wire.memory)
  require every zone in 0..save.plan.zones { save.flagged_half(heap.wire.memory, zone) == :records }
  claim heap.is_woken_from(save)

  prove every saved: FarHeap {
    if saved.is_kept_as(save) { heap.is_sound() and heap.has_same_blocks(saved) }
  } by {
    woken_heap_is_sound(saved, heap, save)
  }
}

proof fn woken_heap_is_sound(saved: FarHeap, heap: FarHeap, save: Save) {
  require saved.is_kept_as(save) and heap.layout == save.plan and heap.ledger == save.ledger
  require heap.is_loaded_from(save.snapshot, save.plan.zones)
  require every zone in 0..save.plan.zones { save.is_in(:records, heap.wire.memory, zone) }
  claim heap.is_sound() and heap.has_same_blocks(saved)

  prove every zone in 0..max_zones {
    every unit: Int {
      not saved.is_waiting(zone, unit) and not heap.is_waiting(zone, unit)
    }
  } by {
    zones_match_queue(saved.pending, saved.layout, zone)
    zones_match_queue(heap.pending, heap.layout, zone)
  }

  prove every zone in 0..heap.layout.zones { heap.is_sound_in(zone) } by {
    prove saved.is_sound_in(zone) and heap.has_entry(zone, saved.entry(zone))
    prove heap.blank.has(zone) == saved.blank.has(zone)
    prove heap.lane_agrees(zone) and heap.slab_agrees(zone)
    headers_will_match(heap, zone)
    prove heap.agrees_from(zone, 0)
    prove heap.is_on_chip_from(zone, 0)
    prove heap.has_true_bound(zone) and heap.knows_if_full(zone)
  }
}
