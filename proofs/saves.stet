// How a heap and its saves agree.

part of farheap

spec fn FarHeap.is_flushed(self) -> Bool {
  every zone in 0..max_zones { not @pending.zones.has(zone) and not @has_unsent(zone) }
}

spec fn FarHeap.is_described_by(self, snapshot: Snapshot) -> Bool {
  snapshot.has_lane(@lane)
    and every zone in 0..@layout.zones { snapshot.has_entry(zone, @entry(zone)) }
}

// Whether the save is of this heap, just as it is now.
spec fn FarHeap.is_kept_as(self, save: Save) -> Bool {
  @is_sound()
    and @is_flushed()
    and save.plan == @layout
    and save.ledger == @ledger
    and @is_described_by(save.snapshot)
}

spec fn FarHeap.is_saved_with(self, bookmark: u64) -> Bool {
  @wire.save is some(save) and @is_kept_as(save) and save.snapshot.bookmark() == bookmark
}

// A heap's records are all that its save needs, once the snapshot has been written.
proof fn save_is_ready(heap: FarHeap, save: Save, memory: Memory) {
  require heap.is_kept_as(save) and save.snapshot.is_stored_in(memory, save.plan, save.slot)
  require memory.is_same_from(save.plan.table_start(0), heap.wire.memory, 0, 0)
  require every zone in 0..save.plan.zones { save.marked_half(memory, zone) == :records }
  claim save.is_ready_in(memory)

  prove every zone in 0..save.plan.zones { save.is_in(:records, memory, zone) } by {
    prove heap.is_sound_in(zone) and save.snapshot.is_blank(zone) == heap.blank.has(zone)
    prove save.is_in(:records, heap.wire.memory, zone)
    half_stays(save, :records, heap.wire.memory, memory, zone)
  }
}

// A visit may read anything, and may write the records of a zone that needs no backup.
proof fn save_stays_guarded(before: FarHeap, after: Wire, zone: ZoneNumber) {
  spec plan = before.layout

  require zone < plan.zones
  require after.wrote_only(before.wire, 0, 0)
    or (after.wrote_only(
      before.wire,
      plan.half_start(zone, :records),
      plan.half_end(zone, :records),
    ) and not (before.needs_backup.has(zone) and before.is_saved()))

  claim if after.is_intact and before.wire.save is some(save) {
    save.is_guarded(after.memory, before.needs_backup)
  }

  if after.is_intact and before.wire.save is some(save) {
    still_guarded(save, before.wire.memory, after.memory, before.needs_backup, zone)
  }
}
