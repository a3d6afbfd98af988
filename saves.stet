// How the summary gets into a save and out of it again, and how the save's records are kept.

part of farheap

spec fn FarHeap.is_saved(self) -> Bool { @latest_save is not none }

// A blank zone has no records to keep.
fn FarHeap.zones_with_records(self) -> ZoneSet {
  claim every zone in 0..@layout.zones { result.has(zone) == not @blank.has(zone) }

  ZoneSet.first(@layout.zones).without(@blank)
}

// Nothing may be waiting to reach the chip.
fn FarHeap.write_save(edit self, bookmark: u64) {
  claim counted((old @wire).cost(), @wire.cost())
  claim before Bus.write(address, data) { (old @layout).is_in_directory(address, data.size) }
  claim @keeps_all(old self)
  claim if @follows_soundly(old self) and (old self).is_flushed() { @is_saved_with(bookmark) }

  (slot, snapshot, zones) =
    (directory.spare_slot(@latest_save), @snapshot(bookmark), @zones_with_records())

  // Nothing is promised of an unsound heap's saves.
  spec is_right = @is_sound() and @is_flushed()
  spec save = Save { plan: @layout, slot, snapshot, ledger: @ledger }
  if_right: ProofOnly<Save?> = proof_only(if is_right { some(save) } else { none })
  @wire.set_save(proof_only(if is_right { @wire.save } else { none }))

  proof if @wire.is_intact and @wire.save is some(latest) {
    other_slot_is_spare(latest, @wire.memory, slot)
  }

  snapshot.write(edit @wire, @layout, slot)
  proof if is_right { save_is_ready(old self, save, @wire.memory) }
  directory.commit(edit @wire, @layout, @latest_save, if_right)
  @wire.set_save(if_right)
  (@latest_save, @needs_backup) = (slot, zones)
  proof nothing_changed(old self, self)
}

// This has to come before any write to a page's record.
fn FarHeap.back_up(edit self, zone: ZoneNumber, page: Page) {
  require zone < @layout.zones
  proved require @wire.memory.holds(page.site.address, page.bytes_read())
  claim counted((old @wire).cost(), @wire.cost())
  claim before Bus.read(address, into) { (old @layout).is_in_table(zone, address, into.size) }
  claim before Bus.write(address, data) { (old @layout).may_write(zone, address, data.size) }
  claim not @needs_backup.has(zone) or @latest_save is none
  claim backup.keeps_records(@layout, zone, old @wire, @wire)
  claim every number in 0..@layout.pages() {
    site = @layout.site(zone, number)
    if @wire.is_intact and @headers(zone).is_stored(site, old @wire.memory) {
      @headers(zone).is_stored(site, @wire.memory)
    }
  } by {
    headers = @headers(zone)
    site = @layout.site(zone, number)
    if @wire.is_intact and headers.is_stored(site, old @wire.memory) {
      still_stored(headers, headers, site, old @wire.memory, @wire.memory)
    }
  }

  if @needs_backup.has(zone) and @latest_save is some(slot) {
    backup.move_to(edit @wire, @layout, slot, zone, :backups, page.site, page.bytes_read())
    @needs_backup.remove(zone)
  }
}

fn FarHeap.snapshot(self, bookmark: u64) -> Snapshot {
  claim @is_described_by(result)
    and result.bookmark() == bookmark
    and result.ends_after(@layout.zones)

  var snapshot = Snapshot(bookmark, @lane)
  for zone in 0..@layout.zones { snapshot.set_entry(zone, @entry(zone)) }

  snapshot
}

fn FarHeap.entry(self, zone: ZoneNumber) -> Entry {
  Entry { bound: @bounds[zone], kind: @kind_of(zone), is_skipped: @is_skipped(zone) }
}

// A save keeps `captures` as a flag on one zone. Straight after a shrink, that's the lane's.
fn FarHeap.is_skipped(self, zone: ZoneNumber) -> Bool {
  match @captures {
    :not_expected => false
    :just_shrunk => zone == @lane.zone
    :last_placed_in(last) => zone == last
  }
}

// The reverse of `is_skipped`.
fn FarHeap.captures_if_skipped(self, zone: ZoneNumber) -> Captures {
  if zone == @lane.zone { :just_shrunk } else { :last_placed_in(u8(zone)) }
}

fn FarHeap.kind_of(self, zone: ZoneNumber) -> Kind {
  if @blank.has(zone) { return :blank }
  if @slabs.stride(zone) is some(stride) {
    return if stride == 1 { :slab_of_ones } else { :slab_of_twos }
  }

  if @sparse.has(zone) { :sparse } else { :dense }
}

// All of `reopen`. For the proofs, `wire` may already know which save is on the chip. Code can't
// read that, so it makes no difference to what happens.
fn FarHeap.wake(plan: Layout, size: Size, take wire: Wire) -> (FarHeap, u64) fails ReopenError {
  require 1 <= size <= 1 << 32
  proved require if wire.is_intact and wire.save is some(save) {
    save.plan == plan and save.is_on(wire.memory)
  }

  claim if succeeds {
    counted((old wire).cost(), result.0.last_cost()) and result.0.layout == plan
  }

  claim before Bus.read(address, into) { plan.is_table_memory(address, into.size) }
  claim before Bus.write(address, data) { plan.is_table_memory(address, data.size) }
  claim if fails { Bus.write never called }

  // The heap is sound, and has exactly the blocks of the one that was saved.
  claim if succeeds and result.0.wire.is_intact and (old wire).save is some(save) {
    result.0.is_woken_from(save) and result.1 == save.snapshot.bookmark()
  }

  // And it goes on protecting that save.
  claim if succeeds { result.0.wire.save == (old wire).save }

  slot = directory.find(edit wire, plan, size) else fail :no_saved_heap
  proof if wire.is_intact and wire.save is some(save) {
    directory_changed(save, (old wire).memory, wire.memory, 0, 0)
  }

  snapshot = Snapshot.read(edit wire, plan, slot)
  var heap = FarHeap.load(plan, snapshot) catch Damaged(_) { fail :damaged }
  restore(edit wire, plan, slot, snapshot)

  zones = heap.zones_with_records()
  heap.ledger = proof_only(wire.save?.ledger else Ledger.empty())
  (heap.wire, heap.latest_save, heap.needs_backup) = (wire, slot, zones)
  proof if heap.wire.is_intact and heap.wire.save is some(save) { has_woken(heap, save) }
  (heap, snapshot.bookmark())
}

// Undoes the changes to the records since the save.
fn restore(edit wire: Wire, plan: Layout, slot: Slot, snapshot: Snapshot) {
  proved require if wire.is_intact and wire.save is some(save) {
    save.plan == plan and save.slot == slot and save.is_restored_to(0, wire.memory, snapshot)
  }

  claim counted((old wire).cost(), wire.cost()) and ((old wire).is_intact or not wire.is_intact)
  claim before Bus.read(address, into) { plan.is_table_memory(address, into.size) }
  claim before Bus.write(address, data) { plan.is_table_memory(address, data.size) }
  claim if wire.is_intact and wire.save is some(save) {
    save.is_restored_to(plan.zones, wire.memory, snapshot)
  }

  for zone in 0..plan.zones {
    invariant counted((old wire).cost(), wire.cost())
      and ((old wire).is_intact or not wire.is_intact)
    invariant if wire.is_intact and wire.save is some(save) {
      save.is_restored_to(zone, wire.memory, snapshot)
    }

    if snapshot.is_backed_up(plan, zone) { backup.move_to(edit wire, plan, slot, zone, :records) }
  }
}

// A heap with the summary of a save. A slab's mark starts at 0, and rises at its next sweep.
fn FarHeap.load(plan: Layout, snapshot: Snapshot) -> FarHeap fails Damaged {
  claim if succeeds {
    result.layout == plan
      and result.wire.save is none
      and result.is_loaded_from(snapshot, plan.zones)
  }

  var heap = FarHeap.empty(plan)
  heap.lane = snapshot.lane(plan)
  for zone in 0..plan.zones {
    invariant heap.layout == plan and heap.wire.save is none and heap.is_loaded_from(snapshot, zone)
    invariant every other in zone..max_zones { heap.slabs.size_in(other) == 0 }

    entry = snapshot.entry(plan, zone)
    heap.blank.set(zone, entry.kind is :blank)
    heap.bounds[zone] = entry.bound
    if entry.is_skipped { heap.captures = heap.captures_if_skipped(zone) }
    match entry.kind {
      :dense | :blank => {}
      :sparse | :split_slab => heap.sparse.add(zone)
      :slab_of_ones => heap.slabs.adopt(zone, 1, run_end: 0)
      :slab_of_twos => heap.slabs.adopt(zone, 2, run_end: 0)
    }
  }

  heap
}
