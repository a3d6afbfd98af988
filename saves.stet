// How the summary gets into a save and out of it again, and how the save's records are kept.

part of farheap

fn FarHeap.is_saved(self) -> Bool { @latest_save is not none }

// A blank zone has no records to keep.
fn FarHeap.zones_with_records(self) -> ZoneSet {
  claim every zone in 0..@layout.zones { result.has(zone) == not @blank.has(zone) }

  ZoneSet.first(@layout.zones).without(@blank)
}

// Nothing may be waiting to reach the chip.
fn FarHeap.write_save(edit self, bookmark: u64) {
  claim counted((old @wire).cost(), @wire.cost())
  claim before Bus.write(address, data) { (old @layout).is_in_directory(address, data.size) }
  claim @keeps_all(old self)
  claim if @follows_soundly(old self) and (old self).is_flushed() { @is_saved_with(bookmark) }

  (slot, snapshot, zones) =
    (directory.spare_slot(@latest_save), @snapshot(bookmark), @zones_with_records())

  // Nothing is promised of an unsound heap's saves.
  spec is_right = @is_sound() and @is_flushed()
  spec save = Save { plan: @layout, slot, snapshot, ledger: @ledger }
  if_right: ProofOnly<Save?> = proof_only(if is_right { some(save) } else { none })
  @wire.set_save(proof_only(if is_right { @wire.save } else { none }))

  proof if @wire.is_intact and @wire.save is some(latest) {
    other_slot_is_spare(latest, @wire.memory, slot)
  }

  snapshot.write(edit @wire, @layout, slot)
  proof if is_right { save_is_ready(old self, save, @wire.memory) }
  directory.commit(edit @wire, @layout, @latest_save, if_right)
  @wire.set_save(if_right)
  (@latest_save, @needs_backup) = (slot, zones)
  proof nothing_changed(old self, self)
}

// This has to come before any write to a page's record.
fn FarHeap.back_up(edit self, zone: ZoneNumber, page: Page) {
  require zone < @layout.zones
  proved require @wire.memory.holds(page.site.address, page.bytes_read())
  claim counted((old @wire).cost(), @wire.cost())
  claim before Bus.read(address, into) { (old @layout).is_in_table(zone, address, into.size) }
  claim before Bus.write(address, data) { (old @layout).may_write(zone, address, data.size) }
  claim not @needs_backup.has(zone) or @latest_save is none
  claim backup.keeps_records(@layout, zone, old @wire, @wire)
  claim every number in 0..@layout.pages() {
    site = @layout.site(zone, number)
    if @wire.is_intact and @headers(zone).is_stored(site, old @wire.memory) {
      @headers(zone).is_stored(site, @wire.memory)
    }
  } by {
    headers = @headers(zone)
    site = @layout.site(zone, number)
    if @wire.is_intact and headers.is_stored(site, old @wire.memory) {
      still_stored(headers, headers, site, old @wire.memory, @wire.memory)
    }
  }

  if @needs_backup.has(zone) and @latest_save is some(slot) {
    backup.move_to(edit @wire, @layout, slot, zone, :backups, page.site, page.bytes_read())
    @needs_backup.remove(zone)
  }
}

fn FarHeap.snapshot(self, bookmark: u64) -> Snapshot {
  claim @is_described_by(result)
    and result.bookmark() == bookmark
    and result.ends_after(@layout.zones)

  var snapshot = Snapshot(bookmark, @lane)
  for zone in 0..@layout.zones {
    invariant snapshot.has_lane(@lane)
      and snapshot.bookmark() == bookmark
      and snapshot.ends_after(zone)
    invariant every done in 0..zone { snapshot.has_entry(done, @entry(done)) }

    snapshot.set_entry(zone, @entry(zone))
  }

  snapshot
}

fn FarHeap.entry(self, zone: ZoneNumber) -> Entry {
  Entry { bound: @bounds[zone], kind: @kind_of(zone) }
}

fn FarHeap.kind_of(self, zone: ZoneNumber) -> Kind {
  if @blank.has(zone) { return :blank }
  if @slabs.stride(zone) is some(stride) {
    return if stride == 1 { :slab_of_ones } else { :slab_of_twos }
  }

  if @sparse.has(zone) { :sparse } else { :dense }
}

// Gives an empty heap the summary of a save. A slab's mark starts at 0, and rises at its next
// sweep.
fn FarHeap.load(edit self, snapshot: Snapshot) fails Damaged {
  proved require every zone in 0..max_zones { @slabs.size_in(zone) == 0 }

  @lane = snapshot.lane(@layout)
  for zone in 0..@layout.zones {
    invariant every other in zone..max_zones { @slabs.size_in(other) == 0 }

    entry = snapshot.entry(@layout, zone)
    @blank.set(zone, entry.kind is :blank)
    @bounds[zone] = entry.bound
    match entry.kind {
      :dense | :blank => {}
      :sparse => @sparse.add(zone)
      :slab_of_ones => @slabs.adopt(zone, 1, run_end: 0)
      :slab_of_twos => @slabs.adopt(zone, 2, run_end: 0)
    }
  }
}
