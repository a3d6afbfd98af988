// How the summary gets into a save and out of it again, and how the save's records are kept.

part of farheap

fn FarHeap.is_saved(self) -> Bool { @latest_save is not none }

// Nothing may be waiting to reach the chip.
fn FarHeap.write_save(edit self, bookmark: u64) {
  claim counted((old @wire).cost(), @wire.cost())
  claim before Bus.write(address, data) { (old @layout).is_in_directory(address, data.size) }
  claim @keeps_all(old self) by { nothing_changed(old self, self) }

  slot = directory.spare_slot(@latest_save)
  @snapshot(bookmark).write(edit @wire, @layout, slot)
  directory.commit(edit @wire, @layout, @latest_save)
  @protect_save(slot)
}

// Notes that the records are now exactly those of the save in this slot. A blank zone has none.
fn FarHeap.protect_save(edit self, slot: Slot) {
  @latest_save = slot
  @needs_backup = ZoneSet.first(@layout.zones).without(@blank)
}

// This has to come before any write to a page's record.
fn FarHeap.back_up(edit self, zone: ZoneNumber, page: Page) {
  require zone < @layout.zones
  claim counted((old @wire).cost(), @wire.cost())
  claim before Bus.read(address, into) { (old @layout).is_in_table(zone, address, into.size) }
  claim before Bus.write(address, data) { (old @layout).may_write(zone, address, data.size) }
  claim backup.keeps_records(@layout, zone, old @wire, @wire)
  claim every number in 0..@layout.pages() {
    site = @layout.site(zone, number)
    if @wire.is_intact and @headers(zone).is_stored(site, old @wire.memory) {
      @headers(zone).is_stored(site, @wire.memory)
    }
  } by {
    headers = @headers(zone)
    site = @layout.site(zone, number)
    if @wire.is_intact and headers.is_stored(site, old @wire.memory) {
      still_stored(headers, headers, site, old @wire.memory, @wire.memory)
    }
  }

  if @needs_backup.has(zone) and @latest_save is some(slot) {
    backup.move_to(edit @wire, @layout, slot, zone, :backups, page.site, page.bytes_read())
    @needs_backup.remove(zone)
  }
}

fn FarHeap.snapshot(self, bookmark: u64) -> Snapshot {
  claim @is_described_by(result)
    and result.bookmark() == bookmark
    and result.ends_after(@layout.zones)

  var snapshot = Snapshot(bookmark, @lane)
  for zone in 0..@layout.zones {
    invariant snapshot.has_lane(@lane)
      and snapshot.bookmark() == bookmark
      and snapshot.ends_after(zone)
    invariant every done in 0..zone { snapshot.has_entry(done, @entry(done)) }

    snapshot.set_entry(zone, @entry(zone))
  }

  snapshot
}

spec fn FarHeap.is_described_by(self, snapshot: Snapshot) -> Bool {
  snapshot.has_lane(@lane)
    and every zone in 0..@layout.zones { snapshot.has_entry(zone, @entry(zone)) }
}

fn FarHeap.entry(self, zone: ZoneNumber) -> Entry {
  Entry { bound: @bounds[zone], kind: @kind_of(zone) }
}

fn FarHeap.kind_of(self, zone: ZoneNumber) -> Kind {
  if @blank.has(zone) { return :blank }
  if @slabs.stride(zone) is some(stride) {
    return if stride == 1 { :slab_of_ones } else { :slab_of_twos }
  }

  if @sparse.has(zone) { :sparse } else { :dense }
}

// Gives an empty heap the summary of a save. A slab's mark starts at 0, and rises at its next
// sweep.
fn FarHeap.load(edit self, snapshot: Snapshot) fails Damaged {
  proved require every zone in 0..max_zones { @slabs.size_in(zone) == 0 }

  @lane = snapshot.lane(@layout)
  for zone in 0..@layout.zones {
    invariant every other in zone..max_zones { @slabs.size_in(other) == 0 }

    entry = snapshot.entry(@layout, zone)
    @blank.set(zone, entry.kind is :blank)
    @bounds[zone] = entry.bound
    match entry.kind {
      :dense | :blank => {}
      :sparse => @sparse.add(zone)
      :slab_of_ones => @slabs.adopt(zone, 1, run_end: 0)
      :slab_of_twos => @slabs.adopt(zone, 2, run_end: 0)
    }
  }
}
