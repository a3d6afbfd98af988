// How the summary gets into a save, and out of it again.

part of farheap

// Nothing may be waiting to reach the chip.
fn FarHeap.write_save(edit self, bookmark: u64) {
  var snapshot = Snapshot(bookmark)
  for zone in 0..@layout.zones {
    snapshot.set_entry(zone, Entry { bound: @bounds[zone], kind: @kind_of(zone) })
  }

  slot = directory.spare_slot(@latest_save)
  snapshot.write(edit @wire, @layout, slot)
  directory.commit(edit @wire, @layout, @latest_save)
  @latest_save = slot
}

fn FarHeap.kind_of(self, zone: ZoneNumber) -> Kind {
  if @blank.has(zone) { return :blank }
  if @slabs.stride(zone) is some(stride) {
    return if stride == 1 { :slab_of_ones } else { :slab_of_twos }
  }

  if @sparse.has(zone) { :sparse } else { :dense }
}

// Gives an empty heap the summary of a save. A slab's mark starts at 0, and rises at its next
// sweep.
fn FarHeap.load(edit self, snapshot: Snapshot) fails Damaged {
  for zone in 0..@layout.zones {
    entry = snapshot.entry(@layout, zone)
    @blank.set(zone, entry.kind is :blank)
    @bounds[zone] = entry.bound
    match entry.kind {
      :dense | :blank => {}
      :sparse => @sparse.add(zone)
      :slab_of_ones => @slabs.adopt(zone, 1, run_end: 0)
      :slab_of_twos => @slabs.adopt(zone, 2, run_end: 0)
    }
  }
}
