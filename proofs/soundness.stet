// What it means for the lane, the slabs, the queue, the summary and the chip all to agree with the
// ledger. This holds between calls, as long as the chip keeps what's written to it.

part of farheap

spec fn FarHeap.blocks(self, zone: ZoneNumber) -> Blocks { @ledger.zone(zone).blocks }
spec fn FarHeap.headers(self, zone: ZoneNumber) -> Headers { @ledger.zone(zone).headers }

spec fn FarHeap.is_sound_in(self, zone: ZoneNumber) -> Bool {
  opaque

  zone < @layout.zones
    and not @is_damaged
    and @agrees_from(zone, 0)
    and @is_on_chip_from(zone, 0)
    and @has_true_bound(zone)
    and @knows_if_full(zone)
}

// The local state agrees with the blocks, and so will the headers from this unit on, once the
// changes that are waiting have been made.
spec fn FarHeap.agrees_from(self, zone: ZoneNumber, from: Int) -> Bool {
  @blocks(zone).is_well_formed(@layout.zone_units)
    and @lane_agrees(zone)
    and @slab_agrees(zone)
    and @will_match(zone, from)
    and (@has_unsent(zone) or @blocks(zone).match_headers(@headers(zone), from, @layout.zone_units))
}

spec fn FarHeap.has_unsent(self, zone: ZoneNumber) -> Bool {
  @lane.has_unsent_in(zone) or @slabs.unsent.has(zone)
}

spec fn FarHeap.is_waiting(self, zone: ZoneNumber, unit: Int) -> Bool {
  @pending.has(@layout, zone, unit)
}

// The lane only offers units that are free, and that no bad free is waiting to take back.
spec fn FarHeap.lane_agrees(self, zone: ZoneNumber) -> Bool {
  not (@lane.has_unsent_in(zone) and @slabs.size_in(zone) > 0) and every unit: Int {
    if @lane.zone == zone and @lane.has_free(unit) {
      @blocks(zone).owner(unit) == nobody
        and not @is_waiting(zone, unit)
        and @slabs.size_in(zone) == 0
    }
  }
}

// A slab's spares and tails are exactly its holes below the mark, and its run is free. No free in
// the queue is for either.
spec fn FarHeap.slab_agrees(self, zone: ZoneNumber) -> Bool {
  (blocks, stride, mark) = (@blocks(zone), @slabs.size_in(zone), @slabs.mark_in(zone))
  stride == 0
    or (stride <= @layout.zone_units
      and blocks.is_slab(stride, @layout.zone_units)
      and blocks.is_free(mark, @slabs.run_end(zone))
      and (every unit in 0..mark {
        if is_multiple(unit, stride) {
          @slabs.has_spare(zone, unit) == (blocks.owner(unit) == nobody)
        } else {
          @slabs.has_tail(zone, unit) == (blocks.owner(unit) != blocks.owner(unit - 1))
        }
      })
      and every unit: Int {
        not @is_waiting(zone, unit) or unit >= max(mark, @slabs.run_end(zone))
      })
}

spec fn FarHeap.will_match(self, zone: ZoneNumber, from: Int) -> Bool {
  every unit in from..@layout.zone_units {
    @blocks(zone).allows(unit, @overlay(zone, unit, @headers(zone).at(unit)))
  }
}

// What a sweep puts in place of a header, before it applies the queue's frees.
spec fn FarHeap.overlay(self, zone: ZoneNumber, unit: Int, header: Header) -> Header {
  @slabs.overlay(zone, unit, if @lane.zone == zone { @lane.overlay(unit, header) } else { header })
}

// The chip has the zone's headers from this page on, unless the zone is blank.
spec fn FarHeap.is_on_chip_from(self, zone: ZoneNumber, number: Int) -> Bool {
  if not @blank.has(zone) { return @has_stored(zone, number, max_pages) }
  (@has_unsent(zone) or @is_all_free(zone))
    and every unit in @layout.page_start(number)..@layout.zone_units {
      @headers(zone).at(unit) == Headers.blank().at(unit)
    }
}

spec fn FarHeap.is_all_free(self, zone: ZoneNumber) -> Bool {
  @blocks(zone).is_free(0, @layout.zone_units)
}

spec fn FarHeap.has_stored(self, zone: ZoneNumber, from: Int, to: Int) -> Bool {
  every number in max(from, 0)..min(to, @layout.pages()) {
    zone < @layout.zones and @headers(zone).is_stored(@layout.site(zone, number), @wire.memory)
  }
}

// No hole is larger than the bound, apart from spares in a slab that's listed as having frees.
spec fn FarHeap.has_true_bound(self, zone: ZoneNumber) -> Bool {
  from = if @slabs.with_frees.has(zone) { @slabs.mark_in(zone) } else { 0 }
  @blocks(zone).holes_fit(from, @layout.zone_units, @bounds[zone])
}

// Whether the zone is a slab that had no room for a block at its last sweep.
spec fn FarHeap.was_full(self, zone: ZoneNumber) -> Bool { @bounds[zone] < @slabs.size_in(zone) }

// A slab that was full has a record that says so, up to its mark, unless it has tails.
spec fn FarHeap.knows_if_full(self, zone: ZoneNumber) -> Bool {
  if not @was_full(zone) { return true }
  @slabs.run_end(zone) < @slabs.mark_in(zone) + @slabs.size_in(zone)
    and not @blank.has(zone)
    and if @slabs.unsent.has(zone) {
      @has_full_record(zone) or not @slabs.has_no_tails(zone)
    } else {
      every unit: Int { not @slabs.has_spare(zone, unit) }
    }
}

spec fn FarHeap.has_full_record(self, zone: ZoneNumber) -> Bool {
  mark = @slabs.mark_in(zone)
  (mark == @layout.zone_units or @headers(zone).at(mark) is not :absent) and every unit in 0..mark {
    @headers(zone).at(unit)
      == if is_multiple(unit, @slabs.size_in(zone)) { Header.block } else { :absent }
  }
}

// Changes to one zone.

// Whether nothing has changed that any other zone's soundness rests on.
spec fn FarHeap.keeps_others(self, before: FarHeap, zone: ZoneNumber) -> Bool {
  @keeps_others_but_lane(before, zone)
    and (@lane == before.lane
      or (@lane.zone == zone and (before.lane.zone == zone or not before.lane.has_unsent())))
}

spec fn FarHeap.keeps_others_but_lane(self, before: FarHeap, zone: ZoneNumber) -> Bool {
  table = @layout.table_start(zone)
  @layout == before.layout
    and (before.wire.is_intact or not @wire.is_intact)
    and @wire.memory.is_same_from(
      @layout.table_start(0),
      before.wire.memory,
      table,
      table + @layout.table_bytes(),
    )
    and @slabs.changed_only(before.slabs, zone)
    and every other in 0..max_zones { other == zone or @has_same_entries(before, other) }
}

spec fn FarHeap.has_same_entries(self, before: FarHeap, zone: ZoneNumber) -> Bool {
  @ledger.zone(zone) == before.ledger.zone(zone)
    and @bounds[zone] == before.bounds[zone]
    and @blank.has(zone) == before.blank.has(zone)
    and every unit: Int { @is_waiting(zone, unit) == before.is_waiting(zone, unit) }
}

// Whether the zone was sound, and the chip has behaved since.
spec fn FarHeap.trusts(self, before: FarHeap, zone: ZoneNumber) -> Bool {
  before.is_sound_in(zone) and @wire.is_intact
}

spec fn FarHeap.has_same_blocks_in(self, before: FarHeap, zone: ZoneNumber) -> Bool {
  every unit: Int { @block_at(zone, unit) == before.block_at(zone, unit) }
}

// Whether the zone is still sound, and its user would see no change.
spec fn FarHeap.keeps_zone(self, before: FarHeap, zone: ZoneNumber) -> Bool {
  not @trusts(before, zone) or (@is_sound_in(zone) and @has_same_blocks_in(before, zone))
}

// The same for the whole heap.
spec fn FarHeap.keeps_all(self, before: FarHeap) -> Bool {
  (before.wire.is_intact or not @wire.is_intact)
    and (not @follows_soundly(before)
      or (@is_sound() and @has_same_blocks(before) and @has_no_new_frees(before)))
}

spec fn FarHeap.has_no_new_frees(self, before: FarHeap) -> Bool {
  every zone in 0..max_zones {
    every unit: Int { before.is_waiting(zone, unit) or not @is_waiting(zone, unit) }
  }
}

spec fn FarHeap.has_served(self, before: FarHeap, place: Place, units: Int) -> Bool {
  @layout.has_room_at(place, units)
    and (before.wire.is_intact or not @wire.is_intact)
    and (not @follows_soundly(before) or (@is_sound() and @has_gained(before, place, units)))
}

// With no frees waiting in a zone, its bound is the last word on what fits there.
proof fn bound_is_true(heap: FarHeap, zone: ZoneNumber, units: Size) {
  require heap.is_sound() and zone < heap.layout.zones and not heap.may_fit(zone, units)
  claim not heap.has_hole(zone, units)

  zones_match_queue(heap.pending, heap.layout, zone)
  prove heap.is_sound_in(zone) and heap.has_true_bound(zone)
  prove every unit: Int { heap.block_at(zone, unit) == heap.blocks(zone).owner(unit) }
  prove every start in 0..=heap.layout.zone_units - units {
    not heap.blocks(zone).is_free(start, start + units)
  }
}

proof fn new_heap_is_sound(heap: FarHeap) {
  require not heap.is_damaged and heap.pending.zones.is_empty() and not heap.lane.has_unsent()
  require every unit: Int { not heap.lane.has_free(unit) }
  require every zone in 0..heap.layout.zones {
    heap.blank.has(zone) and heap.slabs.size_in(zone) == 0
  }

  require every zone in 0..max_zones {
    heap.blocks(zone) == Blocks.empty() and heap.headers(zone) == Headers.blank()
  }

  claim heap.is_sound()

  prove every zone in 0..heap.layout.zones { heap.is_sound_in(zone) } by {
    prove heap.agrees_from(zone, 0) and heap.has_true_bound(zone)
  }
}

proof fn zone_is_untouched(before: FarHeap, after: FarHeap, zone: ZoneNumber, from: Int, to: Int) {
  require before.is_sound_in(zone) and not after.is_damaged and after.layout == before.layout
  require after.has_same_entries(before, zone) and after.slabs.is_same_in(before.slabs, zone)
  require after.lane == before.lane
    or (after.lane.zone != zone and not before.lane.has_unsent_in(zone))

  spec table = after.layout.table_start(zone)

  require after.wire.memory.is_same_from(after.layout.table_start(0), before.wire.memory, from, to)
  require to <= from or to <= table or table + after.layout.table_bytes() <= from

  claim after.is_sound_in(zone) and after.has_same_blocks_in(before, zone)

  headers = before.headers(zone)
  prove before.blank.has(zone) or after.has_stored(zone, 0, max_pages) by {
    prove every number in 0..after.layout.pages() {
      before.blank.has(zone)
        or headers.is_stored(after.layout.site(zone, number), after.wire.memory)
    } by {
      if not before.blank.has(zone) {
        site = after.layout.site(zone, number)
        still_stored(headers, headers, site, before.wire.memory, after.wire.memory)
      }
    }
  }

  prove after.agrees_from(zone, 0)
}

// A change to one zone leaves the rest sound.
proof fn one_zone_changed(before: FarHeap, after: FarHeap, zone: ZoneNumber) {
  claim if before.is_sound() and after.keeps_others(before, zone) and after.is_sound_in(zone) {
    after.is_sound() and after.has_same_blocks_outside(before, zone)
  }

  if before.is_sound() and after.keeps_others(before, zone) and after.is_sound_in(zone) {
    size = after.layout.table_bytes()
    table = after.layout.table_start(zone)
    prove every other in 0..after.layout.zones { other == zone or after.is_sound_in(other) } by {
      if other != zone { zone_is_untouched(before, after, other, table, table + size) }
    }
  }
}

proof fn nothing_changed(before: FarHeap, after: FarHeap) {
  require after.layout == before.layout
    and after.lane == before.lane
    and after.is_damaged == before.is_damaged
  require after.wire.memory.is_same_from(after.layout.table_start(0), before.wire.memory, 0, 0)
  require after.wire.is_intact == before.wire.is_intact
  require every zone in 0..max_zones {
    after.has_same_entries(before, zone) and after.slabs.is_same_in(before.slabs, zone)
  }

  claim after.keeps_all(before)

  if before.is_sound() {
    prove every zone in 0..after.layout.zones { after.is_sound_in(zone) } by {
      zone_is_untouched(before, after, zone, 0, 0)
    }
  }
}
