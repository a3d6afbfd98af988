// Why each change in local.stet keeps its zone sound.

part of farheap

// Headers that are right already are still right after the overlay.
proof fn headers_will_match(heap: FarHeap, zone: ZoneNumber) {
  require heap.blocks(zone).match_headers(heap.headers(zone), 0, heap.layout.zone_units)
  require heap.blocks(zone).is_well_formed(heap.layout.zone_units)
  require heap.slab_agrees(zone) and not heap.lane.has_unsent_in(zone)
  claim heap.will_match(zone, 0)
}

proof fn slab_overlay_is_right(heap: FarHeap, zone: ZoneNumber, unit: Int, header: Header) {
  require heap.slab_agrees(zone) and heap.blocks(zone).is_well_formed(heap.layout.zone_units)
  require 0 <= unit < heap.layout.zone_units
  claim if unit < heap.slabs.mark_in(zone) or heap.blocks(zone).allows(unit, header) {
    heap.blocks(zone).allows(unit, heap.slabs.overlay(zone, unit, header))
  }
}

// Whether only the zone's blocks, the lane, the slabs and the queue can have changed.
spec fn FarHeap.has_same_chip(self, before: FarHeap, zone: ZoneNumber) -> Bool {
  @layout == before.layout
    and identical(@wire, before.wire)
    and @is_damaged == before.is_damaged
    and @bounds == before.bounds
    and @blank == before.blank
    and @headers(zone) == before.headers(zone)
}

proof fn lane_was_carved(before: FarHeap, after: FarHeap, place: Place, units: Int) {
  spec zone = place.zone

  require before.is_sound_in(zone) and after.has_same_chip(before, zone)
  require after.slabs == before.slabs and after.pending == before.pending
  require after.lane.zone == zone and before.lane.zone == zone and units >= 1
  require after.lane.is_carved_from(before.lane, place.unit, units)
    and after.layout.has_room_at(place, units)
  require after.blocks(zone) == before.blocks(zone).with_block(place.unit, units)

  claim after.is_sound_in(zone) and after.has_gained_in(before, place, units)

  (number, zone_units) = (place.zone, after.layout.zone_units)
  prove before.lane_agrees(number)
    and before.lane.has_free(place.unit)
    and before.slabs.size_in(number) == 0
  block_added(before.blocks(number), zone_units, place.unit, units)
  fewer_holes(before.blocks(number), after.blocks(number), 0, zone_units, after.bounds[number], 0)
  prove after.lane_agrees(number)
  prove after.will_match(number, 0)
}

proof fn slab_was_carved(before: FarHeap, after: FarHeap, place: Place, stride: Stride) {
  spec zone = place.zone

  require before.is_sound_in(zone) and after.has_same_chip(before, zone)
  require after.lane == before.lane and after.pending == before.pending
  require after.slabs.is_carved_from(before.slabs, zone, place.unit, stride)
  require after.blocks(zone) == before.blocks(zone).with_block(place.unit, stride)

  claim after.is_sound_in(zone) and after.has_gained_in(before, place, stride)

  (number, zone_units) = (place.zone, after.layout.zone_units)
  prove before.slab_agrees(number) and before.lane_agrees(number) and before.knows_if_full(number)
  block_added(before.blocks(number), zone_units, place.unit, stride)
  (was, now) = if after.slabs.with_frees.has(number) {
    (before.slabs.mark_in(number), after.slabs.mark_in(number))
  } else {
    (0, 0)
  }

  fewer_holes(
    before.blocks(number),
    after.blocks(number),
    was,
    zone_units,
    after.bounds[number],
    now,
  )
  prove after.lane_agrees(number)
  prove after.slab_agrees(number)
  prove every unit in 0..zone_units {
    after.overlay(number, unit, after.headers(number).at(unit))
      == before.overlay(number, unit, after.headers(number).at(unit))
        .carved(unit, place.unit, stride)
  }

  prove after.will_match(number, 0)
  prove after.knows_if_full(number)
}

proof fn spare_was_kept(before: FarHeap, after: FarHeap, place: Place) {
  spec zone = place.zone

  require before.is_sound_in(zone) and after.has_same_chip(before, zone)
  require after.lane == before.lane and after.pending == before.pending
  require after.slabs.has_kept(before.slabs, zone, place.unit)
  require after.blocks(zone) == before.blocks(zone).without(place.unit)

  claim after.is_sound_in(zone)
  claim not before.is_waiting(zone, place.unit)

  (number, zone_units) = (place.zone, after.layout.zone_units)
  (mark, stride) = (after.slabs.mark_in(number), after.slabs.size_in(number))
  prove before.slab_agrees(number) and before.lane_agrees(number) and before.knows_if_full(number)
  prove before.blocks(number).is_well_formed(zone_units)
    and before.blocks(number).owner(place.unit) == place.unit
  prove after.blocks(number).is_well_formed(zone_units)
  prove every unit: Int {
    after.blocks(number).owner(unit)
      == if place.unit <= unit < place.unit + stride {
        nobody
      } else {
        before.blocks(number).owner(unit)
      }
  }

  was = if before.slabs.with_frees.has(number) { mark } else { 0 }
  fewer_holes(
    before.blocks(number),
    after.blocks(number),
    was,
    zone_units,
    after.bounds[number],
    mark,
  )
  prove after.lane_agrees(number)
  prove after.slab_agrees(number)
  prove every unit in 0..zone_units {
    after.blocks(number).allows(unit, after.overlay(number, unit, after.headers(number).at(unit)))
  } by {
    slab_overlay_is_right(after, number, unit, after.headers(number).at(unit))
  }

  if before.was_full(number)
      and not before.slabs.unsent.has(number)
      and before.slabs.has_no_tails(number) {
    record_is_full(before, number)
  }

  prove after.knows_if_full(number)
}

proof fn record_is_full(heap: FarHeap, zone: ZoneNumber) {
  require heap.slabs.size_in(zone) > 0 and heap.slab_agrees(zone)
  require heap.blocks(zone).match_headers(heap.headers(zone), 0, heap.layout.zone_units)
  require heap.slabs.has_no_tails(zone) and every unit: Int { not heap.slabs.has_spare(zone, unit) }
  claim heap.has_full_record(zone)

  (blocks, stride) = (heap.blocks(zone), heap.slabs.size_in(zone))
  prove every unit in 0..heap.slabs.mark_in(zone) {
    blocks.owner(unit) == if is_multiple(unit, stride) { unit } else { unit - 1 }
  }
}

proof fn free_was_queued(before: FarHeap, after: FarHeap, place: Place) {
  spec zone = place.zone

  require before.is_sound_in(zone) and after.has_same_chip(before, zone)
  require after.lane == before.lane
    and after.slabs == before.slabs
    and after.ledger == before.ledger
  require not after.lane.offers(place)
  require place.unit >= max(after.slabs.mark_in(zone), after.slabs.run_end(zone))
  require every unit: Int {
    after.is_waiting(zone, unit) == (before.is_waiting(zone, unit) or unit == place.unit)
  }

  claim after.is_sound_in(zone)
}

proof fn lane_has_left(before: FarHeap, after: FarHeap, zone: ZoneNumber) {
  require before.is_sound_in(zone)
    and after.has_same_chip(before, zone)
    and after.ledger == before.ledger
  require after.slabs == before.slabs and after.pending == before.pending
  require after.lane.zone != zone and not before.lane.has_unsent_in(zone)
  claim after.is_sound_in(zone)
}
