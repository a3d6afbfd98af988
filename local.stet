// The changes that take no transfers. Each keeps the ledger in step, and is proved to keep the heap
// sound.

part of farheap

// A heap with no blocks and no save.
fn FarHeap.empty(plan: Layout) -> FarHeap {
  var bounds = [u16(0); max_zones]
  bounds[..plan.zones].fill(u16(plan.zone_units))
  FarHeap {
    layout: plan,
    wire: Wire(),
    bounds,
    blank: ZoneSet.first(plan.zones),
    sparse: ZoneSet(),
    pending: Pending(),
    lane: Lane(0, Survey(false)),
    slabs: Slabs(),
    needs_backup: ZoneSet(),
    next_probe: 0,
    is_damaged: false,
    latest_save: none,
    captures: :not_expected,
    ledger: proof_only(Ledger.empty()),
  }
}

// Each public call starts with this, so that its cost is counted from 0.
fn FarHeap.begin_call(edit self) fails HeapError {
  claim @keeps_all(old self) and @wire.is_intact == old @wire.is_intact and @wire.cost() == Cost {}
  claim if fails { fails :damaged and @is_damaged }

  @wire.reset_cost()
  proof nothing_changed(old self, self)
  if @is_damaged { fail :damaged }
}

inline fn FarHeap.carve_from_slab(edit self, stride: Stride) -> Place? {
  claim every zone in 0..max_zones {
    @slabs.with_frees.has(zone) == (old @slabs).with_frees.has(zone)
  }

  claim if result is some(place) {
    @layout.has_room_at(place, stride)
      and (not (old self).is_sound() or (@is_sound() and @has_gained(old self, place, stride)))
  } else {
    @keeps_all(old self) and every zone in 0..max_zones { @slabs.is_same_in(old @slabs, zone) }
  }

  place = @slabs.carve(stride) else {
    proof nothing_changed(old self, self)
    return none
  }

  @ledger =
    proof_only(@ledger.with_blocks(place.zone, @blocks(place.zone).with_block(place.unit, stride)))
  proof if (old self).is_sound() {
    slab_was_carved(old self, self, place, stride)
    one_zone_changed(old self, self, place.zone)
  }

  place
}

inline fn FarHeap.carve_from_lane(edit self, units: Int) -> Place? {
  require units >= 1
  spec zone = old @lane.zone
  claim (result is not none) == ((old @lane).has_room() and (old @lane).fits(units))
  claim @keeps_others(old self, zone)
  claim if result is some(place) {
    place.zone == zone
      and @layout.has_room_at(place, units)
      and (not (old self).is_sound_in(zone)
        or (@is_sound_in(zone) and @has_gained_in(old self, place, units)))
      and (not (old self).is_sound() or (@is_sound() and @has_gained(old self, place, units)))
  } else {
    self == old self
  }

  place = try @lane.carve(units)
  @ledger =
    proof_only(@ledger.with_blocks(place.zone, @blocks(place.zone).with_block(place.unit, units)))
  proof if (old self).is_sound_in(place.zone) { lane_was_carved(old self, self, place, units) }
  proof one_zone_changed(old self, self, place.zone)
  place
}

inline fn FarHeap.free_in_slab(edit self, place: Place) -> Verdict {
  proved require @layout.has(place)
  claim @slabs.changed_only(old @slabs, place.zone)
    and @slabs.mark_in(place.zone) == (old @slabs).mark_in(place.zone)
  claim if result is :no_room(stride) { @slabs.is_full(stride) }
  claim if result is :has_tail { @slabs.has_tail(place.zone, place.unit + 1) }
  claim if result is :above_mark {
    place.unit >= max(@slabs.mark_in(place.zone), @slabs.run_end(place.zone))
  }

  claim if result is :bad and (old self).is_sound() { not @starts_block(place) }
  claim if result is :kept {
    not (old self).is_sound() or (@is_sound() and @has_lost(old self, place))
  } else {
    @keeps_all(old self)
  }

  verdict = @slabs.free(place)
  if verdict is :kept {
    @ledger = proof_only(@ledger.with_blocks(place.zone, @blocks(place.zone).without(place.unit)))
    proof if (old self).is_sound() {
      spare_was_kept(old self, self, place)
      one_zone_changed(old self, self, place.zone)
    }
  } else {
    proof nothing_changed(old self, self)
    prove if (old self).is_sound() { @is_sound_in(place.zone) and @slab_agrees(place.zone) }
  }

  verdict
}

// Returns false if it's plainly not a block. A free of the lane's holes can't wait, or it could
// take away a block that's carved there.
inline fn FarHeap.queue_free(edit self, place: Place) -> Bool {
  require @pending.has_room()
  proved require @layout.has(place)
    and place.unit >= max(@slabs.mark_in(place.zone), @slabs.run_end(place.zone))
  claim if (old self).is_sound() {
    @is_sound()
      and if result {
        @has_lost(old self, place)
      } else {
        @keeps_all(old self) and not @starts_block(place)
      }
  }

  prove if @is_sound() { @is_sound_in(place.zone) and @lane_agrees(place.zone) }
  if @lane.offers(place) { return false }
  is_new = @pending.add(@layout, place)
  proof if (old self).is_sound() {
    free_was_queued(old self, self, place)
    one_zone_changed(old self, self, place.zone)
  }

  is_new
}

fn FarHeap.start_slab(edit self, zone: ZoneNumber, stride: Stride) {
  proved require @is_unused(zone) and stride <= @layout.zone_units
  claim @changed_only(old self, zone) and not @slabs.with_frees.has(zone)
  claim @keeps_all(old self)

  if @lane.zone == zone { @lane = Lane(zone, Survey(false)) }
  @slabs.adopt(zone, stride, @layout.zone_units)
  proof if (old self).is_sound() {
    zones_match_queue(@pending, @layout, zone)
    prove (old self).is_sound_in(zone)
    prove @is_all_free(zone) and @blocks(zone).match_headers(@headers(zone), 0, @layout.zone_units)
    prove @lane_agrees(zone) and @slab_agrees(zone)
    headers_will_match(self, zone)
    prove @is_sound_in(zone)
    one_zone_changed(old self, self, zone)
  }
}

inline fn FarHeap.release_slab(edit self, zone: ZoneNumber) {
  proved require not @slabs.unsent.has(zone)
  claim @slabs.size_in(zone) == 0 and @changed_only(old self, zone)
  claim @keeps_others(old self, zone) and @keeps_zone(old self, zone)
  claim zone >= @layout.zones or @keeps_all(old self) by { one_zone_changed(old self, self, zone) }

  @slabs.release(zone)
}

inline fn FarHeap.lower_mark(edit self, zone: ZoneNumber, unit: Units) {
  proved require zone < @layout.zones and not @slabs.unsent.has(zone)
  proved require @slabs.size_in(zone) == 0 or is_multiple(unit, @slabs.size_in(zone))
  claim @slabs.changed_only(old @slabs, zone) and @slabs.mark_in(zone) <= unit
  claim @keeps_all(old self)

  @slabs.lower_mark(zone, unit)
  proof if (old self).is_sound() {
    prove (old self).is_sound_in(zone)
    prove @lane_agrees(zone) and @slab_agrees(zone)
    if @slabs.size_in(zone) > 0 { headers_will_match(self, zone) }
    prove @is_sound_in(zone)
    one_zone_changed(old self, self, zone)
  }
}
