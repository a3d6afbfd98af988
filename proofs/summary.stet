// How a call changes the summary. This holds whatever the chip contains.

part of farheap

// Whether only this zone's entries have changed, and it has no new frees waiting.
spec fn FarHeap.changed_only(self, before: FarHeap, zone: ZoneNumber) -> Bool {
  @slabs.changed_only(before.slabs, zone)
    and @pending.zones.is_subset_of(before.pending.zones)
    and every other in 0..max_zones {
      other == zone
        or (@bounds[other] == before.bounds[other]
          and @blank.has(other) == before.blank.has(other)
          and @pending.zones.has(other) == before.pending.zones.has(other))
    }
}

// Whether nothing is left waiting for the zone, in the queue or in its slab.
spec fn FarHeap.is_settled(self, zone: ZoneNumber) -> Bool {
  not @pending.zones.has(zone) and not @slabs.unsent.has(zone)
}

// Whether each zone that the summary ruled out for a request is still ruled out.
spec fn FarHeap.rules_out_as_much(self, before: FarHeap, units: Int) -> Bool {
  every zone in 0..max_zones { before.may_fit(zone, units) or not @may_fit(zone, units) }
}

// Whether these bytes are in the table of a zone that the summary allows for a request.
spec fn FarHeap.may_read(self, address: Int, size: Int, units: Int) -> Bool {
  any zone in 0..@layout.zones {
    @layout.is_in_table(zone, address, size) and @may_fit(zone, units)
  }
}

// How many zones a search may still have to try.
spec fn FarHeap.candidates(self, units: Size) -> Int {
  opaque

  claim result >= 0

  range_list(0, max_zones).count(zone => @may_fit(zone, units))
}

proof fn one_candidate_fewer(before: FarHeap, after: FarHeap, zone: ZoneNumber, units: Size) {
  require after.changed_only(before, zone)
    and before.may_fit(zone, units)
    and not after.may_fit(zone, units)
  claim after.candidates(units) < before.candidates(units)

  count_differs_at(
    range_list(0, max_zones),
    zone,
    z => before.may_fit(z, units),
    z => after.may_fit(z, units),
  )
}

spec fn FarHeap.total_marks(self) -> Int {
  opaque

  claim result >= 0

  range_list(0, max_zones).sum(zone => @slabs.mark_in(zone))
}

proof fn one_mark_moved(before: FarHeap, after: FarHeap, zone: ZoneNumber) {
  require after.slabs.changed_only(before.slabs, zone)
  claim after.total_marks() - after.slabs.mark_in(zone)
    == before.total_marks() - before.slabs.mark_in(zone)

  sum_differs_at(
    range_list(0, max_zones),
    zone,
    z => before.slabs.mark_in(z),
    z => after.slabs.mark_in(z),
  )
}

// Whether the zone has no frees waiting below this unit, unless a bad one stopped them.
spec fn FarHeap.has_drained(self, zone: ZoneNumber, end: Int, bad: Place?) -> Bool {
  if bad is some(place) { return place.zone == zone and @layout.has(place) }
  every unit: Int { not (unit < end and @pending.has(@layout, zone, unit)) }
}
