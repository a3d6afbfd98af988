// What holds partway through a sweep, and why each of its steps keeps that.

part of farheap

// These hold whatever the chip contains.

spec fn FarHeap.is_partway(self, zone: ZoneNumber, sweep: Sweep, end: Int) -> Bool {
  @is_open_at(zone, sweep, end)
    and @has_drained(zone, end, sweep.bad)
    and (sweep.bad is none or sweep.rising is none)
}

spec fn FarHeap.is_open_at(self, zone: ZoneNumber, sweep: Sweep, end: Int) -> Bool {
  sweep.survey.is_before(sweep.open else end)
    and sweep.survey.largest < @layout.zone_units
    and (sweep.open else -1) < end
    and (sweep.rising is none or sweep.rising == @slabs.size_in(zone))
}

// Whether the queue has only lost frees, and the bad one is among those.
spec fn FarHeap.has_only_drained(self, before: FarHeap, zone: ZoneNumber, bad: Place?) -> Bool {
  @pending.is_part_of(before.pending, @layout, zone)
    and if bad is some(place) {
      before.pending.zones.has(zone)
        and before.is_waiting(zone, place.unit)
        and not @is_waiting(zone, place.unit)
    }
}

// A sweep only reports a free that was waiting, and damage if the heap has given up.
spec fn FarHeap.may_report(self, before: FarHeap, zone: ZoneNumber, problem: HeapError) -> Bool {
  match problem {
    :no_room => false
    :bad_free(address) => before.pending.zones.has(zone) and @has_dropped(before, address)
    :damaged => @is_damaged
  }
}

// Whether nothing is waiting for the zone, and the lane could move to these holes.
spec fn FarHeap.has_surveyed(self, before: FarHeap, zone: ZoneNumber, survey: Survey) -> Bool {
  @is_settled(zone)
    and not @lane.has_unsent_in(zone)
    and survey.is_before(@layout.zone_units)
    and (not @trusts(before, zone) or @blocks(zone).has_holes_of(survey))
}

spec fn FarHeap.keeps_other_pages(self, before: FarHeap, zone: ZoneNumber, number: Int) -> Bool {
  (not before.has_stored(zone, 0, number) or @has_stored(zone, 0, number))
    and (not before.has_stored(zone, number + 1, max_pages)
      or @has_stored(zone, number + 1, max_pages))
    and every unit in 0..@layout.zone_units {
      @layout.page_start(number) <= unit < @layout.page_start(number + 1)
        or @headers(zone).at(unit) == before.headers(zone).at(unit)
    }
}

proof fn other_pages_stay(before: FarHeap, after: FarHeap, zone: ZoneNumber, number: Int) {
  require after.layout == before.layout
    and zone < after.layout.zones
    and 0 <= number < after.layout.pages()

  spec site = after.layout.site(zone, number)

  require site.is_all_that_changed(before.wire, after.wire)
  require every unit in 0..after.layout.zone_units {
    site.first_unit <= unit < site.end()
      or after.headers(zone).at(unit) == before.headers(zone).at(unit)
  }

  claim after.keeps_other_pages(before, zone, number)

  (was, now) = (before.headers(zone), after.headers(zone))
  prove every other in 0..after.layout.pages() {
    if other != number and was.is_stored(after.layout.site(zone, other), before.wire.memory) {
      now.is_stored(after.layout.site(zone, other), after.wire.memory)
    }
  } by {
    still_stored(was, now, after.layout.site(zone, other), before.wire.memory, after.wire.memory)
  }
}

// These hold if the zone was sound, and the chip keeps what's written to it.

spec fn FarHeap.is_swept_to(self, zone: ZoneNumber, number: Int, sweep: Sweep) -> Bool {
  not @is_damaged
    and @agrees_from(zone, @layout.page_start(number))
    and @is_on_chip_from(zone, number)
    and (@is_all_free(zone) or @is_written_to(zone, number))
    and @is_scanned_to(zone, sweep, @layout.page_start(number))
}

spec fn FarHeap.is_updated_to(self, zone: ZoneNumber, number: Int) -> Bool {
  not @is_damaged
    and @agrees_from(zone, @layout.page_start(number))
    and @has_stored(zone, number, max_pages)
    and @is_written_to(zone, number)
    and @blocks(zone).holes_fit(0, @layout.zone_units, @bounds[zone])
}

// Whether the pages before this one have true records on the chip.
spec fn FarHeap.is_written_to(self, zone: ZoneNumber, number: Int) -> Bool {
  @blocks(zone).match_headers(@headers(zone), 0, @layout.page_start(number))
    and @has_stored(zone, 0, number)
}

spec fn FarHeap.is_scanned_to(self, zone: ZoneNumber, sweep: Sweep, end: Int) -> Bool {
  @has_scanned(zone, sweep, sweep.open else end) and @blocks(zone).is_free(sweep.open else end, end)
}

// Whether every hole before this unit has been seen whole, and a rising mark has passed them.
spec fn FarHeap.has_scanned(self, zone: ZoneNumber, sweep: Sweep, end: Int) -> Bool {
  (end == 0 or @blocks(zone).owner(end - 1) != nobody)
    and @blocks(zone).is_surveyed(sweep.survey, end)
    and (sweep.rising is none or @blocks(zone).is_used(@slabs.mark_in(zone), end))
}

spec fn FarHeap.fits(self, zone: ZoneNumber, page: Page) -> Bool { @blocks(zone).match_page(page) }

spec fn FarHeap.will_fit(self, zone: ZoneNumber, page: Page) -> Bool {
  every unit in page.site.first_unit..page.site.end() {
    @blocks(zone).allows(unit, @overlay(zone, unit, page.header(unit)))
  }
}

// Whether the page is now right, and its frees have changed nothing else that they shouldn't.
spec fn FarHeap.has_updated(self, before: FarHeap, zone: ZoneNumber, page: Page) -> Bool {
  (was, now, zone_units) = (before.blocks(zone), @blocks(zone), @layout.zone_units)
  @fits(zone, page)
    and @agrees_from(zone, page.site.end())
    and @has_same_blocks_in(before, zone)
    and (every unit: Int {
      now.owner(unit) == was.owner(unit)
        or (now.owner(unit) == nobody
          and page.site.first_unit <= was.owner(unit) < page.site.end()
          and unit >= page.site.first_unit
          and before.is_waiting(zone, was.owner(unit)))
    })
    and (@layout.pages() == 1
      or not was.holes_fit(0, zone_units, before.bounds[zone])
      or now.holes_fit(0, zone_units, @bounds[zone]))
}

proof fn frees_were_applied(
  before: FarHeap,
  after: FarHeap,
  zone: ZoneNumber,
  was: Page,
  page: Page,
  refused: Int,
) {
  spec site = was.site

  require before.layout.is_site(zone, site) and page.site == site
  require before.agrees_from(zone, site.first_unit) and before.fits(zone, was)
  require after.layout == before.layout
    and after.lane == before.lane
    and after.slabs == before.slabs
  require after.headers(zone) == before.headers(zone)
  require after.blocks(zone) == before.blocks(zone).without_freed(was, page)
  require refused == -1
    or (site.first_unit <= refused < site.end() and was.header(refused) is not :block)
  require every unit: Int {
    after.is_waiting(zone, unit)
      == (before.is_waiting(zone, unit) and not max(refused, site.first_unit) <= unit < site.end())
  }

  require every unit in site.first_unit..site.end() {
    if before.is_waiting(zone, unit) and unit > refused {
      was_freed(was, page, unit)
    } else {
      page.header(unit) == was.header(unit)
    }
  }

  require after.bounds[zone] >= before.bounds[zone]
  require after.layout.pages() == 1
    or after.bounds[zone] >= after.layout.zone_units
    or page.bounds_new_holes(was, after.bounds[zone])

  claim after.has_updated(before, zone, page)

  (blocks, now, zone_units) = (before.blocks(zone), after.blocks(zone), after.layout.zone_units)
  prove every unit: Int {
    was_freed(was, page, unit)
      == (before.is_waiting(zone, unit)
        and unit > refused
        and was.site.first_unit <= unit < was.site.end())
  }

  prove every unit: Int { not was_freed(was, page, unit) or blocks.owner(unit) == unit }
  prove refused == -1 or blocks.owner(refused) != refused by {
    prove refused == -1 or blocks.owner(refused - 1) < refused
  }

  prove now.is_well_formed(zone_units)
  prove after.fits(zone, page)
  prove after.lane_agrees(zone)
  prove after.slab_agrees(zone) by {
    prove every unit in 0..after.slabs.mark_in(zone) { now.owner(unit) == blocks.owner(unit) }
  }

  prove every unit in was.site.end()..zone_units {
    every header: Header { not blocks.allows(unit, header) or now.allows(unit, header) }
  }

  prove after.will_match(zone, was.site.end())
  prove after.has_same_blocks_in(before, zone)
  if after.layout.pages() > 1 and blocks.holes_fit(0, zone_units, before.bounds[zone]) {
    prove every start in 0..=zone_units {
      every end in start..=zone_units {
        not now.is_free(start, end) or end - start <= after.bounds[zone]
      }
    } by {
      if now.is_free(start, end)
          and not blocks.is_free(start, end)
          and after.bounds[zone] < zone_units {
        new_hole_fits(blocks, was, page, zone_units, after.bounds[zone], start, end)
      }
    }

    prove now.holes_fit(0, zone_units, after.bounds[zone])
  }
}

// A page that isn't read starts out empty, which is enough if it's blank or below a slab's mark.
proof fn known_page_fits(heap: FarHeap, zone: ZoneNumber, number: Int, page: Page) {
  require zone < heap.layout.zones
    and 0 <= number < heap.layout.pages()
    and page.site == heap.layout.site(zone, number)
  require heap.agrees_from(zone, page.site.first_unit) and heap.is_on_chip_from(zone, number)
  require heap.blank.has(zone) or heap.slabs.covers(zone, page.site)
  require every unit in page.site.first_unit..page.site.end() {
    page.header(unit) == Headers.blank().at(unit)
  }

  claim heap.will_fit(zone, page)
}

// All that such a page can have from the mark on is the odd unit at the end of its zone.
proof fn covered_page_is_unchanged(heap: FarHeap, zone: ZoneNumber, site: Site) {
  require heap.layout.is_site(zone, site)
    and heap.slabs.covers(zone, site)
    and heap.slab_agrees(zone)
  claim heap.blocks(zone).is_free(heap.slabs.mark_in(zone), site.end())
}

proof fn page_is_unchanged(heap: FarHeap, zone: ZoneNumber, number: Int) {
  require zone < heap.layout.zones and 0 <= number < heap.layout.pages()
  require heap.is_updated_to(zone, number) and not heap.slabs.unsent.has(zone)
  require not (heap.lane.has_unsent_in(zone)
    and heap.lane.has_changed(heap.layout.site(zone, number)))
  claim heap.is_updated_to(zone, number + 1)
}

proof fn scan_is_unchanged(
  before: FarHeap,
  after: FarHeap,
  zone: ZoneNumber,
  sweep: Sweep,
  end: Int,
) {
  require before.is_scanned_to(zone, sweep, end)
    and 0 <= (sweep.open else end) <= end
    and after.slabs == before.slabs
  require every unit in 0..end {
    after.blocks(zone).owner(unit) == before.blocks(zone).owner(unit)
  }

  claim after.is_scanned_to(zone, sweep, end)

  fewer_holes(
    before.blocks(zone),
    after.blocks(zone),
    0,
    sweep.open else end,
    sweep.survey.largest,
    0,
  )
}

// A mark that rose in one page makes no difference to the pages after it.
proof fn mark_stayed_below(before: FarHeap, after: FarHeap, zone: ZoneNumber, end: Int) {
  require before.agrees_from(zone, end)
    and after.slab_agrees(zone)
    and after.slabs.size_in(zone) == before.slabs.size_in(zone)
  require after.layout == before.layout
    and after.pending == before.pending
    and after.lane == before.lane
  require after.ledger.zone(zone) == before.ledger.zone(zone)
    and after.slabs.unsent == before.slabs.unsent
    and end >= 0
  require after.slabs.mark_in(zone) == before.slabs.mark_in(zone)
    or before.slabs.mark_in(zone) <= after.slabs.mark_in(zone) < end
  claim after.agrees_from(zone, end)

  prove every unit in end..after.layout.zone_units {
    after.blocks(zone).allows(unit, after.overlay(zone, unit, after.headers(zone).at(unit)))
  }
}

proof fn full_slab_has_no_room(heap: FarHeap, zone: ZoneNumber) {
  spec stride = heap.slabs.size_in(zone)

  require heap.slab_agrees(zone) and heap.bounds[zone] < stride
  require heap.blocks(zone).holes_fit(0, heap.layout.zone_units, heap.bounds[zone])

  claim heap.slabs.run_end(zone) < heap.slabs.mark_in(zone) + stride
  claim every unit: Int { not heap.slabs.has_spare(zone, unit) }

  (blocks, size, mark) = (heap.blocks(zone), heap.slabs.size_in(zone), heap.slabs.mark_in(zone))
  prove every unit in 0..=mark - size { not heap.slabs.has_spare(zone, unit) } by {
    prove not blocks.is_free(unit, unit + size)
  }
}

// With no spares, a slab that was full is as its record says.
proof fn was_still_full(before: FarHeap, after: FarHeap, zone: ZoneNumber) {
  require before.is_sound_in(zone)
    and after.has_same_chip(before, zone)
    and after.blocks(zone) == before.blocks(zone)
  require after.lane == before.lane and after.pending == before.pending
  require after.slabs.has_same_holes(before.slabs, zone) and not after.slabs.unsent.has(zone)
  require before.slabs.has_no_tails(zone)
  require before.was_full(zone) and every unit: Int { not before.slabs.has_spare(zone, unit) }
  claim after.is_sound_in(zone)

  (blocks, mark, zone_units) =
    (after.blocks(zone), after.slabs.mark_in(zone), after.layout.zone_units)
  prove before.knows_if_full(zone) and before.lane_agrees(zone) and after.slab_agrees(zone)
  prove blocks.is_used(0, mark)
  prove blocks.holes_fit(0, zone_units, after.bounds[zone]) by {
    prove every start in 0..mark {
      every end in start + 1..=zone_units { not blocks.is_free(start, end) }
    }
  }

  headers_will_match(after, zone)
}
