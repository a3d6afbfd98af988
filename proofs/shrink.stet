// Why a shrink can believe the pages that it reads.

part of farheap

// Whether the page is true of the zone's blocks, and can be changed and written back.
spec fn FarHeap.has_read(self, zone: ZoneNumber, page: Page) -> Bool {
  @fits(zone, page) and page.is_in_step_with(@wire.memory)
}

// With nothing waiting for a zone, its records say just which blocks are in use.
proof fn records_are_true(heap: FarHeap, zone: ZoneNumber) {
  require heap.is_sound() and zone < heap.layout.zones
  require heap.is_settled(zone) and not heap.has_unsent(zone)
  claim every unit: Int { not heap.is_waiting(zone, unit) }
  claim heap.blocks(zone).is_well_formed(heap.layout.zone_units)
  claim heap.blocks(zone).match_headers(heap.headers(zone), 0, heap.layout.zone_units)
  claim if heap.blank.has(zone) {
    heap.is_all_free(zone)
  } else {
    heap.has_stored(zone, 0, max_pages)
  }

  zones_match_queue(heap.pending, heap.layout, zone)
  prove heap.is_sound_in(zone)
}

// Given that a block runs into this page or starts there, where it may end.
proof fn block_reaches(blocks: Blocks, zone_units: Units, page: Page, start: Units, next: Size) {
  spec from = max(start + 1, page.site.first_unit)

  require blocks.is_well_formed(zone_units) and blocks.match_page(page)
  require blocks.owner(from - 1) == start and from <= next <= page.site.end()
  require page.lacks(:block, from, next) and page.lacks(:hole, from, next)
  require next == page.site.end() or page.header(next) is not :absent

  claim every unit: Int { not start <= unit < next or blocks.owner(unit) == start }
  claim if next < page.site.end() or next == zone_units {
    every unit: Int { (blocks.owner(unit) == start) == (start <= unit < next) }
  }

  extent_is_one_block(blocks, page, from, next)
}

// Reading a page of such a zone changes nothing.
proof fn page_was_read(before: FarHeap, after: FarHeap, zone: ZoneNumber) {
  require before.is_sound() and zone < before.layout.zones and not before.blank.has(zone)
  require after.keeps_others(before, zone) and after.wire.wrote_only(before.wire, 0, 0)
  require after.wire.is_intact and not after.is_damaged
  require after.has_same_entries(before, zone)
    and after.lane == before.lane
    and after.slabs == before.slabs
  claim after.is_sound() and after.keeps_all(before)

  headers = before.headers(zone)
  prove before.is_sound_in(zone)
  prove every number in 0..after.layout.pages() {
    headers.is_stored(after.layout.site(zone, number), after.wire.memory)
  } by {
    still_stored(
      headers,
      headers,
      after.layout.site(zone, number),
      before.wire.memory,
      after.wire.memory,
    )
  }

  prove after.is_sound_in(zone)
  one_zone_changed(before, after, zone)
}
