// How the changes that wait in local memory reach the chip.

part of farheap

// Applies a zone's frees and sends its new headers, with as few transfers as it can.
fn FarHeap.update(edit self, zone: ZoneNumber) fails HeapError {
  require zone < @layout.zones
  claim counted((old @wire).cost(), @wire.cost())
  claim never fails :no_room
  claim before Bus.read(address, into) { (old @layout).is_in_table(zone, address, into.size) }
  claim before Bus.write(address, data) { (old @layout).is_in_table(zone, address, data.size) }
  claim @changed_only(old self, zone)
  claim if succeeds { @is_settled(zone) }
  claim @slabs.size_in(zone) == (old @slabs).size_in(zone) or @slabs.size_in(zone) == 0

  if not @pending.zones.has(zone) and @slabs.is_still_full(zone) {
    @slabs.set_swept(zone, @bounds[zone])
  } else if @layout.pages() == 1 or @blank.has(zone) or @slabs.unsent.has(zone) {
    _ = @sweep(zone, wants_holes: @lane.zone == zone)
  } else {
    _ = @update_pages(zone, none)
  }
}

// Brings all of a zone's table up to date, and finds its exact bound.
fn FarHeap.sweep(edit self, zone: ZoneNumber, wants_holes: Bool) -> Survey fails HeapError {
  require zone < @layout.zones
  claim counted((old @wire).cost(), @wire.cost())
  claim never fails :no_room
  claim before Bus.read(address, into) { (old @layout).is_in_table(zone, address, into.size) }
  claim before Bus.write(address, data) { (old @layout).is_in_table(zone, address, data.size) }
  claim @changed_only(old self, zone)
  claim @slabs.size_in(zone) == (old @slabs).size_in(zone) or @slabs.size_in(zone) == 0
  claim if succeeds {
    @is_settled(zone)
      and @bounds[zone] == result.largest
      and result.wants_holes == wants_holes
      and result.is_before(@layout.zone_units)
  }

  zone_units = Int(@layout.zone_units)
  slab = @slabs.stride(zone)
  has_changed = @lane.has_unsent_in(zone) or @slabs.unsent.has(zone)
  var survey = Survey(wants_holes), open: Size? = none, bad: Place? = none, longest = 0

  // A slab's mark rises until it meets a hole that can't be listed, or a bad free may be waiting.
  var rising = slab
  for number in 0..@layout.pages() {
    invariant counted((old @wire).cost(), @wire.cost())
    invariant survey.is_before(open else @layout.page_start(number))
    invariant (open else 0) <= @layout.page_start(number) and survey.wants_holes == wants_holes
    invariant @changed_only(old self, zone) and @slabs.size_in(zone) == (slab else 0)
    invariant (rising is none or rising == slab) and 0 <= longest <= max_record
    invariant @has_drained(zone, @layout.page_start(number), bad)

    site = @layout.site(zone, number)
    is_known = @blank.has(zone) or @slabs.covers(zone, site)
    var page = if is_known { Page.empty(site) } else { @read_page(zone, site) }
    @update_page(zone, edit page, edit bad)
    if bad is not none { rising = none }
    open = open else page.hole_from(0)
    while open is some(from) and page.block_from(from) is some(to) {
      invariant survey.is_before(open else site.end()) and (open else 0) <= site.end()
      invariant @changed_only(old self, zone) and @slabs.size_in(zone) == (slab else 0)
      invariant (rising is none or rising == slab) and survey.wants_holes == wants_holes
      decreases site.end() - (open else site.end())

      survey.add(from, to)
      if rising is some(stride) and not @slabs.raise_mark(zone, stride, from, to) { rising = none }
      open = page.hole_from(to)
    }

    is_blank = open == 0 and @layout.pages() == 1
    if is_blank or (is_known and not has_changed) { continue }
    size = page.write(edit @wire)
    if slab is none or not is_known { longest = max(longest, size) }
  }

  last_hole = open else zone_units
  survey.add(last_hole, zone_units)
  if rising is some(stride) { _ = @slabs.raise_mark(zone, stride, last_hole, zone_units) }

  if longest > 0 { @slabs.set_record_size(zone, longest) }
  @bounds[zone] = u16(survey.largest)
  @blank.set(zone, survey.largest == zone_units)
  @sparse.set(zone, zone_units / 2 < survey.free_units < zone_units)
  @slabs.set_swept(zone, survey.largest)
  if @blank.has(zone) { @slabs.release(zone) }

  @finish_update(zone, bad)
  if @lane.zone == zone and slab is none { @lane = Lane(zone, survey) }
  survey
}

// Visits only the pages that have changes waiting, and `probed`, whose holes it returns. The zone's
// bound can only rise, since the other pages may have larger holes.
fn FarHeap.update_pages(edit self, zone: ZoneNumber, probed: Int?) -> Survey fails HeapError {
  require zone < @layout.zones
  claim counted((old @wire).cost(), @wire.cost())
  claim never fails :no_room
  claim before Bus.read(address, into) { (old @layout).is_in_table(zone, address, into.size) }
  claim before Bus.write(address, data) { (old @layout).is_in_table(zone, address, data.size) }
  claim @changed_only(old self, zone)
  claim @slabs.is_same_in(old @slabs, zone) and @blank == old @blank
  claim if succeeds {
    not @pending.zones.has(zone) and result.wants_holes and result.is_before(@layout.zone_units)
  }

  var survey = Survey(true), bad: Place? = none
  has_frees = @pending.pages_in(@layout, zone)
  for number in 0..@layout.pages() {
    invariant counted((old @wire).cost(), @wire.cost())
    invariant survey.is_before(if (probed else number) < number { @layout.zone_units } else { 0 })
    invariant @changed_only(old self, zone)
      and @slabs.is_same_in(old @slabs, zone)
      and survey.wants_holes
    invariant @has_drained(zone, @layout.page_start(number), bad)
    invariant @pending.is_part_of(old @pending, @layout, zone)

    site = @layout.site(zone, number)
    has_headers = @lane.has_unsent_in(zone) and @lane.has_changed(site)
    if not (has_frees[number] or has_headers or probed == number) { continue }

    var page = @read_page(zone, site)
    @update_page(zone, edit page, edit bad)
    if probed == number { survey.add_page(page) }
    size = page.write(edit @wire)
    if size > @slabs.record_size(zone) { @slabs.set_record_size(zone, size) }
  }

  @finish_update(zone, bad)
  survey
}

// Makes the changes that are waiting for a page. Only one bad free can be reported, so once there's
// one in `bad`, the other frees are left waiting.
fn FarHeap.update_page(edit self, zone: ZoneNumber, edit page: Page, edit bad: Place?) {
  proved require @layout.is_site(zone, page.site) and @has_drained(zone, page.site.first_unit, bad)
  claim @changed_only(old self, zone) and @has_drained(zone, page.site.end(), bad)
  claim @pending.is_part_of(old @pending, @layout, zone)

  if @lane.has_unsent_in(zone) { @lane.mark_blocks(edit page) }
  if @slabs.stride(zone) is some(stride) { @slabs.mark_blocks(zone, stride, edit page) }
  if bad is none {
    bad = @pending.apply(@layout, zone, edit page, edit @bounds[zone])
  }

  if @lane.has_unsent_in(zone) { page.join_holes() }
  if @slabs.zones().has(zone) { page.join_last_hole() }
}

fn FarHeap.finish_update(edit self, zone: ZoneNumber, bad: Place?) fails HeapError {
  proved require @has_drained(zone, @layout.zone_units, bad)
  claim if succeeds { not @pending.zones.has(zone) } else { fails :bad_free(_) }

  proof marks_match_queue(@pending, @layout, zone)
  if @lane.zone == zone { @lane.set_sent() }
  if bad is some(place) { fail :bad_free(@layout.address_of(place)) }
}

fn FarHeap.read_page(edit self, zone: ZoneNumber, site: Site) -> Page fails HeapError {
  claim if succeeds { result.site == site }
  claim before Bus.read(address, into) { site.holds(address, into.size) }
  claim counted((old @wire).cost(), @wire.cost())
  claim never fails :no_room

  Page.read(edit @wire, site, @slabs.record_size(zone)) catch Damaged(_) { @give_up() }
}

// A change may have been left half made, so the heap can't safely be used again.
fn FarHeap.give_up(edit self) -> never fails HeapError {
  @is_damaged = true
  fail :damaged
}
