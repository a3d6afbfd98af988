// How the changes that wait in local memory reach the chip. In the claims, `was_right` says that
// the zone was sound up to that step. The rest hold whatever the chip contains.

part of farheap

// Applies a zone's frees and sends its new headers, with as few transfers as it can. The lane keeps
// its holes unless new ones are wanted, or each save would start it on a fresh hole.
fn FarHeap.update(edit self, zone: ZoneNumber, wants_holes: Bool = false) fails HeapError {
  require zone < @layout.zones
  claim counted((old @wire).cost(), @wire.cost())
  claim before Bus.read(address, into) { (old @layout).is_in_table(zone, address, into.size) }
  claim before Bus.write(address, data) { (old @layout).may_write(zone, address, data.size) }
  claim @changed_only(old self, zone) and @keeps_others(old self, zone)
  claim if fails problem { @may_report(old self, zone, problem) }
  claim @keeps_zone(old self, zone) and @pending.is_part_of(old @pending, @layout, zone)
  claim @keeps_all(old self) by { one_zone_changed(old self, self, zone) }
  claim if succeeds {
    @is_settled(zone) and ((old @slabs).size_in(zone) > 0 or not @lane.has_unsent_in(zone))
  }

  claim @slabs.size_in(zone) == (old @slabs).size_in(zone) or @slabs.size_in(zone) == 0

  if not @pending.zones.has(zone) and @slabs.is_still_full(zone, @bounds[zone]) {
    @slabs.set_swept(zone)
    proof if (old self).is_sound_in(zone) { was_still_full(old self, self, zone) }
  } else if @layout.pages() == 1 or @blank.has(zone) or @slabs.unsent.has(zone) {
    _ = @sweep(zone, wants_holes)
  } else {
    _ = @update_pages(zone, none)
  }
}

// How far a sweep has got.
type Sweep {
  survey: Survey,
  open: Size? = none,  // Where a hole starts, if it runs on into the next page.
  bad: Place? = none,
  longest: RecordSize = 0,

  // A slab's mark rises until it meets a hole that can't be listed, or a bad free may be waiting.
  rising: Stride?,
}

// Brings all of a zone's table up to date, and finds its exact bound.
fn FarHeap.sweep(edit self, zone: ZoneNumber, wants_holes: Bool) -> Survey fails HeapError {
  require zone < @layout.zones
  claim counted((old @wire).cost(), @wire.cost())
  claim before Bus.read(address, into) { (old @layout).is_in_table(zone, address, into.size) }
  claim before Bus.write(address, data) { (old @layout).may_write(zone, address, data.size) }
  claim @changed_only(old self, zone) and @keeps_others(old self, zone)
  claim if fails problem { @may_report(old self, zone, problem) }
  claim @keeps_zone(old self, zone) and @pending.is_part_of(old @pending, @layout, zone)
  claim @keeps_all(old self) by { one_zone_changed(old self, self, zone) }
  claim @slabs.size_in(zone) == (old @slabs).size_in(zone) or @slabs.size_in(zone) == 0
  claim if succeeds {
    @has_surveyed(old self, zone, result)
      and @bounds[zone] == result.largest
      and result.wants_holes == wants_holes
  }

  slab = @slabs.stride(zone)
  var sweep = Sweep { survey: Survey(wants_holes), rising: slab }
  for number in 0..@layout.pages() {
    invariant @changed_only(old self, zone) and @keeps_others(old self, zone)
    invariant @has_only_drained(old self, zone, sweep.bad)

    // The pages before this one are up to date on the chip, and their holes have been seen.
    invariant if @trusts(old self, zone) {
      @is_swept_to(zone, number, sweep) and @has_same_blocks_in(old self, zone)
    }

    @sweep_page(zone, number, edit sweep)
  }

  @finish_sweep(zone, edit sweep)
  if @blank.has(zone) { @release_slab(zone) }
  @report(zone, sweep.bad)
  if wants_holes and @lane.zone == zone and slab is none { @renew_lane(zone, sweep.survey) }
  sweep.survey
}

inline fn FarHeap.sweep_page(edit self, zone: ZoneNumber, number: Int, edit sweep: Sweep)
    fails HeapError {
  spec was_right = (old self).is_swept_to(zone, number, old sweep)
  require zone < @layout.zones and 0 <= number < @layout.pages()
  proved require @is_partway(zone, sweep, @layout.page_start(number))
  claim counted((old @wire).cost(), @wire.cost())
  claim before Bus.read(address, into) { (old @layout).is_in_table(zone, address, into.size) }
  claim before Bus.write(address, data) { (old @layout).may_write(zone, address, data.size) }
  claim @changed_only(old self, zone) and @keeps_others(old self, zone)
  claim @slabs.size_in(zone) == (old @slabs).size_in(zone)
    and sweep.survey.wants_holes == old sweep.survey.wants_holes
  claim @pending.is_part_of(old @pending, @layout, zone)
  claim if fails {
    fails :damaged and @is_damaged and not (was_right and @wire.is_intact)
  }

  claim if succeeds {
    @is_partway(zone, sweep, @layout.page_start(number + 1))
      and (sweep.bad == old sweep.bad or @has_only_drained(old self, zone, sweep.bad))
  }

  claim if was_right and @wire.is_intact {
    @is_swept_to(zone, number + 1, sweep) and @has_same_blocks_in(old self, zone)
  }

  site = @layout.site(zone, number)
  is_known = @blank.has(zone) or @slabs.covers(zone, site)
  var page = if is_known { Page.empty(site) } else { @read_page(zone, number) }
  spec is_right = was_right and @wire.is_intact
  spec loaded = self
  prove if is_right {
    @agrees_from(zone, site.first_unit) and @will_fit(zone, page)
  } by {
    if is_known { known_page_fits(self, zone, number, page) }
  }

  @update_page(zone, edit page, edit sweep.bad)
  prove if is_right { @is_scanned_to(zone, old sweep, site.first_unit) } by {
    scan_is_unchanged(loaded, self, zone, old sweep, site.first_unit)
  }

  if sweep.bad is not none { sweep.rising = none }
  @scan_page(zone, page, edit sweep)
  prove if is_right {
    @agrees_from(zone, site.end()) and @is_scanned_to(zone, sweep, site.end()) and @fits(zone, page)
  }

  is_blank = sweep.open == 0 and @layout.pages() == 1
  has_changed = @lane.has_unsent_in(zone) or @slabs.unsent.has(zone)
  if is_blank or (is_known and not has_changed) {
    prove if is_right { @is_all_free(zone) or @is_written_to(zone, number + 1) } by {
      if is_known and not has_changed and not @blank.has(zone) {
        covered_page_is_unchanged(loaded, zone, site)
      }
    }

    return
  }

  size = @write_page(zone, number, edit page)
  if not (is_known and @slabs.zones().has(zone)) { sweep.longest = max(sweep.longest, size) }
}

// Adds the holes that end in this page.
inline fn FarHeap.scan_page(edit self, zone: ZoneNumber, page: Page, edit sweep: Sweep) {
  spec first = page.site.first_unit
  spec end = page.site.end()
  spec was_right = (old self).agrees_from(zone, end)
    and (old self).fits(zone, page)
    and (old self).is_scanned_to(zone, old sweep, first)
    and ((old sweep).rising is none or (old self).has_drained(zone, end, none))
  proved require @layout.is_site(zone, page.site) and @is_open_at(zone, sweep, first)
  claim @is_open_at(zone, sweep, end) and sweep.survey.wants_holes == old sweep.survey.wants_holes
  claim sweep.rising is none or sweep.rising == old sweep.rising
  claim @slabs.changed_only(old @slabs, zone) and @slabs.size_in(zone) == (old @slabs).size_in(zone)
  claim if was_right { @agrees_from(zone, end) and @is_scanned_to(zone, sweep, end) }

  sweep.open = sweep.open else page.hole_from(0)
  proof if was_right and (old sweep).open is none {
    block_runs_on(@blocks(zone), page, first, sweep.open else end)
  }

  while sweep.open is some(from) and page.block_from(from) is some(to) {
    invariant sweep.rising is none or sweep.rising == old sweep.rising
    invariant if was_right {
      @agrees_from(zone, end)
        and @is_scanned_to(zone, sweep, max((sweep.open else end - 1) + 1, first))
    }

    decreases end - (sweep.open else end)

    proof if was_right { hole_runs_on(@blocks(zone), page, from, to) }
    spec before = self
    @add_hole(zone, from, to, edit sweep)
    sweep.open = page.hole_from(to)
    proof if was_right {
      block_runs_on(@blocks(zone), page, to, sweep.open else end)
      blocks_add_no_hole(@blocks(zone), to + 1, sweep.open else end, sweep.survey.largest)
      mark_stayed_below(before, self, zone, end)
    }
  }

  proof if was_right and sweep.open is some(from) { hole_runs_on(@blocks(zone), page, from, end) }
}

inline fn FarHeap.add_hole(edit self, zone: ZoneNumber, from: Units, to: Units, edit sweep: Sweep) {
  spec zone_units = old @layout.zone_units
  spec blocks = (old self).blocks(zone)
  spec was_right = (old self).slab_agrees(zone)
    and (old self).has_scanned(zone, old sweep, from)
    and blocks.is_free(from, to)
    and (to == zone_units or (from < to and blocks.owner(to) != nobody))
    and ((old sweep).rising is none or (old self).has_drained(zone, to, none))
  require from <= to
  proved require to <= @layout.zone_units and sweep.survey.is_before(from)
  proved require sweep.rising is none or sweep.rising == @slabs.size_in(zone)
  claim sweep.survey.is_before(to) and sweep.survey.wants_holes == old sweep.survey.wants_holes
  claim sweep.survey.largest == max(old sweep.survey.largest, to - from)
  claim sweep.rising is none or sweep.rising == old sweep.rising
  claim @slabs.changed_only(old @slabs, zone) and @slabs.size_in(zone) == (old @slabs).size_in(zone)
  claim @slabs.has_same_holes(old @slabs, zone) or @slabs.has_risen(old @slabs, zone, from, to)
  claim @slabs.mark_in(zone) == (old @slabs).mark_in(zone) or @slabs.mark_in(zone) <= to
  claim if was_right {
    @slab_agrees(zone) and @has_scanned(zone, sweep, min(to + 1, zone_units))
      or (to == zone_units and @slab_agrees(zone) and blocks.is_surveyed(sweep.survey, to))
  }

  sweep.survey.add(from, to)
  proof if was_right {
    one_more_hole(
      blocks,
      from,
      to,
      min(to + 1, zone_units),
      (old sweep).survey.largest,
      sweep.survey.largest,
    )
  }

  if sweep.rising is some(stride) {
    if not @slabs.raise_mark(zone, stride, from, to) { sweep.rising = none }
  }
}

// Adds the hole at the end of the zone, and puts what the sweep has found in the summary.
inline fn FarHeap.finish_sweep(edit self, zone: ZoneNumber, edit sweep: Sweep) {
  spec was_right = (old self).is_swept_to(zone, (old @layout).pages(), old sweep)
  proved require zone < @layout.zones and @is_partway(zone, sweep, @layout.zone_units)
  claim @changed_only(old self, zone) and @keeps_others(old self, zone)
  claim @slabs.size_in(zone) == (old @slabs).size_in(zone) and not @has_unsent(zone)
  claim sweep.survey.is_before(@layout.zone_units)
    and sweep.survey.wants_holes == old sweep.survey.wants_holes
  claim @bounds[zone] == sweep.survey.largest and @blocks(zone) == (old self).blocks(zone)
  claim if was_right {
    @is_sound_in(zone) and @blocks(zone).is_surveyed(sweep.survey, @layout.zone_units)
  }

  zone_units = Int(@layout.zone_units)
  @add_hole(zone, sweep.open else zone_units, zone_units, edit sweep)
  (largest, free_units) = (sweep.survey.largest, sweep.survey.free_units)
  prove if was_right {
    @slab_agrees(zone) and @blocks(zone).is_surveyed(sweep.survey, zone_units)
  }

  prove if was_right { (largest == zone_units) == @is_all_free(zone) }

  if sweep.longest > 0 { @set_record_size(zone, sweep.longest) }
  @bounds[zone] = u16(largest)
  @blank.set(zone, largest == zone_units)
  @sparse.set(zone, zone_units / 2 < free_units < zone_units)
  @slabs.set_swept(zone)
  if @lane.zone == zone { @lane.set_sent() }
  @ledger = proof_only(
    @ledger.with_headers(zone, if @blank.has(zone) { Headers.blank() } else { @headers(zone) })
  )
  proof if was_right {
    prove @lane_agrees(zone) and @slab_agrees(zone)
    headers_will_match(self, zone)
    if @was_full(zone) { full_slab_has_no_room(self, zone) }
  }
}

inline fn FarHeap.renew_lane(edit self, zone: ZoneNumber, survey: Survey) {
  proved require zone < @layout.zones and survey.is_before(@layout.zone_units)
  proved require @is_settled(zone) and @slabs.size_in(zone) == 0
  claim @lane == Lane(zone, survey)
  claim if (old self).is_sound_in(zone)
      and not (old @lane).has_unsent_in(zone)
      and @blocks(zone).has_holes_of(survey) {
    @is_sound_in(zone)
  }

  @lane = Lane(zone, survey)
  proof zones_match_queue(@pending, @layout, zone)
}

// Visits only the pages that have changes waiting, and `probed`, whose holes it returns. The zone's
// bound can only rise, since the other pages may have larger holes.
fn FarHeap.update_pages(edit self, zone: ZoneNumber, probed: Int?) -> Survey fails HeapError {
  require zone < @layout.zones
  proved require @layout.pages() > 1 and not @blank.has(zone) and not @slabs.unsent.has(zone)
  claim counted((old @wire).cost(), @wire.cost())
  claim before Bus.read(address, into) { (old @layout).is_in_table(zone, address, into.size) }
  claim before Bus.write(address, data) { (old @layout).may_write(zone, address, data.size) }
  claim @changed_only(old self, zone) and @keeps_others(old self, zone)
  claim if fails problem { @may_report(old self, zone, problem) }
  claim @keeps_zone(old self, zone) and @pending.is_part_of(old @pending, @layout, zone)
  claim @keeps_all(old self) by { one_zone_changed(old self, self, zone) }
  claim @slabs.is_same_in(old @slabs, zone) and @blank == old @blank
  claim if succeeds { @has_surveyed(old self, zone, result) and result.wants_holes }

  var survey = Survey(true), bad: Place? = none
  has_frees = @pending.pages_in(@layout, zone)
  for number in 0..@layout.pages() {
    invariant counted((old @wire).cost(), @wire.cost())
    invariant @changed_only(old self, zone)
      and @keeps_others(old self, zone)
      and @slabs.is_same_in(old @slabs, zone)
      and @bounds[zone] >= (old @bounds)[zone]
    invariant survey.wants_holes
      and survey.is_before(if (probed else number) < number { @layout.zone_units } else { 0 })
    invariant @has_drained(zone, @layout.page_start(number), bad)
      and @has_only_drained(old self, zone, bad)
    invariant if @trusts(old self, zone) {
      @is_updated_to(zone, number)
        and @has_same_blocks_in(old self, zone)
        and @blocks(zone).has_holes_of(survey)
    }

    site = @layout.site(zone, number)
    has_headers = @lane.has_unsent_in(zone) and @lane.has_changed(site)
    if has_frees[number] or has_headers or probed == number {
      @visit_page(zone, number, probed == number, edit survey, edit bad)
    } else {
      proof if @trusts(old self, zone) { page_is_unchanged(self, zone, number) }
    }
  }

  if @lane.zone == zone { @lane.set_sent() }
  proof if @trusts(old self, zone) {
    prove @lane_agrees(zone) and @slab_agrees(zone)
    headers_will_match(self, zone)
    prove @is_sound_in(zone)
  }

  @report(zone, bad)
  survey
}

inline fn FarHeap.visit_page(
  edit self,
  zone: ZoneNumber,
  number: Int,
  is_probed: Bool,
  edit survey: Survey,
  edit bad: Place?,
) fails HeapError {
  spec was_right =
    (old self).is_updated_to(zone, number) and (old self).blocks(zone).has_holes_of(old survey)
  require zone < @layout.zones and 0 <= number < @layout.pages()
  proved require @layout.pages() > 1 and @has_drained(zone, @layout.page_start(number), bad)
  proved require not is_probed or survey.is_before(0)
  claim counted((old @wire).cost(), @wire.cost())
  claim before Bus.read(address, into) { (old @layout).is_in_table(zone, address, into.size) }
  claim before Bus.write(address, data) { (old @layout).may_write(zone, address, data.size) }
  claim @changed_only(old self, zone) and @keeps_others(old self, zone)
  claim @slabs.is_same_in(old @slabs, zone) and survey.wants_holes == old survey.wants_holes
  claim @pending.is_part_of(old @pending, @layout, zone) and @bounds[zone] >= (old @bounds)[zone]
  claim if fails {
    fails :damaged and @is_damaged and not (was_right and @wire.is_intact)
  }

  claim if succeeds {
    @has_drained(zone, @layout.page_start(number + 1), bad)
      and (bad == old bad or @has_only_drained(old self, zone, bad))
      and if is_probed { survey.is_before(@layout.zone_units) } else { survey == old survey }
  }

  claim if was_right and @wire.is_intact {
    @is_updated_to(zone, number + 1)
      and @has_same_blocks_in(old self, zone)
      and @blocks(zone).has_holes_of(survey)
  }

  var page = @read_page(zone, number)
  spec is_right = was_right and @wire.is_intact
  prove if is_right {
    @agrees_from(zone, page.site.first_unit) and @will_fit(zone, page)
  }

  @update_page(zone, edit page, edit bad)
  if is_probed { survey.add_page(page) }
  proof if is_right { page_shows_holes(@blocks(zone), page) }
  size = @write_page(zone, number, edit page)
  prove if is_right and @wire.is_intact {
    @is_updated_to(zone, number + 1) and @blocks(zone).has_holes_of(survey)
  }

  @raise_record_size(zone, size)
}

fn FarHeap.report(self, zone: ZoneNumber, bad: Place?) fails HeapError {
  proved require @has_drained(zone, @layout.zone_units, bad)
  claim if bad is some(place) {
    fails :bad_free(address) and @layout.place_of(address) == place
  } else {
    succeeds and not @pending.zones.has(zone)
  }

  proof zones_match_queue(@pending, @layout, zone)
  if bad is some(place) { fail :bad_free(@layout.address_of(place)) }
}
