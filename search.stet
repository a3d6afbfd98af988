// Where to look for room, when the holes that are known locally won't do. The rule is first fit: a
// request goes to the lowest zone that has room, so the blocks that are kept gather at the low end.

part of farheap

// Slabs tie up whole zones, and so does keeping captures apart. A caller who asks for fewer zones
// than this needs them for large blocks.
const min_zones_to_spare = 16

// A request of up to this many units is small. Those come in runs, which the lane is there to
// serve.
const small_units = 64

// A new slab may pass over this many zones that are over half free. Passing over none would mix the
// smallest blocks with the others, and no limit would let each slab that's shrunk start another.
const max_sparse_zones = 2

// How many pages of a large zone are tried, before all of it is searched.
const probes = 2

// Whether the summary allows a zone to be read for a request.
fn FarHeap.may_fit(self, zone: ZoneNumber, units: Int) -> Bool {
  claim result
    == (@bounds[zone] >= units or @pending.zones.has(zone) or @slabs.with_frees.has(zone))

  @bounds[zone] >= units or @with_frees().has(zone)
}

fn FarHeap.with_frees(self) -> ZoneSet { @pending.zones.union(@slabs.with_frees) }

// Finds room in a slab when there are no spares, and starts a new slab if it has to.
fn FarHeap.refill(edit self, stride: Stride) -> Place? fails HeapError {
  claim counted((old @wire).cost(), @wire.cost())
  claim never fails :no_room
  claim before Bus.read(address, into) { (old self).may_read(address, into.size, stride) }
  claim before Bus.write(address, data) { (old @layout).is_table_memory(address, data.size) }
  claim @rules_out_as_much(old self, stride)
  claim if fails problem { @has_failed_fairly(old self, problem) }
  claim if succeeds and result is some(place) {
    @has_served(old self, place, stride)
  } else {
    @keeps_all(old self)
  }

  // The lowest slabs are tried first, if they may have a hole above their marks.
  var untried = @slabs.zones_of(stride)
  while untried.lowest() is some(zone) {
    invariant @rules_out_as_much(old self, stride) and @keeps_all(old self)
    decreases untried.weight()

    untried.remove(zone)
    if @slabs.mark(zone) + stride > @layout.zone_units or not @may_fit(zone, stride) { continue }
    _ = @sweep(zone, wants_holes: false)
    if @carve_from_slab(stride) is some(place) { return place }

    // If it has room even so, its mark is stuck at a tail that can't be listed.
    if @bounds[zone] >= stride { @release_slab(zone) }
  }

  if @layout.zones < min_zones_to_spare or @layout.zone_units < stride { return none }
  zone = try @unused_zones().lowest()
  if @sparse.without(@slabs.zones()).below(zone).count() > max_sparse_zones { return none }
  @start_slab(zone, stride)
  @carve_from_slab(stride)
}

spec fn FarHeap.is_unused(self, zone: ZoneNumber) -> Bool {
  @blank.has(zone)
    and @slabs.size_in(zone) == 0
    and not @pending.zones.has(zone)
    and not @lane.has_unsent_in(zone)
}

fn FarHeap.unused_zones(self) -> ZoneSet {
  claim every zone in 0..max_zones { not result.has(zone) or @is_unused(zone) }

  var unused = @blank.without(@slabs.zones()).without(@pending.zones)
  if @lane.has_unsent() { unused.remove(@lane.zone) }
  unused
}

// Serves a request that the lane can't, and may move the lane to the zone that had room.
fn FarHeap.search(edit self, units: Size) -> Place fails HeapError {
  require units >= 1
  claim counted((old @wire).cost(), @wire.cost())
  claim before Bus.read(address, into) { (old self).may_read(address, into.size, units) }
  claim before Bus.write(address, data) { (old @layout).is_table_memory(address, data.size) }
  claim if succeeds { @has_served(old self, result, units) } else { @keeps_all(old self) }
  claim if fails problem { @has_failed_fairly(old self, problem) }
  claim if fails :no_room {
    @pending.is_empty() and every zone in 0..max_zones { not @may_fit(zone, units) }
  }

  claim if fails :no_room and @is_sound() {
    every zone in 0..@layout.zones { not @has_hole(zone, units) }
  }

  if @lane.has_unsent()
      and @may_fit(@lane.zone, units)
      and not small_units <= @lane.largest() < units {
    @update(@lane.zone, wants_holes: @skipped_zone is none)
    if @carve_from_lane(units) is some(place) { return place }
  }

  while @zone_to_try(units) is some(zone) {
    invariant counted((old @wire).cost(), @wire.cost())
    invariant @rules_out_as_much(old self, units) and @keeps_all(old self)
    decreases @candidates(units)

    spec before = self
    survey = @survey(zone, units)
    if survey.largest >= units { return @move_lane(zone, survey, units) }
    proof one_candidate_fewer(before, self, zone, units)
  }

  proof some_zone_has_frees(@pending, @layout)
  prove every zone in 0..@layout.zones { not (@is_sound() and @has_hole(zone, units)) } by {
    if @is_sound() { bound_is_true(self, zone, units) }
  }

  fail :no_room
}

// Carves a block from the holes that were just found in a zone.
fn FarHeap.move_lane(edit self, zone: ZoneNumber, survey: Survey, units: Int) -> Place
    fails HeapError {
  require zone < @layout.zones and 1 <= units <= survey.largest
  proved require @is_settled(zone) and not @lane.has_unsent_in(zone)
  proved require survey.wants_holes and survey.is_before(@layout.zone_units)
  claim counted((old @wire).cost(), @wire.cost())
  claim never fails :no_room
  claim before Bus.read(address, into) { (old @layout).is_in_table(zone, address, into.size) }
  claim before Bus.write(address, data) { (old @layout).may_write(zone, address, data.size) }
  claim (old @wire).is_intact or not @wire.is_intact
  claim if succeeds { @layout.has_room_at(result, units) }
  claim if @follows_soundly(old self) and (old self).blocks(zone).has_holes_of(survey) {
    succeeds and @has_served(old self, result, units)
  }

  stays = @lane_stays(zone, units)
  @skipped_zone = if stays and @skipped_zone is not none { u8(zone) } else { none }
  proof nothing_changed(old self, self)
  @release_slab(zone)
  left = @lane
  @renew_lane(zone, survey)
  place = @carve_from_lane(units) else never
  spec is_trusted =
    (old self).is_sound() and (old self).blocks(zone).has_holes_of(survey) and (old @wire).is_intact
  prove if is_trusted {
    @is_sound_in(zone) and @has_gained_in(old self, place, units)
  }

  // If the old lane stays, this block's header can't wait there, so it's sent now.
  if stays {
    @update(zone)
    spec sent = self
    @lane = left
    proof if is_trusted and @wire.is_intact { lane_has_left(sent, self, zone) }
  }

  // Without these two, the proof takes a long search.
  prove if is_trusted and @wire.is_intact { @keeps_others(old self, zone) }
  prove if is_trusted and @wire.is_intact {
    @is_sound_in(zone) and @has_gained_in(old self, place, units)
  }

  proof one_zone_changed(old self, self, zone)
  place
}

// Whether the lane mustn't follow a request to this zone.
fn FarHeap.lane_stays(self, zone: ZoneNumber, units: Int) -> Bool {
  if zone == @lane.zone { return false }

  // If it still has headers to send, it's either worth keeping or in a zone that mustn't be read
  // for this request.
  if @lane.has_unsent() { return true }

  // The first search after a shrink may be for a capture.
  if @skipped_zone == @lane.zone { return true }

  // Small blocks that followed a large one would stay when it had gone, and no zone would be left
  // with room for the next. So they don't, while they have room in the lane or lower down.
  units > small_units
    and (@lane.largest() >= small_units or (@first_fit(small_units) else max_zones) < zone)
}

// Finds some of a zone's holes. If none of them fits, the zone's bound says so afterward.
fn FarHeap.survey(edit self, zone: ZoneNumber, units: Int) -> Survey fails HeapError {
  require zone < @layout.zones and units >= 1
  claim counted((old @wire).cost(), @wire.cost())
  claim never fails :no_room
  claim before Bus.read(address, into) { (old @layout).is_in_table(zone, address, into.size) }
  claim before Bus.write(address, data) { (old @layout).may_write(zone, address, data.size) }
  claim @changed_only(old self, zone) and @keeps_all(old self)
  claim if fails problem { @has_failed_fairly(old self, problem) }
  claim if succeeds {
    @is_settled(zone)
      and not @lane.has_unsent_in(zone)
      and result.wants_holes
      and result.is_before(@layout.zone_units)
      and (not @follows_soundly(old self) or @blocks(zone).has_holes_of(result))
      and (result.largest >= units or @bounds[zone] < units)
  }

  // Where all the holes are small, one page's are about as good as the best of the zone's.
  if @layout.pages() > 1
      and units <= @bounds[zone] < @layout.page_units()
      and not @slabs.zones().has(zone) {
    for _ in 0..probes {
      invariant counted((old @wire).cost(), @wire.cost())
      invariant @changed_only(old self, zone) and @slabs.size_in(zone) == 0 and not @blank.has(zone)
      invariant @keeps_all(old self)

      spec before = self
      @next_probe = u8((Int(@next_probe) + 1) % @layout.pages())
      proof nothing_changed(before, self)
      found = @update_pages(zone, @next_probe)
      if found.largest >= units { return found }
    }
  }

  @sweep(zone, wants_holes: true)
}

// Picks a zone that the summary doesn't rule out. One that only its pending frees could help comes
// after the others, and slabs come last, since each stops being one if it's used.
fn FarHeap.zone_to_try(self, units: Int) -> ZoneNumber? {
  claim if result is some(zone) { @may_fit(zone, units) }
  claim if result is none and units >= 1 {
    every zone in 0..max_zones { not @may_fit(zone, units) }
  }

  @first_fit(units)
    else @roomiest(@ordinary_zones(), units)
    else @pending.fullest_of(@layout, @pending.zones.without(@slabs.zones()))
    else @roomiest(@slabs.zones(), units)
    else @with_frees().lowest()
}

// The lowest ordinary zone that has room, leaving out some that are part used.
fn FarHeap.first_fit(self, units: Int) -> ZoneNumber? {
  claim if result is some(zone) { @bounds[zone] >= units }

  @ordinary_zones().lowest_where(zone => @bounds[zone] >= units and not @passes_over(zone, units))
}

fn FarHeap.passes_over(self, zone: ZoneNumber, units: Int) -> Bool {
  if @blank.has(zone) { return false }

  // The latest two blocks may be captures that are still open.
  if @skipped_zone is some(skipped) { return zone == skipped or zone == @lane.zone }

  // The lane stays in a zone of one page until it's full, as it does when it has headers to send.
  if zone == @lane.zone and @layout.pages() == 1 { return false }

  // If it moved to a zone that's half full, it would soon have to move again.
  units <= small_units and not @sparse.has(zone)
}

fn FarHeap.ordinary_zones(self) -> ZoneSet { ZoneSet.first(@layout.zones).without(@slabs.zones()) }

// The one of these zones with the largest bound, if that's large enough.
fn FarHeap.roomiest(self, choices: ZoneSet, units: Int) -> ZoneNumber? {
  claim if result is some(zone) { @bounds[zone] >= units }
  claim if result is none {
    every zone in 0..max_zones { not choices.has(zone) or @bounds[zone] < units }
  }

  zone = try choices.max_by(zone => @bounds[zone])
  if @bounds[zone] >= units { zone } else { none }
}
