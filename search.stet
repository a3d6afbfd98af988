// How a request is served when the holes that are known locally won't do. placement.stet chooses
// the zone, and this file does the visits.

part of farheap

// How many pages of a large zone are tried, before all of it is searched.
const probes = 2

// Whether the summary allows a zone to be read for a request.
fn FarHeap.may_fit(self, zone: ZoneNumber, units: Int) -> Bool {
  claim result
    == (@bounds[zone] >= units or @pending.zones.has(zone) or @slabs.with_frees.has(zone))

  @bounds[zone] >= units or @with_frees().has(zone)
}

fn FarHeap.with_frees(self) -> ZoneSet { @pending.zones.union(@slabs.with_frees) }

// Finds room in a slab when there are no spares, and starts a new slab if it has to.
fn FarHeap.refill(edit self, stride: Stride) -> Place? fails HeapError {
  claim counted((old @wire).cost(), @wire.cost())
  claim never fails :no_room
  claim before Bus.read(address, into) { (old self).may_read(address, into.size, stride) }
  claim before Bus.write(address, data) { (old @layout).is_table_memory(address, data.size) }
  claim @rules_out_as_much(old self, stride)
  claim if fails problem { @has_failed_fairly(old self, problem) }
  claim if succeeds and result is some(place) {
    @has_served(old self, place, stride)
  } else {
    @keeps_all(old self)
  }

  // The lowest slabs are tried first, if they may have a hole above their marks.
  var untried = @slabs.zones_of(stride)
  while untried.lowest() is some(zone) {
    invariant @rules_out_as_much(old self, stride) and @keeps_all(old self)
    decreases untried.weight()

    untried.remove(zone)
    if @slabs.mark(zone) + stride > @layout.zone_units or not @may_fit(zone, stride) { continue }
    _ = @sweep(zone, wants_holes: false)
    if @carve_from_slab(stride) is some(place) { return place }

    // If it has room even so, its mark is stuck at a tail that can't be listed.
    if @bounds[zone] >= stride { @release_slab(zone) }
  }

  if @layout.zone_units < stride { return none }
  @start_slab(try @zone_for_new_slab(), stride)
  @carve_from_slab(stride)
}

// Serves a request that the lane can't, and may move the lane to the zone that had room.
fn FarHeap.search(edit self, units: Size) -> Place fails HeapError {
  require units >= 1
  claim counted((old @wire).cost(), @wire.cost())
  claim before Bus.read(address, into) { (old self).may_read(address, into.size, units) }
  claim before Bus.write(address, data) { (old @layout).is_table_memory(address, data.size) }
  claim if succeeds { @has_served(old self, result, units) } else { @keeps_all(old self) }
  claim if fails problem { @has_failed_fairly(old self, problem) }
  claim if fails :no_room {
    @pending.is_empty() and every zone in 0..max_zones { not @may_fit(zone, units) }
  }

  claim if fails :no_room and @is_sound() {
    every zone in 0..@layout.zones { not @has_hole(zone, units) }
  }

  // The lane may only be out of room for headers, so those are sent first, unless it's still good
  // for a run. It gets new holes too, unless that would put this block right after a capture.
  if @lane.has_unsent() and @may_fit(@lane.zone, units) and not @interrupts_run(units) {
    @update(@lane.zone, wants_holes: not @is_keeping_captures_apart())
    if @carve_from_lane(units) is some(place) { return place }
  }

  while @zone_to_try(units) is some(zone) {
    invariant counted((old @wire).cost(), @wire.cost())
    invariant @rules_out_as_much(old self, units) and @keeps_all(old self)
    decreases @candidates(units)

    spec before = self
    survey = @survey(zone, units)
    if survey.largest >= units {
      if @lane_stays(zone, units) { return @place_alone(zone, survey, units) }
      return @move_lane(zone, survey, units)
    }

    proof one_candidate_fewer(before, self, zone, units)
  }

  proof some_zone_has_frees(@pending, @layout)
  prove every zone in 0..@layout.zones { not (@is_sound() and @has_hole(zone, units)) } by {
    if @is_sound() { bound_is_true(self, zone, units) }
  }

  fail :no_room
}

// Moves the lane to the holes that were just found in a zone, and carves a block there.
fn FarHeap.move_lane(edit self, zone: ZoneNumber, survey: Survey, units: Int) -> Place {
  require zone < @layout.zones and 1 <= units <= survey.largest
  proved require @can_carve_from(zone, survey) and (zone == @lane.zone or not @lane.has_unsent())
  claim @layout.has_room_at(result, units)
  claim if (old self).is_sound() and (old self).blocks(zone).has_holes_of(survey) {
    @has_served(old self, result, units)
  }

  @captures = :not_expected
  proof nothing_changed(old self, self)
  place = @carve_from_survey(zone, survey, units)
  proof one_zone_changed(old self, self, zone)
  place
}

// Carves a block from the holes that were just found in another zone than the lane's. Its header
// can't wait in the lane, so it's sent at once.
fn FarHeap.place_alone(edit self, zone: ZoneNumber, survey: Survey, units: Int) -> Place
    fails HeapError {
  require zone < @layout.zones and 1 <= units <= survey.largest
  proved require @can_carve_from(zone, survey) and zone != @lane.zone
  claim counted((old @wire).cost(), @wire.cost())
  claim never fails :no_room
  claim before Bus.read(address, into) { (old @layout).is_in_table(zone, address, into.size) }
  claim before Bus.write(address, data) { (old @layout).may_write(zone, address, data.size) }
  claim (old @wire).is_intact or not @wire.is_intact
  claim if succeeds { @layout.has_room_at(result, units) }
  claim if @follows_soundly(old self) and (old self).blocks(zone).has_holes_of(survey) {
    succeeds and @has_served(old self, result, units)
  }

  if @is_keeping_captures_apart() { @captures = :last_placed_in(u8(zone)) }
  proof nothing_changed(old self, self)

  // A new header only reaches the chip through a lane, so the real one is set aside meanwhile.
  set_aside = @lane
  place = @carve_from_survey(zone, survey, units)
  spec is_trusted =
    (old self).is_sound() and (old self).blocks(zone).has_holes_of(survey) and (old @wire).is_intact
  prove if is_trusted {
    @is_sound_in(zone) and @has_gained_in(old self, place, units)
  }

  @update(zone)
  spec sent = self
  @lane = set_aside
  proof if is_trusted and @wire.is_intact { lane_has_left(sent, self, zone) }

  // Without these two, the proof takes a long search.
  prove if is_trusted and @wire.is_intact { @keeps_others(old self, zone) }
  prove if is_trusted and @wire.is_intact {
    @is_sound_in(zone) and @has_gained_in(old self, place, units)
  }

  proof one_zone_changed(old self, self, zone)
  place
}

// Replaces the lane with one that has the survey's holes, and carves a block from it.
inline fn FarHeap.carve_from_survey(
  edit self,
  zone: ZoneNumber,
  survey: Survey,
  units: Int,
) -> Place {
  require zone < @layout.zones and 1 <= units <= survey.largest
  proved require @can_carve_from(zone, survey)
  claim result.zone == zone and @layout.has_room_at(result, units)
  claim @lane.zone == zone and @slabs.size_in(zone) == 0 and @is_settled(zone)
  claim @keeps_others_but_lane(old self, zone)
  claim if (old self).is_sound_in(zone) and (old self).blocks(zone).has_holes_of(survey) {
    @is_sound_in(zone) and @has_gained_in(old self, result, units)
  }

  @release_slab(zone)
  @renew_lane(zone, survey)
  @carve_from_lane(units) else never
}

// Whether nothing is waiting for the zone, and the survey lists holes that are inside it.
spec fn FarHeap.can_carve_from(self, zone: ZoneNumber, survey: Survey) -> Bool {
  @is_settled(zone)
    and not @lane.has_unsent_in(zone)
    and survey.wants_holes
    and survey.is_before(@layout.zone_units)
}

// Finds some of a zone's holes. If none of them fits, the zone's bound says so afterward.
fn FarHeap.survey(edit self, zone: ZoneNumber, units: Int) -> Survey fails HeapError {
  require zone < @layout.zones and units >= 1
  claim counted((old @wire).cost(), @wire.cost())
  claim never fails :no_room
  claim before Bus.read(address, into) { (old @layout).is_in_table(zone, address, into.size) }
  claim before Bus.write(address, data) { (old @layout).may_write(zone, address, data.size) }
  claim @changed_only(old self, zone) and @keeps_all(old self)
  claim if fails problem { @has_failed_fairly(old self, problem) }
  claim if succeeds {
    @is_settled(zone)
      and not @lane.has_unsent_in(zone)
      and result.wants_holes
      and result.is_before(@layout.zone_units)
      and (not @follows_soundly(old self) or @blocks(zone).has_holes_of(result))
      and (result.largest >= units or @bounds[zone] < units)
  }

  // Where all the holes are small, one page's are about as good as the best of the zone's.
  if @layout.pages() > 1
      and units <= @bounds[zone] < @layout.page_units()
      and not @slabs.zones().has(zone) {
    for _ in 0..probes {
      invariant counted((old @wire).cost(), @wire.cost())
      invariant @changed_only(old self, zone) and @slabs.size_in(zone) == 0 and not @blank.has(zone)
      invariant @keeps_all(old self)

      spec before = self
      @next_probe = u8((Int(@next_probe) + 1) % @layout.pages())
      proof nothing_changed(before, self)
      found = @update_pages(zone, @next_probe)
      if found.largest >= units { return found }
    }
  }

  @sweep(zone, wants_holes: true)
}
