// Where to look for room, when the holes that are known locally won't do.

part of farheap

// A slab ties up a whole zone, and a caller who asks for fewer zones than this needs them for large
// blocks.
const min_zones_for_slabs = 16

// The lane isn't moved for one large request while it still has a hole of this many units.
const useful_hole = 64

// When blocks are freed in order, one or two zones are half empty just because they're on their way
// to being blank. If more are, they're used before any blank zone, to keep those for large blocks.
const max_sparse_zones = 2

// How many pages of a large zone are tried, before all of it is searched.
const probes = 2

// Finds room in a slab when there are no spares, and starts a new slab if it has to.
fn FarHeap.refill(edit self, stride: Stride) -> Place? fails HeapError {
  claim counted((old @wire).cost(), @wire.cost())
  claim never fails :no_room
  claim before Bus.read(address, into) { (old self).may_read(address, into.size, stride) }
  claim before Bus.write(address, data) { (old @layout).is_table_memory(address, data.size) }
  claim @rules_out_as_much(old self, stride)
  claim if fails problem { @has_failed_fairly(old self, problem) }
  claim if succeeds and result is some(place) {
    @has_served(old self, place, stride)
  } else {
    @keeps_all(old self)
  }

  // The lowest slabs are tried first, if they may have a hole above their marks.
  var untried = @slabs.zones_of(stride)
  while untried.lowest() is some(zone) {
    invariant @rules_out_as_much(old self, stride) and @keeps_all(old self)
    decreases untried.weight()

    untried.remove(zone)
    if @slabs.mark(zone) + stride > @layout.zone_units or not @may_fit(zone, stride) { continue }
    _ = @sweep(zone, wants_holes: false)
    if @carve_from_slab(stride) is some(place) { return place }
  }

  if @layout.zones < min_zones_for_slabs or @layout.zone_units < stride { return none }

  // If blocks of two units are being shrunk, each would otherwise start a slab, and then end it.
  if stride == 2 and @split_slab is not none { return none }
  zone = try @unused_zones().lowest()
  @start_slab(zone, stride)
  @carve_from_slab(stride)
}

spec fn FarHeap.is_unused(self, zone: ZoneNumber) -> Bool {
  @blank.has(zone)
    and @slabs.size_in(zone) == 0
    and not @pending.zones.has(zone)
    and not @lane.has_unsent_in(zone)
}

fn FarHeap.unused_zones(self) -> ZoneSet {
  claim every zone in 0..max_zones { not result.has(zone) or @is_unused(zone) }

  var unused = @blank.without(@slabs.zones()).without(@pending.zones)
  if @lane.has_unsent() { unused.remove(@lane.zone) }
  unused
}

// Serves a request that the lane can't, and moves the lane to the zone that had room.
fn FarHeap.search(edit self, units: Size) -> Place fails HeapError {
  require units >= 1
  claim counted((old @wire).cost(), @wire.cost())
  claim before Bus.read(address, into) { (old self).may_read(address, into.size, units) }
  claim before Bus.write(address, data) { (old @layout).is_table_memory(address, data.size) }
  claim if succeeds { @has_served(old self, result, units) } else { @keeps_all(old self) }
  claim if fails problem { @has_failed_fairly(old self, problem) }
  claim if fails :no_room {
    @pending.is_empty() and every zone in 0..max_zones { not @may_fit(zone, units) }
  }

  claim if fails :no_room and @is_sound() {
    every zone in 0..@layout.zones { not @has_hole(zone, units) }
  }

  if @lane.has_unsent()
      and @may_fit(@lane.zone, units)
      and not useful_hole <= @lane.largest() < units {
    @update(@lane.zone)
    if @carve_from_lane(units) is some(place) { return place }
  }

  while @zone_to_try(units) is some(zone) {
    invariant counted((old @wire).cost(), @wire.cost())
    invariant @rules_out_as_much(old self, units) and @keeps_all(old self)
    decreases @candidates(units)

    spec before = self
    survey = @survey(zone, units)
    if survey.largest >= units { return @move_lane(zone, survey, units) }
    proof one_candidate_fewer(before, self, zone, units)
  }

  proof some_zone_is_marked(@pending, @layout)
  prove every zone in 0..@layout.zones { not (@is_sound() and @has_hole(zone, units)) } by {
    if @is_sound() { bound_is_true(self, zone, units) }
  }

  fail :no_room
}

// Carves a block from the holes that were just found in a zone.
fn FarHeap.move_lane(edit self, zone: ZoneNumber, survey: Survey, units: Int) -> Place
    fails HeapError {
  require zone < @layout.zones and 1 <= units <= survey.largest
  proved require @is_settled(zone) and not @lane.has_unsent_in(zone)
  proved require survey.wants_holes and survey.is_before(@layout.zone_units)
  claim counted((old @wire).cost(), @wire.cost())
  claim never fails :no_room
  claim before Bus.read(address, into) { (old @layout).is_in_table(zone, address, into.size) }
  claim before Bus.write(address, data) { (old @layout).may_write(zone, address, data.size) }
  claim (old @wire).is_intact or not @wire.is_intact
  claim if succeeds { @layout.has_room_at(result, units) }
  claim if @follows_soundly(old self) and (old self).blocks(zone).has_holes_of(survey) {
    succeeds and @has_served(old self, result, units)
  }

  @release_slab(zone)
  left = @lane
  @renew_lane(zone, survey)
  place = @carve_from_lane(units) else never
  spec is_trusted =
    (old self).is_sound() and (old self).blocks(zone).has_holes_of(survey) and (old @wire).is_intact
  prove if is_trusted {
    @is_sound_in(zone) and @has_gained_in(old self, place, units)
  }

  // If the old lane still has headers to send, it's either worth keeping or in a zone that mustn't
  // be read for this request. So it stays, and this block's header is sent instead. A save sends
  // them all, but the lane may still be worth keeping.
  if left.has_unsent()
      or (@is_saved() and left.zone != zone and useful_hole <= left.largest() < units) {
    @update(zone)
    spec sent = self
    @lane = left
    proof if is_trusted and @wire.is_intact { lane_has_left(sent, self, zone) }
  }

  proof one_zone_changed(old self, self, zone)
  place
}

// Finds some of a zone's holes. If none of them fits, the zone's bound says so afterward.
fn FarHeap.survey(edit self, zone: ZoneNumber, units: Int) -> Survey fails HeapError {
  require zone < @layout.zones and units >= 1
  claim counted((old @wire).cost(), @wire.cost())
  claim never fails :no_room
  claim before Bus.read(address, into) { (old @layout).is_in_table(zone, address, into.size) }
  claim before Bus.write(address, data) { (old @layout).may_write(zone, address, data.size) }
  claim @changed_only(old self, zone) and @keeps_all(old self)
  claim if fails problem { @has_failed_fairly(old self, problem) }
  claim if succeeds {
    @is_settled(zone)
      and not @lane.has_unsent_in(zone)
      and result.wants_holes
      and result.is_before(@layout.zone_units)
      and (not @follows_soundly(old self) or @blocks(zone).has_holes_of(result))
      and (result.largest >= units or @bounds[zone] < units)
  }

  // Where all the holes are small, one page's are about as good as the best of the zone's.
  if @layout.pages() > 1
      and units <= @bounds[zone] < @layout.page_units()
      and not @slabs.zones().has(zone) {
    for _ in 0..probes {
      invariant counted((old @wire).cost(), @wire.cost())
      invariant @changed_only(old self, zone) and @slabs.size_in(zone) == 0 and not @blank.has(zone)
      invariant @keeps_all(old self)

      spec before = self
      @next_probe = u8((Int(@next_probe) + 1) % @layout.pages())
      proof nothing_changed(before, self)
      found = @update_pages(zone, @next_probe)
      if found.largest >= units { return found }
    }
  }

  @sweep(zone, wants_holes: true)
}

// Picks a zone that the summary doesn't rule out. One that only its pending frees could help comes
// after the others, and slabs come last, since each stops being one if it's used.
fn FarHeap.zone_to_try(self, units: Int) -> ZoneNumber? {
  claim if result is some(zone) { @may_fit(zone, units) }
  claim if result is none and units >= 1 {
    every zone in 0..max_zones { not @may_fit(zone, units) }
  }

  ordinary = ZoneSet.first(@layout.zones).without(@slabs.zones())

  // Saves change when the lane moves, so they could leave zones part used. Those are filled first.
  if @is_saved() and @roomiest(ordinary.without(@blank), max(units, useful_hole)) is some(zone) {
    return zone
  }

  sparse = @sparse.without(@slabs.zones())
  if sparse.count() > max_sparse_zones and @roomiest(sparse, units) is some(zone) { return zone }
  @roomiest(ordinary, units)
    else @pending.fullest_of(@layout, @pending.zones.without(@slabs.zones()))
    else @roomiest(@slabs.zones(), units)
    else @with_frees().lowest()
}

// The one of these zones with the largest bound, if that's large enough.
fn FarHeap.roomiest(self, choices: ZoneSet, units: Int) -> ZoneNumber? {
  claim if result is some(zone) { @bounds[zone] >= units }
  claim if result is none {
    every zone in 0..max_zones { not choices.has(zone) or @bounds[zone] < units }
  }

  zone = try choices.max_by(zone => @bounds[zone])
  if @bounds[zone] >= units { zone } else { none }
}
