// Where to look for room, when the holes that are known locally won't do.

part of farheap

// A slab ties up a whole zone, and a caller who asks for fewer zones than this needs them for large
// blocks.
const min_zones_for_slabs = 16

// The lane isn't moved for one large request while it still has a hole of this many units.
const useful_hole = 64

// When blocks are freed in order, one or two zones are half empty just because they're on their way
// to being blank. If more are, they're used before any blank zone, to keep those for large blocks.
const max_sparse_zones = 2

// How many pages of a large zone are tried, before all of it is searched.
const probes = 2

// Finds room in a slab when there are no spares, and starts a new slab if it has to.
fn FarHeap.refill(edit self, stride: Stride) -> Place? fails HeapError {
  claim counted((old @wire).cost(), @wire.cost())
  claim never fails :no_room

  while @slab_to_try(stride) is some(zone) {
    _ = @sweep(zone, wants_holes: false)
    if @slabs.carve(stride) is some(place) { return place }
  }

  if @layout.zones < min_zones_for_slabs or @layout.zone_units < stride { return none }
  zone = try @unused_zones().lowest()
  if @lane.zone == zone { @lane = Lane(zone, Survey(false)) }
  @slabs.adopt(zone, stride, @layout.zone_units)
  @slabs.carve(stride)
}

// The lowest slab that may have a hole above its mark.
fn FarHeap.slab_to_try(self, stride: Stride) -> ZoneNumber? {
  var rest = @slabs.zones_of(stride)
  while rest.lowest() is some(zone) {
    if @slabs.mark(zone) + stride <= @layout.zone_units and @may_fit(zone, stride) { return zone }
    rest.remove(zone)
  }

  none
}

fn FarHeap.unused_zones(self) -> ZoneSet {
  var unused = @blank.without(@slabs.zones()).without(@pending.zones)
  if @lane.has_unsent() { unused.remove(@lane.zone) }
  unused
}

// Serves a request that the lane can't, and moves the lane to the zone that had room.
fn FarHeap.search(edit self, units: Int) -> Place fails HeapError {
  require units >= 1
  claim counted((old @wire).cost(), @wire.cost())
  claim if fails :no_room {
    every zone in 0..max_zones { not @may_fit(zone, units) }
  }

  if @lane.has_unsent()
      and @may_fit(@lane.zone, units)
      and not useful_hole <= @lane.largest() < units {
    @update(@lane.zone)
    if @lane.carve(units) is some(place) { return place }
  }

  while @zone_to_try(units) is some(zone) {
    var moved = Lane(zone, @survey(zone, units))
    place = moved.carve(units) else continue
    @slabs.release(zone)
    swap(edit @lane, edit moved)

    // If the old lane still has headers to send, it's either worth keeping or in a zone that
    // mustn't be read for this request. So it stays, and this block's header is sent instead.
    if moved.has_unsent() {
      @update(zone)
      @lane = moved
    }

    return place
  }

  fail :no_room
}

// Finds some of a zone's holes. If none of them fits, the zone's bound says so afterward.
fn FarHeap.survey(edit self, zone: ZoneNumber, units: Int) -> Survey fails HeapError {
  require zone < @layout.zones
  claim counted((old @wire).cost(), @wire.cost())
  claim never fails :no_room

  // Where all the holes are small, one page's are about as good as the best of the zone's.
  if @layout.pages() > 1
      and units <= @bounds[zone] < @layout.page_units()
      and not @slabs.zones().has(zone) {
    for _ in 0..probes {
      @next_probe = u8((Int(@next_probe) + 1) % @layout.pages())
      found = @update_pages(zone, @next_probe)
      if found.largest >= units { return found }
    }
  }

  @sweep(zone, wants_holes: true)
}

// Picks a zone that the summary doesn't rule out. One that only its pending frees could help comes
// after the others, and slabs come last, since each stops being one if it's used.
fn FarHeap.zone_to_try(self, units: Int) -> ZoneNumber? {
  claim if result is none and units >= 1 {
    every zone in 0..max_zones { not @may_fit(zone, units) }
  }

  ordinary = ZoneSet.first(@layout.zones).without(@slabs.zones())
  sparse = @sparse.without(@slabs.zones())
  if sparse.count() > max_sparse_zones and @roomiest(sparse, units) is some(zone) { return zone }
  @roomiest(ordinary, units)
    else @pending.fullest_of(@layout, @pending.zones.without(@slabs.zones()))
    else @roomiest(@slabs.zones(), units)
    else @with_frees().lowest()
}

// The one of these zones with the largest bound, if that's large enough.
fn FarHeap.roomiest(self, choices: ZoneSet, units: Int) -> ZoneNumber? {
  claim if result is none {
    every zone in 0..max_zones { not choices.has(zone) or @bounds[zone] < units }
  }

  zone = try choices.max_by(zone => @bounds[zone])
  if @bounds[zone] >= units { zone } else { none }
}
