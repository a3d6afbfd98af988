// Where blocks go. README.md gives the rule, first fit, and its two exceptions, runs of small
// requests and keeping captures apart. Each has a section here.

part of farheap

// Slabs tie up whole zones, and so does keeping captures apart. A caller who asks for fewer zones
// than this needs them for large blocks.
const min_zones_to_spare = 16

// The rule: first fit.
//
// A request goes to the lowest zone that has room, so the blocks that are kept gather at the low
// end. The lane then follows it there. The exceptions come in through `passes_over` and
// `lane_stays`.

// Picks a zone that the summary doesn't rule out. One that only its pending frees could help comes
// after the others, and slabs come last, since each stops being one if it's used.
fn FarHeap.zone_to_try(self, units: Int) -> ZoneNumber? {
  claim if result is some(zone) { @may_fit(zone, units) }
  claim if result is none and units >= 1 {
    every zone in 0..max_zones { not @may_fit(zone, units) }
  }

  @first_fit(units)
    else @roomiest(@ordinary_zones(), units)
    else @pending.fullest_of(@layout, @pending.zones.without(@slabs.zones()))
    else @roomiest(@slabs.zones(), units)
    else @with_frees().lowest()
}

// The lowest ordinary zone that has room, and that no exception passes over.
fn FarHeap.first_fit(self, units: Int) -> ZoneNumber? {
  claim if result is some(zone) { @bounds[zone] >= units }

  @ordinary_zones().lowest_where(zone => @bounds[zone] >= units and not @passes_over(zone, units))
}

// While captures are being kept apart, that exception takes the place of the other.
fn FarHeap.passes_over(self, zone: ZoneNumber, units: Int) -> Bool {
  if @blank.has(zone) { return false }
  if @is_keeping_captures_apart() {
    @may_have_open_capture(zone)
  } else {
    @is_too_full_for_run(zone, units)
  }
}

// Whether the lane mustn't follow a request to this zone.
fn FarHeap.lane_stays(self, zone: ZoneNumber, units: Int) -> Bool {
  if zone == @lane.zone { return false }

  // If it still has headers to send, it's either worth keeping or in a zone that mustn't be read
  // for this request.
  @lane.has_unsent() or @expects_capture() or @would_draw_run_away(zone, units)
}

fn FarHeap.ordinary_zones(self) -> ZoneSet { ZoneSet.first(@layout.zones).without(@slabs.zones()) }

// The one of these zones with the largest bound, if that's large enough.
fn FarHeap.roomiest(self, choices: ZoneSet, units: Int) -> ZoneNumber? {
  claim if result is some(zone) { @bounds[zone] >= units }
  claim if result is none {
    every zone in 0..max_zones { not choices.has(zone) or @bounds[zone] < units }
  }

  zone = try choices.max_by(zone => @bounds[zone])
  if @bounds[zone] >= units { zone } else { none }
}

// The first exception: runs of small requests.
//
// Small requests come in runs, which the lane and the slabs serve with few transfers. So a run
// keeps to its zone, and only moves to one where it can stay for a while.

// A request of up to this many units is small.
const small_units = 64

// A new slab may pass over this many zones that are over half free. Passing over none would mix the
// smallest blocks with the others, and no limit would let each slab that's shrunk start another.
const max_sparse_zones = 2

fn FarHeap.is_too_full_for_run(self, zone: ZoneNumber, units: Int) -> Bool {
  // The lane stays in a zone of one page until it's full, as it does when it has headers to send.
  if zone == @lane.zone and @layout.pages() == 1 { return false }

  // If it moved to a zone that's half full, it would soon have to move again.
  units <= small_units and not @sparse.has(zone)
}

// Whether the request is too large for the lane, which still has room for any small one.
fn FarHeap.interrupts_run(self, units: Int) -> Bool { small_units <= @lane.largest() < units }

// Small blocks that followed a large one would stay when it had gone, and no zone would be left
// with room for the next. So they don't, while they have room in the lane or lower down.
fn FarHeap.would_draw_run_away(self, zone: ZoneNumber, units: Int) -> Bool {
  units > small_units
    and (@lane.largest() >= small_units or (@first_fit(small_units) else max_zones) < zone)
}

// The smallest blocks get zones of their own, if the heap can spare one.
fn FarHeap.zone_for_new_slab(self) -> ZoneNumber? {
  claim if result is some(zone) { @is_unused(zone) }

  if @layout.zones < min_zones_to_spare { return none }
  zone = try @unused_zones().lowest()
  if @sparse.without(@slabs.zones()).below(zone).count() > max_sparse_zones { none } else { zone }
}

spec fn FarHeap.is_unused(self, zone: ZoneNumber) -> Bool {
  @blank.has(zone)
    and @slabs.size_in(zone) == 0
    and not @pending.zones.has(zone)
    and not @lane.has_unsent_in(zone)
}

fn FarHeap.unused_zones(self) -> ZoneSet {
  claim every zone in 0..max_zones { not result.has(zone) or @is_unused(zone) }

  var unused = @blank.without(@slabs.zones()).without(@pending.zones)
  if @lane.has_unsent() { unused.remove(@lane.zone) }
  unused
}

// The second exception: keeping captures apart.
//
// After a shrink, more captures like that one may follow, and be open at once. A block right after
// one would shut in the end that it gives back, which is too small for the next. So each of the
// lane's holes offers room for just one, and searches take turns among the zones. That lasts until
// the lane moves.

type Captures =
  | not_expected
  | just_shrunk         // No search has placed a block since the latest shrink.
  | last_placed_in(u8)  // One has, in this zone, and the lane stayed where it was.

// Starts to keep them apart, after a block of so many units has been shrunk in this zone.
fn FarHeap.keep_captures_apart(edit self, zone: ZoneNumber, units: Size) {
  proved require zone < @layout.zones and not @lane.has_unsent_in(zone)
  claim @keeps_all(old self)

  if @layout.zones < min_zones_to_spare { return }
  @captures = :just_shrunk
  proof nothing_changed(old self, self)
  if @lane.zone != zone { return }
  @lane.limit(units)
  proof if (old self).is_sound() {
    prove (old self).is_sound_in(zone)
    prove @is_sound_in(zone)
    one_zone_changed(old self, self, zone)
  }
}

fn FarHeap.is_keeping_captures_apart(self) -> Bool { @captures is not :not_expected }

// The first search after a shrink may be for a capture.
fn FarHeap.expects_capture(self) -> Bool { @captures is :just_shrunk }

// The latest two blocks may be captures that are still open. The lane's zone has one of them.
fn FarHeap.may_have_open_capture(self, zone: ZoneNumber) -> Bool {
  zone == @lane.zone or @captures == :last_placed_in(u8(zone))
}
