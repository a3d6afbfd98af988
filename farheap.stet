// An allocator for a large memory chip on a slow wire. Headers and free lists live on the chip, and
// a small summary of each zone saves reading most of them.

pub module

import ./bus { Address, Bus, Cost, counted }
import ./lane { Lane, Survey }
import ./layout { Layout, Place, ZoneNumber, max_zones }
import ./marks { Damaged, Stride }
import ./page { Page, Site }
import ./pending { Pending }
import ./slabs { Slabs }
import ./wire { Wire }
import ./zones { ZoneSet }

pub type LayoutError = layout.LayoutError
pub type UnitBytes = layout.UnitBytes
pub type ZoneCount = layout.ZoneCount

// A FarHeap takes no more local memory than this, in bytes, and owns none elsewhere.
pub const local_budget = 1024

// Frees are applied later, so any call may report an earlier `bad_free`, once. The heap is still
// sound after that, but the call hasn't done its own job, so make it again, unless the report is of
// its own address. After `damaged`, every call fails.
pub type HeapError = no_room | bad_free(Address) | damaged

HeapError is Shown {
  fn text(self) -> Text {
    match self {
      :no_room => "no hole is large enough"
      :bad_free(address) => "0x{address.hex(8)} was freed, but wasn't a block in use"
      :damaged => "the heap's headers on the chip have been overwritten"
    }
  }
}

// A slab ties up a whole zone, and a caller who asks for fewer zones than this needs them for large
// blocks.
const min_zones_for_slabs = 16

// The lane isn't moved for one large request while it still has a hole of this many units.
const useful_hole = 64

// When blocks are freed in order, one or two zones are half empty just because they're on their way
// to being blank. If more are, they're used before any blank zone, to keep those for large blocks.
const max_sparse_zones = 2

// It's unique because a copy would hand out the same blocks again.
pub unique type FarHeap {
  layout: Layout,
  wire: Wire,
  bounds: [u16; max_zones],  // No hole in a zone is larger than its bound, in units.
  blank: ZoneSet,  // These were one hole when they were last swept, so their tables aren't used.
  sparse: ZoneSet,  // These were over half free, but not blank.
  pending: Pending,
  lane: Lane,
  slabs: Slabs,
  is_damaged: Bool,
}
  tested claim every zone in @layout.zones..max_zones { @bounds[zone] == 0 }
  tested claim @lane.is_within(@layout) and @slabs.is_within(@layout)
  tested claim @pending.zones.is_within(@layout) and @blank.is_within(@layout)

// Makes an empty heap in the `size` bytes of the chip from `start`. Blocks are aligned to `unit`
// bytes, and each unit costs four more bytes for headers. A block can't span zones, so fewer
// `zones` allow larger blocks.
pub fn FarHeap.new(
  start: Address,
  size: Size,
  unit: UnitBytes = 32,
  zones: ZoneCount = max_zones,
) -> FarHeap fails LayoutError uses bus.Bus {
  claim never allocates
  tested claim if succeeds { counted(Cost {}, result.last_cost()) }

  plan = Layout(start, size, unit, zones)
  var bounds = [u16(0); max_zones]
  bounds[..zones].fill(u16(plan.zone_units))
  FarHeap {
    layout: plan,
    wire: Wire(),
    bounds,
    blank: ZoneSet.first(zones),
    sparse: ZoneSet(),
    pending: Pending(),
    lane: Lane(0, Survey()),
    slabs: Slabs(),
    is_damaged: false,
  }
}

// What the latest call of `new`, `allocate`, `free` or `flush` cost, even if it failed.
pub fn FarHeap.last_cost(self) -> Cost { @wire.cost() }

// The size of a zone in bytes. A larger request never fits.
pub fn FarHeap.largest_block(self) -> Int { Int(@layout.zone_units) * @layout.unit }

// Returns the address of a block of at least this many bytes. What it holds is unspecified.
pub fn FarHeap.allocate(edit self, bytes: Size) -> Address fails HeapError uses bus.Bus {
  claim terminates
  claim never allocates
  tested claim counted(Cost {}, @last_cost())

  // Whatever the chip holds, a block is never on top of a header or outside the heap.
  tested claim if succeeds { @layout.is_block_memory(result, bytes) }

  // A zone is never read for a request that its summary rules out.
  tested claim before Bus.read(address, into) {
    any zone in 0..(old @layout).zones {
      (old @layout).is_in_table(zone, address, into.size) and not (old self).rules_out(zone, bytes)
    }
  }

  // A refusal comes only when no frees are pending, and every zone's bound is too small.
  tested claim if fails :no_room {
    every zone in 0..max_zones { @rules_out(zone, bytes) }
  }

  @begin_call()
  units = @layout.units_for(bytes)
  if units <= slabs.largest_units and (@slabs.carve(units) else @refill(units)) is some(place) {
    return @layout.address_of(place)
  }

  place = @lane.carve(units) else @search(units)
  @layout.address_of(place)
}

// Gives a block back. This costs nothing until the queue fills, and then one zone's frees are
// applied.
pub fn FarHeap.free(edit self, address: Address) fails HeapError uses bus.Bus {
  claim terminates
  claim never allocates
  tested claim counted(Cost {}, @last_cost())

  @begin_call()
  place = @layout.place_of(address) else fail :bad_free(address)
  if @slabs.free(place) is not :kept { @free_slowly(place) }
}

// A sweep can move a slab's mark, so this starts again after each one.
fn FarHeap.free_slowly(edit self, place: Place) fails HeapError {
  require @layout.has(place)

  loop {
    match @slabs.free(place) {
      :kept => return
      :bad => break
      :no_room(stride) => @shed_spares(stride)
      :above_mark if not @pending.has_room() => {
        if @pending.fullest_of(@layout, @pending.zones) is some(zone) { @apply_frees(zone) }
      }

      // A free of the lane's holes can't wait, or it could take away a block that's carved there.
      :above_mark => if not @lane.offers(place) and @pending.add(@layout, place) {
        return
      } else {
        break
      }
    }
  }

  fail :bad_free(@layout.address_of(place))
}

fn FarHeap.shed_spares(edit self, stride: Stride) fails HeapError {
  cut = @slabs.cut(stride)
  if @slabs.unsent.has(cut.zone) { _ = @sweep(cut.zone) }
  @slabs.lower_mark(cut.zone, stride, cut.unit)
}

// Applies the pending frees and sends the header changes that are waiting, so that later calls
// don't pay for them.
pub fn FarHeap.flush(edit self) fails HeapError uses bus.Bus {
  claim terminates
  claim never allocates
  tested claim counted(Cost {}, @last_cost())

  @begin_call()
  while @pending.zones.union(@slabs.unsent).lowest() is some(zone) { @apply_frees(zone) }
  if @lane.has_unsent() { _ = @sweep(@lane.zone) }
}

// The summary's verdict on a request. A zone with frees pending is never ruled out, since they may
// join into a larger hole.
spec fn FarHeap.rules_out(self, zone: ZoneNumber, bytes: Size) -> Bool {
  Int(@bounds[zone]) * @layout.unit < max(bytes, 1) and not @with_frees().has(zone)
}

fn FarHeap.may_fit(self, zone: ZoneNumber, units: Int) -> Bool {
  @bounds[zone] >= units or @with_frees().has(zone)
}

fn FarHeap.with_frees(self) -> ZoneSet { @pending.zones.union(@slabs.with_frees) }

// Finds room in a slab when there are no spares, and starts a new slab if it has to.
fn FarHeap.refill(edit self, stride: Stride) -> Place? fails HeapError {
  while @slab_to_try(stride) is some(zone) {
    _ = @sweep(zone)
    if @slabs.carve(stride) is some(place) { return place }
  }

  if @layout.zones < min_zones_for_slabs or @layout.zone_units < stride { return none }
  zone = try @unused_zones().lowest()
  if @lane.zone == zone { @lane = Lane(zone, Survey()) }
  @slabs.adopt(zone, stride, @layout.zone_units)
  @slabs.carve(stride)
}

fn FarHeap.slab_to_try(self, stride: Stride) -> ZoneNumber? {
  @slabs.zones_of(stride).first_where(
    zone => @slabs.mark(zone) + stride <= @layout.zone_units and @may_fit(zone, stride)
  )
}

fn FarHeap.unused_zones(self) -> ZoneSet {
  var unused = @blank.without(@slabs.zones()).without(@pending.zones)
  if @lane.has_unsent() { unused.remove(@lane.zone) }
  unused
}

// Serves a request that the lane can't, and moves the lane to the zone that had room.
fn FarHeap.search(edit self, units: Int) -> Place fails HeapError {
  if @lane.has_unsent()
      and @may_fit(@lane.zone, units)
      and not useful_hole <= @lane.largest() < units {
    _ = @sweep(@lane.zone)
    if @lane.carve(units) is some(place) { return place }
  }

  while @zone_to_try(units) is some(zone) {
    var moved = Lane(zone, @sweep(zone))
    place = moved.carve(units) else continue
    @slabs.release(zone)
    swap(edit @lane, edit moved)

    // If the old lane still has headers to send, it's either worth keeping or in a zone that
    // mustn't be read for this request. So it stays, and this block's header is sent instead.
    if moved.has_unsent() {
      _ = @sweep(zone)
      @lane = moved
    }

    return place
  }

  fail :no_room
}

// Picks a zone that the summary doesn't rule out. One that only its pending frees could help comes
// after the others, and slabs come last, since each stops being one if it's used.
fn FarHeap.zone_to_try(self, units: Int) -> ZoneNumber? {
  ordinary = ZoneSet.first(@layout.zones).without(@slabs.zones())
  sparse = @sparse.without(@slabs.zones())
  if sparse.count() > max_sparse_zones and @roomiest(sparse, units) is some(zone) { return zone }
  @roomiest(ordinary, units)
    else @pending.fullest_of(@layout, @pending.zones.without(@slabs.zones()))
    else @slabs.zones().first_where(zone => @bounds[zone] >= units)
    else @with_frees().lowest()
}

// The one of these zones with the largest bound, if that's large enough.
fn FarHeap.roomiest(self, choices: ZoneSet, units: Int) -> ZoneNumber? {
  zone = try choices.max_by(zone => @bounds[zone])
  if @bounds[zone] >= units { zone } else { none }
}

// Brings a zone's table up to date, and finds its largest holes and its exact bound.
fn FarHeap.sweep(edit self, zone: ZoneNumber) -> Survey fails HeapError {
  require zone < @layout.zones

  var survey = Survey(), open: Int? = none, bad: Place? = none, longest = 0
  in_lane = @lane.zone == zone and @lane.has_unsent()
  has_changed = in_lane or @slabs.unsent.has(zone)
  slab = @slabs.stride(zone)
  var rising = slab
  for number in 0..@layout.pages() {
    site = @layout.site(zone, number)
    is_known = @blank.has(zone) or @slabs.covers(zone, site)
    var page = if is_known { Page.empty(site) } else { @read_page(zone, site) }
    if in_lane { @lane.mark_blocks(edit page) }
    if slab is some(stride) { @slabs.mark_blocks(zone, stride, edit page) }
    if bad is none {
      bad = @pending.drain(@layout, zone, site, at => page.free(at))
    }

    if bad is not none { rising = none }
    if in_lane { page.join_holes() }
    if slab is not none { page.join_last_hole() }
    open = page.each_hole(open, (from, to) => {
      survey.add(from, to)
      if rising is some(stride) and not @slabs.raise_mark(zone, stride, from, to) { rising = none }
    })

    is_one_hole = open == 0 and @layout.pages() == 1
    if is_one_hole or (is_known and not has_changed) { continue }
    size = page.write(edit @wire)
    if slab is none or not is_known { longest = max(longest, size) }
  }

  survey.add(open else @layout.zone_units, @layout.zone_units)
  if rising is some(stride) {
    _ = @slabs.raise_mark(zone, stride, open else @layout.zone_units, @layout.zone_units)
  }

  @bounds[zone] = u16(survey.largest())
  if longest > 0 { @slabs.set_record_size(zone, longest) }
  @blank.set(zone, survey.largest() == @layout.zone_units)
  @sparse.set(zone, @layout.zone_units / 2 < survey.free_units < @layout.zone_units)
  @slabs.set_swept(zone, survey.largest())
  if @blank.has(zone) { @slabs.release(zone) }

  // A hole isn't offered while a bad free may still be waiting in it.
  if @lane.zone == zone and slab is none {
    @lane = Lane(zone, if bad is none { survey } else { Survey() })
  }

  if bad is some(place) { fail :bad_free(@layout.address_of(place)) }
  survey
}

// This is a sweep that passes over the pages with no frees waiting, where it can.
fn FarHeap.apply_frees(edit self, zone: ZoneNumber) fails HeapError {
  require zone < @layout.zones

  if not @pending.zones.has(zone) and @slabs.is_still_full(zone) {
    @slabs.set_swept(zone, @bounds[zone])
    return
  }

  if @layout.pages() == 1 or @blank.has(zone) or @lane.zone == zone or @slabs.unsent.has(zone) {
    _ = @sweep(zone)
    return
  }

  zone_units = @layout.zone_units
  while @pending.last_in(@layout, zone) is some(unit) {
    site = @layout.site(zone, unit / marks.page_units)
    var page = @read_page(zone, site), bound = Int(@bounds[zone])
    bad = @pending.drain(@layout, zone, site, at => {
      if not page.free(at) { return false }
      bound = max(bound, page.hole_size(at) else zone_units)
      true
    })

    @bounds[zone] = u16(bound)
    size = page.write(edit @wire)
    if size > @slabs.record_size(zone) { @slabs.set_record_size(zone, size) }
    if bad is some(place) { fail :bad_free(@layout.address_of(place)) }
  }
}

fn FarHeap.read_page(edit self, zone: ZoneNumber, site: Site) -> Page fails HeapError {
  Page.read(edit @wire, site, @slabs.record_size(zone)) catch Damaged(_) { @give_up() }
}

fn FarHeap.begin_call(edit self) fails HeapError {
  @wire = Wire()
  if @is_damaged { fail :damaged }
}

// A change may have been left half made, so the heap can't safely be used again.
fn FarHeap.give_up(edit self) -> never fails HeapError {
  @is_damaged = true
  fail :damaged
}
