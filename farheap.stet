// An allocator for a large memory chip on a slow wire. Headers and free lists live on the chip, and
// a small summary of each zone saves reading most of them.
//
// This file has the public calls and their claims. Its parts have their workings.

pub module

must only panic explicitly

part frees, local, placement, saves, search, shrink, sweep, visit
part proofs/local, proofs/saves, proofs/shrink, proofs/soundness, proofs/summary, proofs/sweep

import ./backup
import ./bus { Address, Bus, Cost }
import ./directory { Slot }
import ./lane { Lane, Survey }
import ./layout { Layout, Place, Units, ZoneNumber, block_is_inside, max_pages, max_zones }
import ./positions { Damaged, Stride, is_multiple }
import ./note { Note }
import ./page { Header, Page, RecordSize, Site, room_for }
import ./pending { Pending, zones_match_queue, some_zone_has_frees }
import ./proofs/ledger {
  Blocks, Headers, Ledger, block_added, block_runs_on, block_was_shortened, blocks_add_no_hole,
  fewer_holes, extent_is_one_block, hole_runs_on, joined_page_fits, new_hole_fits, nobody,
  one_more_hole, page_shows_holes, still_stored, was_freed,
}
import ./proofs/cuts {
  Save, directory_changed, half_is_spare, half_stays, no_save, other_slot_is_spare, still_guarded,
}
import ./proofs/memory { Memory }
import ./slabs { Slabs, Verdict }
import ./snapshot { Entry, Kind, Snapshot }
import ./wire { Wire, counted }
import ./zones { ZoneSet, weighs_less }

pub type LayoutError = layout.LayoutError
pub type UnitBytes = layout.UnitBytes
pub type ZoneCount = layout.ZoneCount

// A FarHeap takes no more local memory than this, in bytes, and owns none elsewhere.
pub const local_budget = 1024

// Frees are applied later, so any call may report an earlier `bad_free`, once. The heap is still
// sound after that, but the call hasn't done its own job, so make it again, unless the report is of
// its own address. After `damaged`, every call fails.
pub type HeapError = no_room | bad_free(Address) | damaged

HeapError is Shown {
  fn text(self) -> Text {
    match self {
      :no_room => "no hole is large enough"
      :bad_free(address) => "0x{address.hex(8)} was freed, but wasn't a block in use"
      :damaged => "the heap's headers on the chip have been overwritten"
    }
  }
}

// Only `shrink` fails with these, and they're always about that call's own address and size.
pub type ShrinkError = not_a_block | too_large

ShrinkError is Shown {
  fn text(self) -> Text {
    match self {
      :not_a_block => "not a block"
      :too_large => "too large"
    }
  }
}

// After `damaged`, there is a save with these settings, but something has been written over it.
pub type ReopenError = no_saved_heap | damaged

ReopenError is Shown {
  fn text(self) -> Text {
    match self {
      :no_saved_heap => "no saved heap"
      :damaged => "the saved heap on the chip has been overwritten"
    }
  }
}

// It's unique because a copy would hand out the same blocks again.
pub unique type FarHeap {
  layout: Layout,
  wire: Wire,
  bounds: [u16; max_zones],  // No hole in a zone is larger than its bound, in units.
  blank: ZoneSet,  // These were one hole when they were last swept, so their tables aren't used.
  sparse: ZoneSet,  // These were over half free, but not blank.
  pending: Pending,
  lane: Lane,
  slabs: Slabs,
  needs_backup: ZoneSet,  // The latest save has no other copy of these zones' records.
  next_probe: u8,         // The page that's tried next, in a zone that has several.
  is_damaged: Bool,
  latest_save: Slot?,
  captures: Captures,         // Whether they're being kept apart.
  ledger: ProofOnly<Ledger>,  // Where each block is. Only proofs can read it, and it takes a byte.
}
  claim every zone in @layout.zones..max_zones { @bounds[zone] == 0 }
  claim every zone in 0..max_zones { not @blank.has(zone) or @bounds[zone] >= @layout.zone_units }
  claim @lane.is_within(@layout) and @slabs.is_within(@layout)

  // Each waiting free is at a place within the layout, and its zone is listed as having one.
  claim @pending.is_sound(@layout)

  // The latest save is on the chip, as long as that keeps what's written to it.
  claim if @wire.is_intact and @wire.save is some(save) {
    save.plan == @layout
      and @latest_save == save.slot
      and save.is_guarded(@wire.memory, @needs_backup)
  }

// Makes an empty heap in the `size` bytes of the chip from `start`. Blocks are aligned to `unit`
// bytes, and each unit costs four more bytes for headers. A block can't span zones, so fewer
// `zones` allow larger blocks. This cancels any save with the same start.
pub fn FarHeap.new(
  start: Address,
  size: Size,
  unit: UnitBytes = 32,
  zones: ZoneCount = max_zones,
) -> FarHeap fails LayoutError uses bus.Bus {
  claim terminates
  claim if succeeds {
    counted(Cost {}, result.last_cost()) and result.last_cost().transfers() <= 3
  }

  // Its tables and its blocks are inside the region, and it has the unit and the zones that were
  // asked for.
  claim if succeeds { result.layout.is_made_from(start, size, unit, zones) }
  claim before Bus.read(address, into) {
    is_in_tables_of(start, size, unit, zones, address, into.size)
  }

  claim before Bus.write(address, data) {
    is_in_tables_of(start, size, unit, zones, address, data.size)
  }

  // It starts out sound, with no blocks.
  claim if succeeds {
    result.is_sound() and result.wire.is_intact and result.has_no_blocks()
  } by {
    if succeeds { new_heap_is_sound(result) }
  }

  plan = Layout(start, size, unit, zones)
  var heap = FarHeap.empty(plan)
  directory.reset(edit heap.wire, plan, size)
  heap
}

// Returns the heap as it was at its latest save, and that save's bookmark. The settings have to be
// the ones that the heap was made with.
pub fn FarHeap.reopen(
  start: Address,
  size: Size,
  unit: UnitBytes = 32,
  zones: ZoneCount = max_zones,
) -> (FarHeap, u64) fails LayoutError | ReopenError uses bus.Bus {
  claim terminates
  claim if succeeds { counted(Cost {}, result.0.last_cost()) }
  claim if succeeds { result.0.layout.is_made_from(start, size, unit, zones) }
  claim before Bus.read(address, into) {
    is_in_tables_of(start, size, unit, zones, address, into.size)
  }

  claim before Bus.write(address, data) {
    is_in_tables_of(start, size, unit, zones, address, data.size)
  }

  claim if fails { Bus.write never called }

  FarHeap.wake(Layout(start, size, unit, zones), size, Wire())
}

// What the latest call cost, even if it failed. At first, that's the call of `new` or `reopen`.
pub fn FarHeap.last_cost(self) -> Cost { @wire.cost() }

// The size of a zone in bytes. A larger request never fits.
pub fn FarHeap.largest_block(self) -> Int { Int(@layout.zone_units) * @layout.unit }

// Returns the address of a block of at least this many bytes. What it holds is unspecified.
pub fn FarHeap.allocate(edit self, bytes: Size) -> Address fails HeapError uses bus.Bus {
  claim terminates
  claim counted(Cost {}, @last_cost())
  claim before Bus.read(address, into) { (old @layout).is_table_memory(address, into.size) }
  claim before Bus.write(address, data) { (old @layout).is_table_memory(address, data.size) }

  // Whatever the chip holds, a block is never on top of a header or outside the heap.
  claim if succeeds { @layout.is_block_memory(result, bytes) }
  claim if succeeds { result % @layout.unit == 0 }

  // A zone is never read for a request that its summary rules out.
  claim before Bus.read(address, into) {
    any zone in 0..(old @layout).zones {
      (old @layout).is_in_table(zone, address, into.size) and not (old self).rules_out(zone, bytes)
    }
  }

  // A refusal comes only when no frees are pending, and every zone's bound is too small.
  claim if fails :no_room {
    @pending.is_empty() and every zone in 0..max_zones { @rules_out(zone, bytes) }
  }

  // A new block overlaps none that's in use, and a request that fails changes none.
  claim if @follows_soundly(old self) {
    @is_sound()
      and if succeeds {
        @layout.place_of(result) is some(place)
          and @has_gained(old self, place, @layout.units_for(bytes))
      } else {
        @has_same_blocks(old self)
      }
  }

  // A refusal means that no hole fits.
  claim if fails :no_room and @follows_soundly(old self) {
    every zone in 0..@layout.zones { not @has_hole(zone, @layout.units_for(bytes)) }
  }

  claim if fails problem { @has_failed_fairly(old self, problem) }
  claim @wire.save == old @wire.save

  @begin_call()
  units = @layout.units_for(bytes)
  if units <= slabs.largest_units and (@carve_from_slab(units) else @refill(units)) is some(place) {
    proof block_is_inside(@layout, place, bytes)  // The place has room for all of the bytes.
    return @layout.address_of(place)
  }

  place = @carve_from_lane(units) else @search(units)
  proof block_is_inside(@layout, place, bytes)  // Without this, the search is long and unsteady.
  @layout.address_of(place)
}

// Gives a block back. This costs nothing until there's no room to remember it, and then one zone's
// frees are applied.
pub fn FarHeap.free(edit self, address: Address) fails HeapError uses bus.Bus {
  claim terminates
  claim never fails :no_room
  claim counted(Cost {}, @last_cost())
  claim before Bus.read(at, into) { (old @layout).is_table_memory(at, into.size) }
  claim before Bus.write(at, data) { (old @layout).is_table_memory(at, data.size) }

  // It takes away the block that starts there, if there is one, and never any other.
  claim if @follows_soundly(old self) {
    @is_sound()
      and if succeeds {
        @layout.place_of(address) is some(place) and @has_lost(old self, place)
      } else {
        @has_same_blocks(old self)
      }
  }

  claim if fails problem { @has_failed_to_free(old self, address, problem) }
  claim @wire.save == old @wire.save

  @begin_call()
  place = @layout.place_of(address) else fail :bad_free(address)
  if @free_in_slab(place) is not :kept { @free_slowly(place) }
}

// Frees the end of a block, and keeps its first `bytes`, which are rounded up as a request's are.
pub fn FarHeap.shrink(edit self, address: Address, bytes: Size) fails HeapError | ShrinkError
    uses bus.Bus {
  claim terminates
  claim never fails :no_room
  claim counted(Cost {}, @last_cost())
  claim before Bus.read(at, into) { (old @layout).is_table_memory(at, into.size) }
  claim before Bus.write(at, data) { (old @layout).is_table_memory(at, data.size) }

  // The block stays, with exactly the new size. No other changes, and none does if this fails.
  claim if @follows_soundly(old self) {
    @is_sound()
      and if succeeds {
        @layout.place_of(address) is some(place)
          and @has_shrunk(old self, place, @layout.units_for(bytes))
      } else {
        @has_same_blocks(old self)
      }
  }

  claim if fails :not_a_block and @follows_soundly(old self) { not (old self).is_in_use(address) }
  claim if fails :too_large and @follows_soundly(old self) {
    @layout.place_of(address) is some(place)
      and (old self).is_shorter(place, @layout.units_for(bytes))
  }

  claim if fails HeapError(problem) { @has_failed_fairly(old self, problem) }
  claim @wire.save == old @wire.save

  @begin_call()
  place = @layout.place_of(address) else fail ShrinkError.not_a_block
  @catch_up(place.zone)
  units = @layout.units_for(bytes)
  old_units = @shorten_block(place, units)
  if old_units == units { return }

  // This finds the zone's new bound, and lets the lane's next block follow straight on.
  _ = @sweep(place.zone, wants_holes: @lane.zone == place.zone)
  @keep_captures_apart(place.zone, old_units)
}

// Applies the pending frees and sends the header changes that are waiting, so that later calls
// don't pay for them.
pub fn FarHeap.flush(edit self) fails HeapError uses bus.Bus {
  claim terminates
  claim never fails :no_room
  claim counted(Cost {}, @last_cost())
  claim before Bus.read(address, into) { (old @layout).is_table_memory(address, into.size) }
  claim before Bus.write(address, data) { (old @layout).is_table_memory(address, data.size) }
  claim if @follows_soundly(old self) { @is_sound() and @has_same_blocks(old self) }
  claim if succeeds and @follows_soundly(old self) { @is_flushed() }
  claim if fails problem { @has_failed_fairly(old self, problem) }
  claim @wire.save == old @wire.save

  @begin_call()
  while @pending.zones.union(@slabs.unsent).lowest() is some(zone) {
    invariant counted(Cost {}, @last_cost()) and @keeps_all(old self)
    decreases @pending.zones.union(@slabs.unsent).weight()

    spec before = @pending.zones.union(@slabs.unsent)
    prove @pending.zones.has(zone) or @slabs.size_in(zone) > 0
    @update(zone)
    proof weighs_less(@pending.zones.union(@slabs.unsent), before, zone)
  }

  if @lane.has_unsent() {
    prove if @is_sound() { @is_sound_in(@lane.zone) and @lane_agrees(@lane.zone) }
    @update(@lane.zone)
  }
}

// Flushes, and then records the bookmark and which blocks are in use, for `reopen`. If this fails,
// the previous save stands.
pub fn FarHeap.save(edit self, bookmark: u64) fails HeapError uses bus.Bus {
  claim terminates
  claim never fails :no_room
  claim counted(Cost {}, @last_cost())
  claim before Bus.read(address, into) { (old @layout).is_table_memory(address, into.size) }
  claim before Bus.write(address, data) { (old @layout).is_table_memory(address, data.size) }
  claim if @follows_soundly(old self) { @is_sound() and @has_same_blocks(old self) }
  claim if fails problem { @has_failed_fairly(old self, problem) }
  claim if succeeds and @follows_soundly(old self) { @is_saved_with(bookmark) }
  claim if fails { @wire.save == old @wire.save }

  @flush()
  @write_save(bookmark)
}

// What the claims above mean.

// Whether these bytes are in the tables of a heap with those settings.
spec fn is_in_tables_of(
  start: Address,
  size: Size,
  unit: UnitBytes,
  zones: ZoneCount,
  address: Int,
  count: Int,
) -> Bool {
  Layout(start, size, unit, zones) returns plan and plan.is_table_memory(address, count)
}

// Where the block in use that has this unit starts, or `nobody`.
spec fn FarHeap.block_at(self, zone: ZoneNumber, unit: Int) -> Int {
  start = @blocks(zone).owner(unit)
  if @is_waiting(zone, start) { nobody } else { start }
}

// Whether a block that's in use starts at this address.
spec fn FarHeap.is_in_use(self, address: Address) -> Bool {
  @layout.place_of(address) is some(place) and @starts_block(place)
}

spec fn FarHeap.starts_block(self, place: Place) -> Bool {
  @block_at(place.zone, place.unit) == place.unit
}

spec fn FarHeap.has_no_blocks(self) -> Bool {
  every zone in 0..max_zones {
    every unit: Int { @block_at(zone, unit) == nobody }
  }
}

// Whether the zone has so many units in a row that aren't in use.
spec fn FarHeap.has_hole(self, zone: ZoneNumber, units: Int) -> Bool {
  opaque

  any start in 0..=@layout.zone_units - units {
    every unit in start..start + units { @block_at(zone, unit) == nobody }
  }
}

// Whether a free of this address is waiting in the queue.
spec fn FarHeap.is_queued(self, address: Address) -> Bool {
  @layout.place_of(address) is some(place) and @is_waiting(place.zone, place.unit)
}

// Whether a free of this address has left the queue, and wasn't of a block in use.
spec fn FarHeap.has_dropped(self, before: FarHeap, address: Address) -> Bool {
  before.is_queued(address) and not @is_queued(address) and not before.is_in_use(address)
}

// A sound chip is never called damaged. An earlier free is only reported as it leaves the queue.
spec fn FarHeap.has_failed_fairly(self, before: FarHeap, problem: HeapError) -> Bool {
  not @follows_soundly(before) or match problem {
    :no_room => true
    :bad_free(address) => @has_dropped(before, address)
    :damaged => false
  }
}

// A free may also report its own address, if that isn't a block in use.
spec fn FarHeap.has_failed_to_free(
  self,
  before: FarHeap,
  address: Address,
  problem: HeapError,
) -> Bool {
  @has_failed_fairly(before, problem)
    or (problem == :bad_free(address) and not before.is_in_use(address))
}

// Whether all that the heap keeps, locally and on the chip, agrees about where the blocks are.
spec fn FarHeap.is_sound(self) -> Bool {
  opaque

  claim if result { not @is_damaged }

  every zone in 0..@layout.zones { @is_sound_in(zone) }
}

// Whether the heap was sound, and the chip has kept all that was written to it.
spec fn FarHeap.follows_soundly(self, before: FarHeap) -> Bool {
  before.is_sound() and @wire.is_intact
}

spec fn FarHeap.has_same_blocks(self, before: FarHeap) -> Bool {
  @has_same_blocks_outside(before, -1)
}

spec fn FarHeap.has_same_blocks_outside(self, before: FarHeap, changed: Int) -> Bool {
  every zone in 0..max_zones { zone == changed or @has_same_blocks_in(before, zone) }
}

// Whether the only change is a new block there, none of whose units was in use.
spec fn FarHeap.has_gained(self, before: FarHeap, place: Place, units: Int) -> Bool {
  @has_same_blocks_outside(before, place.zone) and @has_gained_in(before, place, units)
}

spec fn FarHeap.has_gained_in(self, before: FarHeap, place: Place, units: Int) -> Bool {
  every unit: Int {
    (was, now) = (before.block_at(place.zone, unit), @block_at(place.zone, unit))
    if place.unit <= unit < place.unit + units {
      was == nobody and now == place.unit
    } else {
      now == was
    }
  }
}

// Whether the only change is that the block that started there has gone, if there was one.
spec fn FarHeap.has_lost(self, before: FarHeap, place: Place) -> Bool {
  @has_same_blocks_outside(before, place.zone) and every unit: Int {
    was = before.block_at(place.zone, unit)
    @block_at(place.zone, unit) == if was == place.unit { nobody } else { was }
  }
}

// Whether the only change is that the block that starts there has lost all but so many units.
spec fn FarHeap.has_shrunk(self, before: FarHeap, place: Place, units: Int) -> Bool {
  @has_same_blocks_outside(before, place.zone) and every unit: Int {
    (was, now) = (before.block_at(place.zone, unit), @block_at(place.zone, unit))
    if place.unit <= unit < place.unit + units {
      was == place.unit and now == place.unit
    } else {
      now == if was == place.unit { nobody } else { was }
    }
  }
}

// Whether a block that's in use starts there, and has fewer units than this.
spec fn FarHeap.is_shorter(self, place: Place, units: Int) -> Bool {
  @starts_block(place) and @block_at(place.zone, place.unit + units - 1) != place.unit
}

// The summary's verdict on a request. A zone with frees pending is never ruled out, since they may
// join into a larger hole.
spec fn FarHeap.rules_out(self, zone: ZoneNumber, bytes: Size) -> Bool {
  Int(@bounds[zone]) * @layout.unit < max(bytes, 1) and not @with_frees().has(zone)
}
