// An allocator for a large memory chip on a slow wire. Headers and free lists live on the chip, and
// a small summary of each zone saves reading most of them.

pub module

must only panic explicitly

import ./bus { Address, Bus, Cost, counted }
import ./cache { Cache }
import ./layout { Layout, Place, ZoneNumber, max_zones }
import ./pending { Pending }
import ./zone { Damaged, carve, format, release }

pub type LayoutError = layout.LayoutError
pub type UnitBytes = layout.UnitBytes
pub type ZoneCount = layout.ZoneCount

// A FarHeap takes no more local memory than this, in bytes, and owns none elsewhere.
pub const local_budget = 1024

// Frees are applied later, so any call may report an earlier `bad_free`, once. The heap is still
// sound after that, but the call hasn't done its own job, so make it again, unless the report is of
// its own address. After `damaged`, every call fails.
pub type HeapError = no_room | bad_free(Address) | damaged

HeapError is Shown {
  fn text(self) -> Text {
    match self {
      :no_room => "no hole is large enough"
      :bad_free(address) => "0x{address.hex(8)} was freed, but wasn't a block in use"
      :damaged => "the heap's headers on the chip have been overwritten"
    }
  }
}

// It's unique because a copy would hand out the same blocks again.
pub unique type FarHeap {
  layout: Layout,
  bounds: [u16; max_zones],  // No hole in a zone is larger than its bound, in units.
  pending: Pending,
  cache: Cache,
  current: u8,  // The last block came from this zone, so its headers are probably in the cache.
  is_damaged: Bool,
} where current < layout.zones
  claim @pending.is_within(@layout)
  claim every zone in @layout.zones..max_zones { @bounds[zone] == 0 }

// Makes an empty heap in the `size` bytes of the chip from `start`, and erases its header tables.
// Blocks are aligned to `unit` bytes, and each unit costs four more bytes for headers. A block
// can't span zones, so fewer `zones` allow larger blocks.
pub fn FarHeap.new(
  start: Address,
  size: Size,
  unit: UnitBytes = 32,
  zones: ZoneCount = max_zones,
) -> FarHeap fails LayoutError uses bus.Bus {
  claim never allocates
  claim if succeeds { counted(Cost {}, result.last_cost()) }

  plan = Layout(start, size, unit, zones)
  var lines = Cache(), bounds = [u16(0); max_zones]
  for zone in 0..zones {
    format(edit lines, plan.table(zone))
    bounds[zone] = u16(plan.zone_units)
  }

  lines.flush()
  FarHeap { layout: plan, bounds, pending: Pending(), current: 0, cache: lines, is_damaged: false }
}

// What the latest call of `new`, `allocate`, `free` or `flush` cost, even if it failed.
pub fn FarHeap.last_cost(self) -> Cost { @cache.cost }

// The size of a zone in bytes. A larger request never fits.
pub fn FarHeap.largest_block(self) -> Int { @layout.zone_units * @layout.unit }

// Returns the address of a block of at least this many bytes. What it holds is unspecified.
pub fn FarHeap.allocate(edit self, bytes: Size) -> Address fails HeapError uses bus.Bus {
  claim terminates
  claim never allocates
  claim counted(Cost {}, @last_cost())

  // Whatever the chip holds, a block is never on top of a header or outside the heap.
  claim if succeeds { @layout.is_block_memory(result, bytes) }

  // A zone is never read for a request that its summary rules out.
  claim before Bus.read(address, into) {
    any zone in 0..(old @layout).zones {
      (old @layout).table(zone).holds(address, into.size) and not (old self).rules_out(zone, bytes)
    }
  }

  // A refusal comes only when no frees are pending, and every zone's bound is too small.
  claim if fails :no_room {
    every zone in 0..max_zones { @rules_out(zone, bytes) }
  }

  @begin_call()
  units = @layout.units_for(bytes)
  while @zone_to_try(units) is some(zone) {
    decreases (@pending.size, @bounds.count(bound => bound >= units))
    invariant every other: ZoneNumber {
      @rules_out(other, bytes) or not (old self).rules_out(other, bytes)
    }

    @apply_frees(zone)
    if @bounds[zone] < units { continue }
    carved = carve(edit @cache, @layout.table(zone), units) catch Damaged(_) { @give_up() }
    @bounds[zone] = u16(min(Int(@bounds[zone]), carved.bound))
    if carved.slot is some(slot) {
      @current = u8(zone)
      return @layout.address_of(Place { zone, slot })
    }
  }

  fail :no_room
}

// Gives a block back. This costs nothing until the queue fills, and then one zone's frees are
// applied.
pub fn FarHeap.free(edit self, address: Address) fails HeapError uses bus.Bus {
  claim terminates
  claim never allocates
  claim counted(Cost {}, @last_cost())

  @begin_call()
  place = @layout.place_of(address) else fail :bad_free(address)
  if @pending.size == pending.capacity and @pending.fullest_zone() is some(zone) {
    @apply_frees(zone)
  }

  if not @pending.add(place) { fail :bad_free(address) }
}

// Applies the pending frees and sends the header changes that are waiting, so that later calls
// don't pay for them.
pub fn FarHeap.flush(edit self) fails HeapError uses bus.Bus {
  claim terminates
  claim never allocates
  claim counted(Cost {}, @last_cost())

  @begin_call()
  while @pending.fullest_zone() is some(zone) {
    decreases @pending.size

    @apply_frees(zone)
  }

  @cache.flush()
}

// The summary's verdict on a request. A zone with frees pending is never ruled out, since they may
// join into a larger hole.
spec fn FarHeap.rules_out(self, zone: ZoneNumber, bytes: Size) -> Bool {
  Int(@bounds[zone]) * @layout.unit < max(bytes, 1) and not @pending.has_zone(zone)
}

// Picks a zone that the summary doesn't rule out. Low zones are filled first, which keeps the high
// ones whole for large blocks. One that only its pending frees could help comes last.
fn FarHeap.zone_to_try(self, units: Int) -> ZoneNumber? {
  if @bounds[@current] >= units { return @current }
  if @bounds.find_where(bound => bound >= units) is some(zone) { return zone }
  @pending.fullest_zone()
}

// This has to come before any search of the zone. Otherwise a bad free could wait until its address
// had been handed out, and then take that block away.
fn FarHeap.apply_frees(edit self, zone: ZoneNumber) fails HeapError {
  require zone < @layout.zones
  claim before Bus.read(address, into) { (old @layout).table(zone).holds(address, into.size) }
  claim never fails :no_room
  claim counted(old @cache.cost, @cache.cost)
  claim @changed_only(zone, old self)
  claim if (old @pending).has_zone(zone) {
    @pending.size < old @pending.size
  } else {
    @pending.size == old @pending.size and @bounds == old @bounds
  }

  while @pending.take_from(zone) is some(slot) {
    decreases @pending.size
    invariant identical(self, old self)
      or (@pending.size < old @pending.size and (old @pending).has_zone(zone))
    invariant @changed_only(zone, old self)

    freed = release(edit @cache, @layout.table(zone), slot) catch Damaged(_) { @give_up() }
    hole_units = freed else fail :bad_free(@layout.address_of(Place { zone, slot }))
    @bounds[zone] = max(@bounds[zone], u16(hole_units))
  }
}

// Apart from this zone, none has a new bound or has gained pending frees.
spec fn FarHeap.changed_only(self, zone: ZoneNumber, before: FarHeap) -> Bool {
  every other in 0..max_zones {
    if other != zone {
      @bounds[other] == before.bounds[other]
        and (before.pending.has_zone(other) or not @pending.has_zone(other))
    }
  }
}

fn FarHeap.begin_call(edit self) fails HeapError {
  @cache.reset_cost()
  if @is_damaged { fail :damaged }
}

// A change may have been left half made, so the heap can't safely be used again.
fn FarHeap.give_up(edit self) -> never fails HeapError {
  @is_damaged = true
  fail :damaged
}
