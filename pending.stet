// Frees that haven't been applied to the chip yet. They're kept in order of zone and slot, so a
// zone's frees can be applied together, in one sweep along its table.

import ./header { Slot }
import ./layout { Layout, Place, ZoneNumber }

pub const capacity = 48

// A Place in four bytes.
type Entry { zone: u8, slot: u16 } where zone < layout.max_zones and slot < header.max_slots

Entry is Ordered

pub type Pending { entries: [Entry; capacity], pub readonly size: Int } where 0 <= size <= capacity

pub spec fn Pending.has_zone(self, zone: Int) -> Bool {
  any at in 0..@size { @entries[at].zone == zone }
}

// Whether a block could start at each of the places.
pub spec fn Pending.is_within(self, plan: Layout) -> Bool {
  every at in 0..@size {
    plan.has(Place { zone: @entries[at].zone, slot: @entries[at].slot })
  }
}

pub fn Pending.new() -> Pending {
  claim result.size == 0

  Pending { entries: [Entry { zone: 0, slot: 0 }; capacity], size: 0 }
}

// Returns false, and adds nothing, if the place is already waiting.
pub fn Pending.add(edit self, place: Place) -> Bool {
  require @size < capacity

  entry = Entry { zone: u8(place.zone), slot: u16(place.slot) }
  at = @entries[..@size].partition_point(other => other < entry)
  if at < @size and @entries[at] == entry { return false }
  @entries.copy_items(at, at + 1, @size - at)
  @entries[at] = entry
  @size += 1
  true
}

// Removes the zone's first waiting slot, and returns it.
pub fn Pending.take_from(edit self, zone: ZoneNumber) -> Slot? {
  claim (result is not none) == (old self).has_zone(zone)
  claim @size == old @size - Int(result is not none)
  claim every other: Int { (old self).has_zone(other) or not @has_zone(other) }

  at = try @entries[..@size].find_where(entry => entry.zone == zone)
  slot = @entries[at].slot
  @entries.copy_items(at + 1, at, @size - at - 1)
  @size -= 1
  slot
}

// The zone with the most frees waiting, which gets the most out of one visit.
pub fn Pending.fullest_zone(self) -> ZoneNumber? {
  claim if result is some(zone) { @has_zone(zone) } else { @size == 0 }

  var best: ZoneNumber? = none, best_run = 0, run = 0
  for at in 0..@size {
    zone = @entries[at].zone
    run = if at > 0 and @entries[at - 1].zone == zone { run + 1 } else { 1 }
    if run > best_run { (best, best_run) = (zone, run) }
  }

  best
}
