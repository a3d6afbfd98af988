// The units that shrinks have given back in slabs. Each was the second unit of a block of two, so
// it's too small for the slab to use, but its record has to show it as a hole.

must only panic explicitly

import ./layout { Place, Units, ZoneNumber, max_units, max_zones }
import ./page { Page }

// Each takes four bytes of the local budget.
const capacity = 4

const keys_per_zone = 1 << 16

// An entry of 0 isn't in use, since no zone starts with a tail.
pub type Tails { keys: [u32; capacity] }

pub spec fn Tails.has(self, zone: Int, unit: Int) -> Bool {
  opaque

  claim if result { 0 <= zone < max_zones and 0 < unit < keys_per_zone }

  0 <= zone < max_zones and 0 < unit < keys_per_zone and is_among(@keys, capacity, zone, unit)
}

spec fn is_among(keys: [u32; capacity], count: Int, zone: Int, unit: Int) -> Bool {
  any n in 0..min(count, capacity) { keys[n] == zone * keys_per_zone + unit }
}

pub fn Tails.new() -> Tails {
  claim every zone: Int {
    every unit: Int { not result.has(zone, unit) }
  }

  Tails { keys: [0; capacity] }
}

// Whether there's one right after this unit.
pub inline fn Tails.follow(self, place: Place) -> Bool {
  claim result == @has(place.zone, place.unit + 1)

  @keys.has(key_of(place.zone, place.unit) + 1)
}

pub fn Tails.has_any_in(self, zone: ZoneNumber) -> Bool {
  claim every unit: Int { result or not @has(zone, unit) }

  @keys.any(key => key_of(zone, 0) < key < key_of(zone, 0) + keys_per_zone)
}

// Returns false, and changes nothing, if there's no room.
pub fn Tails.add(edit self, zone: ZoneNumber, unit: Units) -> Bool {
  require unit > 0
  claim every other: Int {
    every at: Int {
      @has(other, at) == ((old self).has(other, at) or (result and other == zone and at == unit))
    }
  }

  n = @keys.find(0) else return false
  @keys[n] = key_of(zone, unit)
  true
}

// Forgets a zone's tails from this unit on.
pub fn Tails.remove(edit self, zone: ZoneNumber, from: Units) {
  claim every other: Int {
    every at: Int {
      @has(other, at) == ((old self).has(other, at) and not (other == zone and at >= from))
    }
  }

  for edit key in @keys {
    if key_of(zone, from) <= key < key_of(zone, 0) + keys_per_zone { key = 0 }
  }
}

// Starts a hole at each one that's in this page of the zone.
pub fn Tails.put_headers(self, zone: ZoneNumber, edit page: Page) {
  spec site = old page.site
  proved require site.end() <= max_units
  claim every unit in site.first_unit..site.end() {
    was = (old page).header(unit)
    page.header(unit) == if @has(zone, unit) { was.or_hole() } else { was }
  }

  for n, key in @keys {
    invariant every unit in site.first_unit..site.end() {
      was = (old page).header(unit)
      page.header(unit)
        == if unit > 0 and is_among(@keys, n, zone, unit) { was.or_hole() } else { was }
    }

    unit = Int(key) - key_of(zone, 0)
    if unit > 0 and 0 <= unit - page.site.first_unit < page.site.units {
      page.start_hole(unit - page.site.first_unit)
    }
  }
}

fn key_of(zone: ZoneNumber, unit: Units) -> u32 { u32(zone * keys_per_zone + unit) }
