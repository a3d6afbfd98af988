// The holes that one size of slab has ready to hand out. The few lowest are kept apart in a plain
// array, since nearly every free adds one there, and the next request takes it away again.

must only panic explicitly

part proofs/spares

import ./keys { Key, Keys, key_limit }
import ./layout { Place, Units, ZoneNumber, max_units, max_zones }
import ./page { Page }

const front_count = 8

// The room for the others, in bytes.
const capacity = 78

// The keys in `front[..count]` are in no order, but each is above all of `rest`.
pub type Spares { front: [u32; front_count], count: u8, rest: Keys<capacity> }
  where count <= front_count
  claim every n in 0..@count { @rest.top <= @front[n] < key_limit }
  claim are_distinct(@front, @count)
  claim every key: Int { not holds(@front, @count, @rest, key) or is_place(key) }

pub type Added = added | duplicate | no_room

pub spec fn Spares.has(self, zone: Int, unit: Int) -> Bool {
  opaque

  claim if result { 0 <= zone < max_zones and 0 <= unit <= max_units }

  0 <= zone < max_zones and 0 <= unit <= max_units and @has_key(key_at(zone, unit))
}

// Whether these are the spares `before`, apart from a zone's units in `from..to`.
pub spec fn Spares.is_same_outside(self, before: Spares, zone: Int, from: Int, to: Int) -> Bool {
  every other: Int {
    every unit: Int {
      (other == zone and from <= unit < to) or @has(other, unit) == before.has(other, unit)
    }
  }
}

// Whether a zone has none in `from..to`.
pub spec fn Spares.has_none(self, zone: Int, from: Int, to: Int) -> Bool {
  every unit: Int { not (from <= unit < to and @has(zone, unit)) }
}

pub fn Spares.new() -> Spares {
  claim every zone: Int { result.has_none(zone, 0, max_units + 1) }

  Spares { front: [0; front_count], count: 0, rest: Keys.new() }
}

// Holes are only fetched from the chip while this is true, which leaves room for frees.
pub fn Spares.is_low(self) -> Bool { @rest.size < capacity / 2 }

pub spec fn Spares.is_full(self) -> Bool { not @rest.has_room() }

// Takes one of the lowest.
pub inline fn Spares.pop(edit self) -> Place? {
  claim if result is some(place) {
    (old self).has(place.zone, place.unit)
      and not @has(place.zone, place.unit)
      and @is_same_outside(old self, place.zone, place.unit, place.unit + 1)
  } else {
    @is_same_outside(old self, 0, 0, 0)
  }

  key = try @pop_key()
  place_at(key)
}

inline fn Spares.pop_key(edit self) -> Key? {
  claim if result is some(key) { (old self).has_key(key) }
  claim every key: Int { @has_key(key) == ((old self).has_key(key) and result != key) }

  if @count == 0 { return @rest.pop() }
  @count -= 1
  @front[@count]
}

pub inline fn Spares.add(edit self, place: Place) -> Added {
  spec was_there = (old self).has(place.zone, place.unit)
  claim if result is :no_room {
    @is_full() and self == old self
  } else {
    was_there == (result is :duplicate)
  }

  claim @has(place.zone, place.unit) == (was_there or result is :added)
  claim @is_same_outside(old self, place.zone, place.unit, place.unit + 1)

  added = @add_key(key_of(place))
  added
}

inline fn Spares.add_key(edit self, key: Key) -> Added {
  proved require is_place(key)
  claim @has_added(old self, key, result)

  var matches: u32 = 0
  for n in 0..front_count {
    invariant every k in 0..front_count { has_bit(matches, k) == (k < n and @front[k] == key) }

    matches |= if @front[n] == u32(key) { u32(1) << n } else { 0 }
  }

  if matches.trailing_zeros() < @count { return :duplicate }
  if @count == front_count or key < @rest.top { return @add_to_rest(key) }
  @front[@count] = u32(key)
  @count += 1
  :added
}

// If the key belongs in the front, which is full, it changes places with the lowest there.
fn Spares.add_to_rest(edit self, key: Key) -> Added {
  proved require is_place(key) and not is_among(@front, @count, key)
  proved require @count == front_count or key < @rest.top
  claim @has_added(old self, key, result)

  if not @rest.has_room() { return :no_room }
  moved = if key >= @rest.top { swap_for_lowest(edit @front, u32(key)) } else { u32(key) }
  if @rest.add(moved) { :added } else { :duplicate }
}

// Returns the lowest of them all, and leaves the others in `front`.
inline fn swap_for_lowest(edit front: [u32; front_count], key: u32) -> u32 {
  proved require are_distinct(front, front_count) and not is_among(front, front_count, key)
  claim are_distinct(front, front_count) and every kept in front { result < kept }
  claim every other: Int {
    (other == result or is_among(front, front_count, other))
      == (other == key or is_among(old front, front_count, other))
  }

  var moved = key
  for n in 0..front_count {
    invariant are_distinct(front, front_count) and not is_among(front, front_count, moved)

    (front[n], moved) = (max(front[n], moved), min(front[n], moved))
  }

  moved
}

pub fn Spares.has_any_in(self, zone: ZoneNumber) -> Bool {
  claim result or @has_none(zone, 0, max_units)

  (low, high) = keys_between(zone, 0, max_units)
  @front[..@count].any(key => low <= key < high) or (@rest.last_below(high) else -1) >= low
}

// Frees the blocks of one of the zone's pages that are spares.
pub inline fn Spares.free_in(self, zone: ZoneNumber, edit page: Page) {
  proved require page.site.end() <= max_units
  claim every unit: Int {
    page.header(unit) == (old page).header(unit).freed_if(@has(zone, unit))
  }

  first = Int(page.site.first_unit)
  (low, high) = keys_between(zone, first, first + page.site.units)
  for n, key in @front[..@count] {
    invariant every unit: Int {
      page.header(unit) == (old page).header(unit).freed_if(is_among(@front, n, key_at(zone, unit)))
    }

    if low <= key < high { _ = page.free(high - 1 - key) }
  }

  spec before = page
  @rest.each(low, high, key => {
    invariant every unit: Int {
      page.header(unit)
        == before.header(unit).freed_if(key_at(zone, unit) > key and @rest.has(key_at(zone, unit)))
    }

    _ = page.free(high - 1 - key)
  })
}

pub fn Spares.remove(edit self, zone: ZoneNumber, from: Units, to: Units) {
  claim @has_none(zone, from, to) and @is_same_outside(old self, zone, from, to)

  (low, high) = keys_between(zone, from, to)
  for n in reverse 0..Int(@count) {
    invariant n <= @count <= front_count and are_distinct(@front, @count)
    invariant every k in n..@count { not low <= @front[k] < high }

    if not low <= @front[n] < high { continue }
    @count -= 1
    @front[n] = @front[@count]
  }

  @rest.remove(low, high)
}

// When there's no more room, the spares from this one on are forgotten. It's in the last zone that
// has any, and leaves at least half of them.
pub fn Spares.first_to_shed(self) -> Place {
  proved require @is_full()
  claim @has(result.zone, result.unit)

  var total = 0, seen = 0, first = Int(@rest.top) - 1
  @rest.each(0, key_limit, _ => total += 1)
  @rest.each(0, key_limit, key => {
    if seen <= total / 2 or key >> 16 != first >> 16 { first = key }
    seen += 1
  })

  place_at(first)
}

// Lower places have higher keys, since those are the quickest to reach.
fn key_of(place: Place) -> Key { key_limit - 1 - (place.zone << 16) - place.unit }

inline fn place_at(key: Key) -> Place {
  proved require is_place(key)
  claim key_at(result.zone, result.unit) == key

  Place { zone: (key_limit - 1 - key) >> 16, unit: (key_limit - 1 - key) & 0xffff }
}

// The range of keys for a zone's units in `from..to`.
fn keys_between(zone: ZoneNumber, from: Units, to: Units) -> (Size, Size) {
  (key_of(Place { zone, unit: to }) + 1, key_of(Place { zone, unit: from }) + 1)
}
