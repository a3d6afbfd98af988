// The holes that one size of slab has ready to hand out. The few lowest are kept apart in a plain
// array, since nearly every free adds one there, and the next request takes it away again.

import ./keys { Key, Keys, key_limit }
import ./layout { Place, Units, ZoneNumber, max_zones }
import ./zones { ZoneSet }

const front_count = 8

// The room for the others, in bytes.
const capacity = 78

// The keys in `front[..count]` are in no order, but each is above all of `rest`.
pub type Spares { front: [u32; front_count], count: u8, rest: Keys<capacity> }
  where count <= front_count

pub type Added = added | duplicate | no_room

pub fn Spares.new() -> Spares {
  Spares { front: [0; front_count], count: 0, rest: Keys.new() }
}

pub spec fn Spares.is_sound(self) -> Bool {
  every key in @front[..@count] { @rest.top <= key < key_limit }
}

// Whether each is on the grid of one of these slabs, and below its mark.
pub fn Spares.are_within(self, slabs: ZoneSet, stride: Int, marks: [u16; max_zones]) -> Bool {
  var strays = @front[..@count].count(key => not is_within(key, slabs, stride, marks))
  @rest.each(0, key_limit, key => strays += Int(not is_within(key, slabs, stride, marks)))
  strays == 0
}

fn is_within(key: Key, slabs: ZoneSet, stride: Int, marks: [u16; max_zones]) -> Bool {
  (zone, unit) = ((key_limit - 1 - key) >> 16, (key_limit - 1 - key) & 0xffff)
  slabs.has(zone) and unit % stride == 0 and unit < marks[zone]
}

// Holes are only fetched from the chip while this is true, which leaves room for frees.
pub fn Spares.is_low(self) -> Bool { @rest.size < capacity / 2 }

// Takes one of the lowest.
pub inline fn Spares.pop(edit self) -> Place? {
  if @count == 0 { return place_at(try @rest.pop()) }
  @count -= 1
  place_at(@front[@count])
}

pub inline fn Spares.add(edit self, place: Place) -> Added {
  key = key_of(place)
  var matches: u32 = 0
  for n in 0..front_count {
    matches |= if @front[n] == u32(key) { u32(1) << n } else { 0 }
  }

  if matches.trailing_zeros() < @count { return :duplicate }
  if @count == front_count or key < @rest.top { return @add_to_rest(key) }
  @front[@count] = u32(key)
  @count += 1
  :added
}

// If the key belongs in the front, which is full, it changes places with the lowest there.
fn Spares.add_to_rest(edit self, key: Key) -> Added {
  if not @rest.has_room() { return :no_room }
  var moved = u32(key)
  if key >= @rest.top {
    for edit kept in @front { (kept, moved) = (max(kept, moved), min(kept, moved)) }
  }

  if @rest.add(moved) { :added } else { :duplicate }
}

// Calls `visit` with each of a zone's units in `from..to` that's a spare.
pub inline fn Spares.each(self, zone: ZoneNumber, from: Units, to: Units, visit: fn(Int)) {
  (low, high) = keys_between(zone, from, to)
  for key in @front[..@count] {
    if low <= key < high { visit(place_at(key).unit) }
  }

  @rest.each(low, high, key => visit(place_at(key).unit))
}

pub fn Spares.remove(edit self, zone: ZoneNumber, from: Units, to: Units) {
  (low, high) = keys_between(zone, from, to)
  for n in reverse 0..Int(@count) {
    if not low <= @front[n] < high { continue }
    @count -= 1
    @front[n] = @front[@count]
  }

  _ = @rest.drain(low, high, _ => true)
}

// Where to cut off the spares when there's no more room. It's in the last zone that has any, and
// leaves at least half of them.
pub fn Spares.cut(self) -> Place {
  var total = 0, seen = 0, cut = Place { zone: 0, unit: 0 }
  @rest.each(0, key_limit, _ => total += 1)
  @rest.each(0, key_limit, key => {
    if seen <= total / 2 or place_at(key).zone != cut.zone { cut = place_at(key) }
    seen += 1
  })

  cut
}

// Lower places have higher keys, since those are the quickest to reach.
fn key_of(place: Place) -> Key { key_limit - 1 - (place.zone << 16) - place.unit }

fn place_at(key: Key) -> Place {
  Place { zone: (key_limit - 1 - key) >> 16, unit: (key_limit - 1 - key) & 0xffff }
}

// The range of keys for a zone's units in `from..to`.
fn keys_between(zone: ZoneNumber, from: Units, to: Units) -> (Size, Size) {
  (key_of(Place { zone, unit: to }) + 1, key_of(Place { zone, unit: from }) + 1)
}
