// Zones that hold only blocks of one unit, or only blocks of two. These are called slabs.
//
// Such blocks are the most numerous, and in a slab they seldom cost a transfer. Each slab has a
// mark, and all of its holes below that are listed here, as spares. So a free below the mark can be
// checked at once, and the next request of that size takes it back before the chip hears of it.
//
//     | b b b . b b b b . b b | . . b . b . . . . . . . |
//             spares          mark
//
// The lowest spare is always used first. That keeps the holes near the end of the last slab, and
// so keeps the marks high.
//
// A block of two that has been shrunk leaves a hole of one unit, called a tail. Those below the
// mark are listed too, so the mark can only pass a few.

must only panic explicitly

part proofs/slabs

import ./layout { Layout, Place, Units, ZoneNumber, max_units, max_zones }
import ./positions { Stride, is_multiple }
import ./note { Note }
import ./page { Header, Page, RecordSize, Site, max_record }
import ./spares { Spares }
import ./tails { Tails }
import ./zones { ZoneSet }

pub const largest_units = 2

// A hole of this many blocks is carved from its start, and isn't split into spares.
const long_hole = 32

// The slabs for one size of block.
type Class {
  zones: ZoneSet = ZoneSet(),
  spares: Spares = Spares(),

  // This slab is free from its mark up to `run_end`.
  run_zone: u8 = 0,
  run_end: u16 = 0,

  // The size of the last record that was read, as a guess at the next.
  record_size: u16 = 0,
} where run_zone < max_zones and run_end <= max_units and record_size <= max_record

pub type Slabs {
  classes: [Class; largest_units],
  tails: Tails,

  // Each slab's note is its mark. The other zones' notes are only kept here.
  pub readonly notes: [Note; max_zones],

  // These have changed below their marks since their last sweep, and these have had frees there.
  pub readonly unsent: ZoneSet,
  pub readonly with_frees: ZoneSet,
}
  claim every zone in 0..max_zones { @is_in_order(zone) }

// What became of a free.
pub type Verdict = kept | bad | no_room(Stride) | has_tail | above_mark

pub fn Slabs.new() -> Slabs {
  claim every zone in 0..max_zones { result.size_in(zone) == 0 }

  Slabs {
    classes: [Class {}; largest_units],
    tails: Tails(),
    notes: [Note.of_record_size(0); max_zones],
    unsent: ZoneSet(),
    with_frees: ZoneSet(),
  }
}

pub fn Slabs.zones(self) -> ZoneSet {
  claim every zone in 0..max_zones { result.has(zone) == (@size_in(zone) > 0) }

  @classes[0].zones.union(@classes[1].zones)
}

pub fn Slabs.zones_of(self, units: Stride) -> ZoneSet {
  claim every zone in 0..max_zones { result.has(zone) == (@size_in(zone) == units) }

  @classes[units - 1].zones
}

pub fn Slabs.mark(self, zone: ZoneNumber) -> Int { @notes[zone].mark() }

// The size of a slab's blocks, or none if the zone isn't a slab.
pub fn Slabs.stride(self, zone: ZoneNumber) -> Stride? {
  claim (result else 0) == @size_in(zone)

  if not @zones().has(zone) { return none }
  1 + Int(@classes[1].zones.has(zone))
}

// The slabs of one size share a guess at how long their records are.
pub fn Slabs.record_size(self, stride: Stride) -> RecordSize { @classes[stride - 1].record_size }

pub fn Slabs.set_record_size(edit self, stride: Stride, size: RecordSize) {
  claim every zone in 0..max_zones { @is_same_in(old self, zone) }

  @classes[stride - 1].record_size = u16(size)
}

// Replaces the note of a zone that isn't a slab.
pub fn Slabs.set_note(edit self, zone: ZoneNumber, note: Note) {
  proved require @size_in(zone) == 0 and note.record_size() <= max_record
  claim every other in 0..max_zones { @is_same_in(old self, other) }

  @notes[zone] = note
}

// Makes a slab of a zone that's free from its start up to `run_end`.
pub fn Slabs.adopt(edit self, zone: ZoneNumber, stride: Stride, run_end: Units) {
  proved require @size_in(zone) == 0
  claim @changed_only(old self, zone)
  claim @size_in(zone) == stride and @mark_in(zone) == 0 and @run_end(zone) <= run_end

  edit class = @classes[stride - 1]
  class.zones.add(zone)
  @notes[zone] = Note.of_mark(0)
  (class.run_zone, class.run_end) = (u8(zone), u16(run_end))
}

// Makes a slab an ordinary zone again. It has to have been swept since it last changed.
pub fn Slabs.release(edit self, zone: ZoneNumber) {
  proved require not @unsent.has(zone)
  claim @changed_only(old self, zone) and @size_in(zone) == 0

  stride = @stride(zone) else return
  @lower_mark(zone, 0)
  @notes[zone] = Note.of_record_size(@record_size(stride))
  @classes[stride - 1].zones.remove(zone)
}

pub inline fn Slabs.carve(edit self, stride: Stride) -> Place? {
  claim if result is some(place) {
    @changed_only(old self, place.zone)
      and @is_carved_from(old self, place.zone, place.unit, stride)
  } else {
    every zone in 0..max_zones { @is_same_in(old self, zone) }
  }

  edit class = @classes[stride - 1]
  var place = Place { zone: class.run_zone, unit: @notes[class.run_zone].mark() }
  if class.spares.pop() is some(spare) {
    place = spare
  } else if place.unit + stride <= class.run_end {
    @notes[place.zone] = Note.of_mark(place.unit + stride)
  } else {
    return none
  }

  @unsent.add(place.zone)
  place
}

pub inline fn Slabs.free(edit self, place: Place) -> Verdict {
  spec zone = place.zone
  spec unit = place.unit
  claim @changed_only(old self, zone)
  claim match result {
    :kept => @has_kept(old self, zone, unit)
    :bad => @size_in(zone) > 0
      and (not is_multiple(unit, @size_in(zone))
        or @has_spare(zone, unit)
        or @mark_in(zone) <= unit < @run_end(zone))
    :no_room(stride) => @is_full(stride)
    :has_tail => @has_tail(zone, unit + 1)
    :above_mark => unit >= max(@mark_in(zone), @run_end(zone))
  }

  claim result is :kept or @is_same_in(old self, zone)

  stride = @stride(place.zone) else return :above_mark
  edit class = @classes[stride - 1]
  if (place.unit & (stride - 1)) != 0 { return :bad }
  if place.unit >= @notes[place.zone].mark() {
    // A free of the run can't wait, or it could take away a block that's carved there.
    return if place.zone == class.run_zone and place.unit < class.run_end {
      :bad
    } else {
      :above_mark
    }
  }

  if @tails.follow(place) { return :has_tail }
  match class.spares.add(place) {
    :added => {}
    :duplicate => return :bad
    :no_room => return :no_room(stride)
  }

  @unsent.add(place.zone)
  @with_frees.add(place.zone)
  :kept
}

// Where a mark should be lowered to, when this size has no room for another spare.
pub fn Slabs.first_to_shed(self, stride: Stride) -> Place {
  proved require @is_full(stride)
  claim @has_spare(result.zone, result.unit)

  @classes[stride - 1].spares.first_to_shed()
}

// Forgets the spares and tails from this unit on. The slab has to have been swept since it last
// changed.
pub fn Slabs.lower_mark(edit self, zone: ZoneNumber, unit: Units) {
  proved require not @unsent.has(zone)
    and (@size_in(zone) == 0 or is_multiple(unit, @size_in(zone)))
  claim @changed_only(old self, zone) and @size_in(zone) == (old self).size_in(zone)
  claim @mark_in(zone) == min((old self).mark_in(zone), unit) and @run_end(zone) == 0
  claim every at: Int {
    @has_spare(zone, at) == ((old self).has_spare(zone, at) and at < unit)
      and @has_tail(zone, at) == ((old self).has_tail(zone, at) and at < unit)
  }

  stride = @stride(zone) else return
  edit class = @classes[stride - 1]
  class.spares.remove(zone, unit, max_units)
  @tails.remove(zone, unit)
  @notes[zone] = Note.of_mark(min(@notes[zone].mark(), unit))
  if class.run_zone == zone { class.run_end = 0 }
}

// Tells a slab of its next hole, in a sweep. If the hole can be listed, the mark moves past it.
// Otherwise this returns false, and mustn't be told of the holes after it.
pub fn Slabs.raise_mark(
  edit self,
  zone: ZoneNumber,
  stride: Stride,
  from: Units,
  to: Units,
) -> Bool {
  proved require @size_in(zone) == stride and from <= to
  claim @changed_only(old self, zone) and @has_risen(old self, zone, from, to)
  claim if result { @mark_in(zone) + stride > to }

  edit class = @classes[stride - 1]
  edit note = @notes[zone]
  note = Note.of_mark(max(note.mark(), from.round_down(stride)))
  if class.run_zone == zone { class.run_end = 0 }
  if note.mark() < from < to {
    if not @tails.add(zone, from) { return false }
    note = Note.of_mark(from + 1)
  }

  if to - note.mark() >= long_hole * stride {
    (class.run_zone, class.run_end) = (u8(zone), u16(to))
    return false
  }

  var mark = u16(note.mark())
  is_listed = list_spares(edit class.spares, zone, stride, edit mark, to)
  note = Note.of_mark(mark)
  is_listed
}

// Returns false if it runs short of room before the mark reaches `to`.
inline fn list_spares(
  edit spares: Spares,
  zone: ZoneNumber,
  stride: Stride,
  edit mark: u16,
  to: Units,
) -> Bool {
  spec start = old mark
  proved require is_multiple(mark, stride) and spares.has_none(zone, mark, max_units + 1)
  claim is_multiple(mark, stride)
    and start <= mark <= max(start, to)
    and result == (mark + stride > to)
  claim spares.is_same_outside(old spares, zone, start, mark)
  claim every unit in start..mark { spares.has(zone, unit) == is_multiple(unit, stride) }

  while mark + stride <= to {
    if not spares.is_low() { return false }
    _ = spares.add(Place { zone, unit: mark })
    mark += u16(stride)
  }

  true
}

// Whether the page is wholly below its slab's mark, and so needn't be read.
pub fn Slabs.covers(self, zone: ZoneNumber, site: Site) -> Bool {
  claim result == (@size_in(zone) > 0 and @mark_in(zone) + @size_in(zone) > site.end())

  stride = @stride(zone) else return false
  @mark(zone) + stride > site.first_unit + site.units
}

// Replaces what the page says about the units below the mark.
pub fn Slabs.put_headers(self, zone: ZoneNumber, stride: Stride, edit page: Page) {
  spec site = old page.site
  proved require @size_in(zone) == stride and site.first_unit % 2 == 0 and site.end() <= max_units
  claim every unit in site.first_unit..site.end() {
    page.header(unit) == @overlay(zone, unit, (old page).header(unit))
  }

  (first, mark) = (Int(page.site.first_unit), @mark(zone))
  page.fill(stride, page.edge(mark))
  if 0 <= mark - first < page.site.units { page.start_hole(mark - first) }
  @tails.put_headers(zone, edit page)
  @classes[stride - 1].spares.free_in(zone, edit page)
}

// Whether the slab's bound says that it was full at its last sweep, and each free since then has
// been used again.
pub fn Slabs.is_still_full(self, zone: ZoneNumber, bound: u16) -> Bool {
  claim if result {
    bound < @size_in(zone)
      and @has_no_tails(zone)
      and every unit: Int { not @has_spare(zone, unit) }
  }

  stride = @stride(zone) else return false
  bound < stride
    and not @classes[stride - 1].spares.has_any_in(zone)
    and not @tails.has_any_in(zone)
}

pub fn Slabs.set_swept(edit self, zone: ZoneNumber) {
  claim @changed_only(old self, zone) and @has_same_holes(old self, zone)
  claim not @unsent.has(zone) and not @with_frees.has(zone)

  @unsent.remove(zone)
  @with_frees.remove(zone)
}
