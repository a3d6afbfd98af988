// Zones that hold only blocks of one unit, or only blocks of two. These are called slabs.
//
// Such blocks are the most numerous, and in a slab they seldom cost a transfer. Each slab has a
// mark, and all of its holes below that are listed here, as spares. So a free below the mark can be
// checked at once, and the next request of that size takes it back before the chip hears of it.
//
//     | b b b . b b b b . b b | . . b . b . . . . . . . |
//             spares          mark
//
// The lowest spare is always used first. That keeps the holes near the end of the last slab, and
// so keeps the marks high.

import ./layout { Layout, Place, Units, ZoneNumber, max_zones }
import ./marks { Stride }
import ./page { Page }
import ./spares { Spares }
import ./zones { ZoneSet }

pub const largest_units = 2

// A hole of this many blocks is carved from its start, and isn't split into spares.
const long_hole = 32

// The slabs for one size of block.
type Class {
  zones: ZoneSet = ZoneSet(),
  spares: Spares = Spares(),

  // This slab is free from its mark up to `run_end`.
  run_zone: u8 = 0,
  run_end: u16 = 0,

  // The size of the last record that was read, as a guess at the next.
  record_size: u16 = 0,
} where run_zone < max_zones

pub type Slabs {
  classes: [Class; largest_units],

  // A slab's mark. An ordinary zone has none, so its entry holds the size of its record instead.
  marks: [u16; max_zones],

  // These have changed below their marks since their last sweep, and these have had frees there.
  pub readonly unsent: ZoneSet,
  pub readonly with_frees: ZoneSet,

  // These had no room for a block at their last sweep.
  were_full: ZoneSet,
}

// What became of a free.
pub type Verdict = kept | bad | no_room(Stride) | above_mark

pub fn Slabs.new() -> Slabs {
  Slabs {
    classes: [Class {}; largest_units],
    marks: [0; max_zones],
    unsent: ZoneSet(),
    with_frees: ZoneSet(),
    were_full: ZoneSet(),
  }
}

pub spec fn Slabs.is_within(self, plan: Layout) -> Bool {
  @zones().is_within(plan)
    and @unsent.union(@with_frees).without(@zones()).is_empty()
    and @classes[0].zones.without(@classes[1].zones) == @classes[0].zones
    and every stride in 1..=largest_units { @is_class_within(stride, plan) }
}

spec fn Slabs.is_class_within(self, stride: Stride, plan: Layout) -> Bool {
  class = @classes[stride - 1]
  class.run_end <= plan.zone_units
    and (class.run_end == 0 or class.zones.has(class.run_zone))
    and class.spares.is_sound()
    and class.spares.are_within(class.zones, stride, @marks)
    and every zone in 0..max_zones {
      if class.zones.has(zone) {
        @marks[zone] <= plan.zone_units and @marks[zone] % stride == 0
      }
    }
}

pub fn Slabs.zones(self) -> ZoneSet { @classes[0].zones.union(@classes[1].zones) }
pub fn Slabs.zones_of(self, units: Stride) -> ZoneSet { @classes[units - 1].zones }
pub fn Slabs.mark(self, zone: ZoneNumber) -> Int { @marks[zone] }

// The size of a slab's blocks, or none if the zone isn't a slab.
pub fn Slabs.stride(self, zone: ZoneNumber) -> Stride? {
  if not @zones().has(zone) { return none }
  1 + Int(@classes[1].zones.has(zone))
}

// How much of a zone's record to ask for. If that's too little, it costs another transfer.
pub fn Slabs.record_size(self, zone: ZoneNumber) -> Int {
  if @stride(zone) is some(stride) { @classes[stride - 1].record_size } else { @marks[zone] }
}

pub fn Slabs.set_record_size(edit self, zone: ZoneNumber, size: page.RecordSize) {
  if @stride(zone) is some(stride) {
    @classes[stride - 1].record_size = u16(size)
  } else {
    @marks[zone] = u16(size)
  }
}

// Makes a slab of a zone that's one hole.
pub fn Slabs.adopt(edit self, zone: ZoneNumber, stride: Stride, zone_units: Units) {
  edit class = @classes[stride - 1]
  class.zones.add(zone)
  @marks[zone] = 0
  (class.run_zone, class.run_end) = (u8(zone), u16(zone_units))
}

// Makes a slab an ordinary zone again. It has to have been swept since it last changed.
pub fn Slabs.release(edit self, zone: ZoneNumber) {
  stride = @stride(zone) else return
  @lower_mark(zone, 0)
  @marks[zone] = @classes[stride - 1].record_size
  @classes[stride - 1].zones.remove(zone)
  @were_full.remove(zone)
}

pub inline fn Slabs.carve(edit self, stride: Stride) -> Place? {
  edit class = @classes[stride - 1]
  var place = Place { zone: class.run_zone, unit: @marks[class.run_zone] }
  if class.spares.pop() is some(spare) {
    place = spare
  } else if place.unit + stride <= class.run_end {
    @marks[place.zone] += u16(stride)
  } else {
    return none
  }

  @unsent.add(place.zone)
  place
}

pub inline fn Slabs.free(edit self, place: Place) -> Verdict {
  stride = @stride(place.zone) else return :above_mark
  edit class = @classes[stride - 1]
  if (place.unit & (stride - 1)) != 0 { return :bad }
  if place.unit >= @marks[place.zone] {
    // A free of the run can't wait, or it could take away a block that's carved there.
    return if place.zone == class.run_zone and place.unit < class.run_end {
      :bad
    } else {
      :above_mark
    }
  }

  match class.spares.add(place) {
    :added => {}
    :duplicate => return :bad
    :no_room => return :no_room(stride)
  }

  @unsent.add(place.zone)
  @with_frees.add(place.zone)
  :kept
}

// Where a mark should be lowered to, when this size has no room for another spare.
pub fn Slabs.cut(self, stride: Stride) -> Place { @classes[stride - 1].spares.cut() }

// Forgets the spares from this unit on. The slab has to have been swept since it last changed.
pub fn Slabs.lower_mark(edit self, zone: ZoneNumber, unit: Units) {
  stride = @stride(zone) else return
  edit class = @classes[stride - 1]
  class.spares.remove(zone, unit, layout.max_units)
  @marks[zone] = min(@marks[zone], u16(unit))
  if class.run_zone == zone { class.run_end = 0 }
}

// Tells a slab of its next hole, in a sweep. If the hole can be listed, the mark moves past it.
// Otherwise this returns false, and mustn't be told of the holes after it.
pub fn Slabs.raise_mark(
  edit self,
  zone: ZoneNumber,
  stride: Stride,
  from: Units,
  to: Units,
) -> Bool {
  edit class = @classes[stride - 1]
  edit mark = @marks[zone]
  mark = max(mark, u16(from.round_down(stride)))
  if class.run_zone == zone { class.run_end = 0 }
  if to - mark >= long_hole * stride {
    (class.run_zone, class.run_end) = (u8(zone), u16(to))
    return false
  }

  while mark + stride <= to {
    if not class.spares.is_low() { return false }
    _ = class.spares.add(Place { zone, unit: mark })
    mark += u16(stride)
  }

  true
}

// Whether the page is wholly below its slab's mark, and so needn't be read.
pub fn Slabs.covers(self, zone: ZoneNumber, site: page.Site) -> Bool {
  stride = @stride(zone) else return false
  @marks[zone] + stride > site.first_unit + site.units
}

// Replaces what the page says about the units below the mark.
pub fn Slabs.mark_blocks(self, zone: ZoneNumber, stride: Stride, edit page: Page) {
  (first, mark) = (Int(page.site.first_unit), Int(@marks[zone]))
  page.fill(stride, page.edge(mark))
  if 0 <= mark - first < page.site.units { page.start_hole(mark - first) }
  @classes[stride - 1].spares.each(
    zone,
    first,
    first + page.site.units,
    unit => _ = page.free(unit - first),
  )
}

// Whether each free since the slab's last sweep has been used again, so that it's still full.
pub fn Slabs.is_still_full(self, zone: ZoneNumber) -> Bool {
  stride = @stride(zone) else return false
  var has_spares = false
  @classes[stride - 1].spares.each(zone, 0, layout.max_units, _ => has_spares = true)
  @were_full.has(zone) and not has_spares
}

pub fn Slabs.set_swept(edit self, zone: ZoneNumber, largest_hole: Int) {
  @unsent.remove(zone)
  @with_frees.remove(zone)
  @were_full.set(zone, @stride(zone) is some(stride) and largest_hole < stride)
}
