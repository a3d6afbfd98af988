// Carves blocks from a few of one zone's holes, with no transfers. The new headers wait here until
// the zone is next swept, and then go out together.

import ./keys { Keys }
import ./layout { Layout, Place, Units, ZoneNumber }
import ./page { Page, Site }

const hole_count = 8

// The room for new headers, in bytes. Most take one.
const header_bytes = 102

// Blocks have been carved from `start..next`, and `next..end` is still free.
type Hole { start: u16, next: u16, end: u16 } where start <= next <= end

fn Hole.room(self) -> Int { Int(@end) - @next }

// What a sweep has found. `holes` are the largest, in order of size, if they were asked for.
pub type Survey {
  holes: [Hole; hole_count],
  wants_holes: Bool,
  pub readonly largest: Units = 0,
  pub readonly free_units: Int = 0,
}

pub fn Survey.new(wants_holes: Bool) -> Survey {
  Survey { holes: [Hole { start: 0, next: 0, end: 0 }; hole_count], wants_holes }
}

pub fn Survey.add(edit self, from: Units, to: Units) {
  require from <= to

  @largest = max(@largest, to - from)
  @free_units += to - from
  if not @wants_holes or to - from <= @holes[hole_count - 1].room() { return }
  var at = hole_count - 1
  while at > 0 and @holes[at - 1].room() < to - from {
    @holes[at] = @holes[at - 1]
    at -= 1
  }

  @holes[at] = Hole { start: u16(from), next: u16(from), end: u16(to) }
}

// Adds a page's holes, as far as they're in the page.
pub fn Survey.add_page(edit self, page: Page) {
  var next = page.hole_from(0)
  while next is some(from) {
    to = page.block_from(from) else (page.site.first_unit + page.site.units)
    @add(from, to)
    next = page.hole_from(to)
  }
}

pub type Lane { pub readonly zone: u8, holes: [Hole; hole_count], blocks: Keys<header_bytes> }
  where zone < layout.max_zones

pub fn Lane.new(zone: ZoneNumber, survey: Survey) -> Lane {
  Lane { zone: u8(zone), holes: survey.holes, blocks: Keys.new() }
}

pub spec fn Lane.is_within(self, plan: Layout) -> Bool {
  @zone < plan.zones and every hole in @holes { hole.end <= plan.zone_units }
}

pub fn Lane.has_unsent(self) -> Bool { not @blocks.is_empty() }

pub fn Lane.has_unsent_in(self, zone: ZoneNumber) -> Bool { @zone == zone and @has_unsent() }

// Whether `mark_blocks` has anything to do in this page.
pub fn Lane.has_changed(self, site: Site) -> Bool {
  @holes.any(
    hole => hole.start < hole.next
      and hole.start < site.first_unit + site.units
      and site.first_unit <= hole.next
  )
}

pub fn Lane.set_sent(edit self) {
  @blocks = Keys.new()
  for edit hole in @holes { hole.start = hole.next }
}

pub fn Lane.largest(self) -> Int {
  var largest = 0
  for hole in @holes { largest = max(largest, hole.room()) }
  largest
}

// Whether this is in one of the holes.
pub fn Lane.offers(self, place: Place) -> Bool {
  place.zone == @zone and @holes.any(hole => hole.next <= place.unit < hole.end)
}

// Returns none if no hole fits, or if there's no room for another header.
pub fn Lane.carve(edit self, units: Int) -> Place? {
  require units >= 1

  if not @blocks.has_room() { return none }
  edit hole = @holes.last_where(hole => hole.room() >= units) else return none
  unit = hole.next
  hole.next += u16(units)
  _ = @blocks.add(unit)
  Place { zone: @zone, unit }
}

// Adds the new headers that belong in this page.
pub fn Lane.mark_blocks(self, edit page: Page) {
  first = Int(page.site.first_unit)
  for hole in @holes {
    if hole.start == hole.next { continue }
    page.join(page.edge(hole.start), page.edge(hole.next))
    if 0 <= hole.next - first < page.site.units { page.start_hole(hole.next - first) }
  }

  @blocks.each(first, first + page.site.units, unit => page.start_block(unit - first))
}
