// Carves blocks from a few of one zone's holes, with no transfers. The new headers wait here until
// the zone is next swept, and then go out together.

import ./keys { Keys }
import ./layout { Layout, Place, Units, ZoneNumber }
import ./page { Page }

const hole_count = 8

// The room for new headers, in bytes. Most take one.
const header_bytes = 102

// Blocks have been carved from `start..next`, and `next..end` is still free.
type Hole { start: u16, next: u16, end: u16 } where start <= next <= end

fn Hole.room(self) -> Int { Int(@end) - @next }

// The largest holes that a sweep has found, largest first.
pub type Survey { holes: [Hole; hole_count], pub readonly free_units: Int }

pub fn Survey.new() -> Survey {
  Survey { holes: [Hole { start: 0, next: 0, end: 0 }; hole_count], free_units: 0 }
}

pub fn Survey.largest(self) -> Int { @holes[0].room() }

pub fn Survey.add(edit self, from: Units, to: Units) {
  require from <= to

  @free_units += to - from
  var hole = Hole { start: u16(from), next: u16(from), end: u16(to) }
  if hole.room() <= @holes[hole_count - 1].room() { return }
  for edit kept in @holes {
    if hole.room() > kept.room() { swap(edit kept, edit hole) }
  }
}

pub type Lane { pub readonly zone: u8, holes: [Hole; hole_count], blocks: Keys<header_bytes> }
  where zone < layout.max_zones

pub fn Lane.new(zone: ZoneNumber, survey: Survey) -> Lane {
  Lane { zone: u8(zone), holes: survey.holes, blocks: Keys.new() }
}

pub spec fn Lane.is_within(self, plan: Layout) -> Bool {
  @zone < plan.zones and every hole in @holes { hole.end <= plan.zone_units }
}

pub fn Lane.has_unsent(self) -> Bool { not @blocks.is_empty() }

pub fn Lane.largest(self) -> Int {
  var largest = 0
  for hole in @holes { largest = max(largest, hole.room()) }
  largest
}

// Whether this is in one of the holes.
pub fn Lane.offers(self, place: Place) -> Bool {
  place.zone == @zone and @holes.any(hole => hole.next <= place.unit < hole.end)
}

// Returns none if no hole fits, or if there's no room for another header.
pub fn Lane.carve(edit self, units: Int) -> Place? {
  require units >= 1

  if not @blocks.has_room() { return none }
  edit hole = @holes.last_where(hole => hole.room() >= units) else return none
  unit = hole.next
  hole.next += u16(units)
  _ = @blocks.add(unit)
  Place { zone: @zone, unit }
}

// Adds the new headers that belong in this page.
pub fn Lane.mark_blocks(self, edit page: Page) {
  first = Int(page.site.first_unit)
  for hole in @holes {
    if hole.start == hole.next { continue }
    page.join(page.edge(hole.start), page.edge(hole.next))
    if 0 <= hole.next - first < page.site.units { page.start_hole(hole.next - first) }
  }

  @blocks.each(first, first + page.site.units, unit => page.start_block(unit - first))
}
