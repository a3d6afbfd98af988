// Carves blocks from a few of one zone's holes, with no transfers. The new headers wait here until
// the zone is next swept, and then go out together.

must only panic explicitly

import ./keys { Keys }
import ./layout { Layout, Place, Units, ZoneNumber, max_units }
import ./positions { Damaged, number_at }
import ./page { Header, Page, Site, extent_runs_on }

const hole_count = 8

// The room for new headers, in bytes. Most take one.
const header_bytes = 94

// A save keeps the lane's zone, and where each hole starts and ends.
pub const stored_bytes = 1 + 4 * hole_count

// Blocks have been carved from `start..next`, and `next..end` is still free.
type Hole { start: u16, next: u16, end: u16 } where start <= next <= end <= max_units

fn Hole.room(self) -> Int { Int(@end) - @next }

spec fn are_apart(holes: [Hole]) -> Bool {
  every j in 0..holes.size {
    every i in 0..j {
      holes[i].end <= holes[j].start or holes[j].end <= holes[i].start
    }
  }
}

// What a sweep has found. `holes` are the largest, in order of size, if they were asked for.
pub type Survey {
  holes: [Hole; hole_count],
  pub readonly wants_holes: Bool,
  pub readonly largest: Units = 0,
  pub readonly free_units: Int = 0,
}
  claim are_apart(@holes) and every hole in @holes { hole.start == hole.next }
  claim every i in 1..hole_count { @holes[i - 1].room() >= @holes[i].room() }
  claim @holes[0].room() == if @wants_holes { @largest } else { 0 }

// Whether this is in one of the holes.
pub spec fn Survey.offers(self, unit: Int) -> Bool {
  opaque

  any hole in @holes { hole.next <= unit < hole.end }
}

// Whether all that it has found comes before this unit.
pub spec fn Survey.is_before(self, unit: Int) -> Bool {
  0 <= @free_units <= unit and @largest <= unit and every hole in @holes { hole.end <= unit }
}

pub fn Survey.new(wants_holes: Bool) -> Survey {
  claim result.wants_holes == wants_holes and result.is_before(0)
  claim every unit: Int { not result.offers(unit) }

  Survey { holes: [Hole { start: 0, next: 0, end: 0 }; hole_count], wants_holes }
}

pub fn Survey.add(edit self, from: Units, to: Units) {
  require from <= to
  proved require @is_before(from)
  claim @is_before(to) and @largest == max(old @largest, to - from)
  claim every unit: Int {
    not @offers(unit) or (old self).offers(unit) or from <= unit < to
  }

  @largest = max(@largest, to - from)
  @free_units += to - from
  if not @wants_holes or to - from <= @holes[hole_count - 1].room() { return }
  var at = hole_count - 1
  while at > 0 and @holes[at - 1].room() < to - from {
    invariant 0 <= at < hole_count and (old @holes)[at].room() < to - from
    invariant every i in 0..hole_count {
      @holes[i] == (old @holes)[if i > at { i - 1 } else { i }]
    }

    @holes[at] = @holes[at - 1]
    at -= 1
  }

  @holes[at] = Hole { start: u16(from), next: u16(from), end: u16(to) }
}

// Adds a page's holes, as far as they're in the page.
pub fn Survey.add_page(edit self, page: Page) {
  proved require @is_before(0) and page.site.end() <= max_units
  claim @is_before(page.site.end())
  claim every unit: Int { not @offers(unit) or page.has_free(unit) }

  var next = page.hole_from(0)
  while next is some(from) {
    invariant if next is some(unit) { page.header(unit) is :hole }
    decreases page.site.end() - (next else page.site.end())

    to = page.block_from(from) else (page.site.first_unit + page.site.units)
    proof extent_runs_on(page, from, to)
    @add(from, to)
    next = page.hole_from(to)
  }
}

pub type Lane { pub readonly zone: u8, holes: [Hole; hole_count], blocks: Keys<header_bytes> }
  where zone < layout.max_zones
  claim are_apart(@holes)
  claim every hole in @holes { hole.start == hole.next or @blocks.has(hole.start) }
  claim every unit: Int {
    not @blocks.has(unit) or has_carved(@holes, hole_count, unit)
  }

// These two are about the first `count` holes.
spec fn has_carved(holes: [Hole], count: Int, unit: Int) -> Bool {
  any i in 0..min(count, holes.size) { holes[i].start <= unit < holes[i].next }
}

spec fn has_stopped_at(holes: [Hole], count: Int, unit: Int) -> Bool {
  any i in 0..min(count, holes.size) { holes[i].start < holes[i].next and holes[i].next == unit }
}

// What a unit of the lane's zone will have in place of this header, once the new ones are sent.
pub spec fn Lane.overlay(self, unit: Int, header: Header) -> Header {
  opaque

  claim @has_unsent() or result == header

  if @blocks.has(unit) { :block } else { @joined(hole_count, unit, header) }
}

spec fn Lane.joined(self, count: Int, unit: Int, header: Header) -> Header {
  if has_carved(@holes, count, unit) { return :absent }
  if has_stopped_at(@holes, count, unit) { header.or_hole() } else { header }
}

// Whether this unit of the lane's zone is in one of the holes.
pub spec fn Lane.has_free(self, unit: Int) -> Bool {
  opaque

  any hole in @holes { hole.next <= unit < hole.end }
}

pub fn Lane.new(zone: ZoneNumber, survey: Survey) -> Lane {
  claim result.zone == zone and not result.has_unsent() and result.has_room()
  claim if survey.wants_holes and survey.largest > 0 { result.fits(survey.largest) }
  claim every unit: Int { result.has_free(unit) == survey.offers(unit) }
  claim every plan: Layout {
    if zone < plan.zones and survey.is_before(plan.zone_units) { result.is_within(plan) }
  }

  Lane { zone: u8(zone), holes: survey.holes, blocks: Keys.new() }
}

// The new headers are left out, so they have to have been sent.
pub fn Lane.stored(self) -> [u8; stored_bytes] {
  claim @is_stored_as(result)

  var bytes = [u8(0); stored_bytes]
  bytes[0] = @zone
  for n, hole in @holes {
    bytes.store_le16(1 + 4 * n, hole.next)
    bytes.store_le16(3 + 4 * n, hole.end)
  }

  bytes
}

pub spec fn Lane.is_stored_as(self, bytes: [u8]) -> Bool {
  bytes.size == stored_bytes and bytes[0] == @zone and every n in 0..hole_count {
    number_at(bytes, 1 + 4 * n) == @holes[n].next and number_at(bytes, 3 + 4 * n) == @holes[n].end
  }
}

pub spec fn Lane.is_like(self, other: Lane) -> Bool {
  @zone == other.zone and every unit: Int { @has_free(unit) == other.has_free(unit) }
}

// This fails if no lane in the layout would be stored like that.
pub fn Lane.load(bytes: [u8], plan: Layout) -> Lane fails Damaged {
  require bytes.size == stored_bytes
  claim if succeeds { result.is_within(plan) and not result.has_unsent() }
  claim every saved: Lane {
    if succeeds and saved.is_stored_as(bytes) { result.is_like(saved) }
  }

  if bytes[0] >= plan.zones { fail Damaged {} }
  var holes = [Hole { start: 0, next: 0, end: 0 }; hole_count]
  for n in 0..hole_count {
    (next, end) = (bytes.load_le16(1 + 4 * n), bytes.load_le16(3 + 4 * n))
    if not next <= end <= plan.zone_units { fail Damaged {} }
    if holes[..n].any(other => next < other.end and other.start < end) { fail Damaged {} }
    holes[n] = Hole { start: next, next, end }
  }

  Lane { zone: bytes[0], holes, blocks: Keys.new() }
}

pub spec fn Lane.is_within(self, plan: Layout) -> Bool {
  @zone < plan.zones and every hole in @holes { hole.end <= plan.zone_units }
}

pub spec fn Lane.has_room(self) -> Bool { @blocks.has_room() }

pub spec fn Lane.fits(self, units: Int) -> Bool {
  any hole in @holes { hole.room() >= units }
}

pub fn Lane.has_unsent(self) -> Bool { not @blocks.is_empty() }

pub fn Lane.has_unsent_in(self, zone: ZoneNumber) -> Bool { @zone == zone and @has_unsent() }

// Whether `put_headers` has anything to do in this page.
pub fn Lane.has_changed(self, site: Site) -> Bool {
  claim every unit in site.first_unit..site.end() {
    every header: Header { result or @overlay(unit, header) == header }
  }

  @holes.any(
    hole => hole.start < hole.next
      and hole.start < site.first_unit + site.units
      and site.first_unit <= hole.next
  )
}

pub fn Lane.set_sent(edit self) {
  claim not @has_unsent() and every unit: Int { @has_free(unit) == (old self).has_free(unit) }
  claim every plan: Layout { @is_within(plan) == (old self).is_within(plan) }

  @blocks = Keys.new()
  for edit hole in @holes { hole.start = hole.next }
}

// Leaves each hole with at most so many units to offer.
pub fn Lane.limit(edit self, units: Size) {
  proved require not @has_unsent()
  claim not @has_unsent() and not @fits(units + 1)
  claim every unit: Int { not @has_free(unit) or (old self).has_free(unit) }
  claim every plan: Layout { @is_within(plan) or not (old self).is_within(plan) }

  for edit hole in @holes { hole.end = u16(min(hole.end, hole.next + units)) }
}

pub fn Lane.largest(self) -> Int {
  var largest = 0
  for hole in @holes { largest = max(largest, hole.room()) }
  largest
}

// Whether this is in one of the holes.
pub fn Lane.offers(self, place: Place) -> Bool {
  claim result == (place.zone == @zone and @has_free(place.unit))

  place.zone == @zone and @holes.any(hole => hole.next <= place.unit < hole.end)
}

// Returns none if no hole fits, or if there's no room for another header.
pub fn Lane.carve(edit self, units: Int) -> Place? {
  require units >= 1
  claim (result is not none) == ((old self).has_room() and (old self).fits(units))
  claim if result is some(place) {
    place.zone == @zone and @is_carved_from(old self, place.unit, units)
  } else {
    self == old self
  }

  claim every plan: Layout {
    if (old self).is_within(plan) {
      @is_within(plan) and (result is none or (result?.unit else 0) + units <= plan.zone_units)
    }
  }

  if not @blocks.has_room() { return none }
  at = try @holes.find_last_where(hole => hole.room() >= units)
  unit = @holes[at].next
  @holes[at].next += u16(units)
  _ = @blocks.add(unit)
  prove every other: Int {
    has_carved(@holes, hole_count, other)
      == (has_carved(old @holes, hole_count, other) or unit <= other < unit + units)
  }

  Place { zone: @zone, unit }
}

// Whether this is the lane `before`, with a block taken from one of its holes.
pub spec fn Lane.is_carved_from(self, before: Lane, start: Int, units: Int) -> Bool {
  @has_unsent()
    and (every unit: Int {
      if start <= unit < start + units {
        before.has_free(unit) and not @has_free(unit)
      } else {
        @has_free(unit) == before.has_free(unit)
      }
    })
    and every unit: Int {
      every header: Header {
        @overlay(unit, header) == before.overlay(unit, header).carved(unit, start, units)
      }
    }
}

// Adds the new headers that belong in this page.
pub fn Lane.put_headers(self, edit page: Page) {
  spec site = old page.site
  claim every unit in site.first_unit..site.end() {
    page.header(unit) == @overlay(unit, (old page).header(unit))
  }

  first = Int(page.site.first_unit)
  for done, hole in @holes {
    invariant every unit in first..page.site.end() {
      @blocks.has(unit) or page.header(unit) == @joined(done, unit, (old page).header(unit))
    }

    if hole.start == hole.next { continue }
    page.join(page.edge(hole.start), page.edge(hole.next))
    if 0 <= hole.next - first < page.site.units { page.start_hole(hole.next - first) }
  }

  spec joined = page
  @blocks.each(first, first + page.site.units, next => {
    invariant every unit in first..page.site.end() {
      page.header(unit)
        == if unit > next and @blocks.has(unit) { Header.block } else { joined.header(unit) }
    }

    page.start_block(next - first)
  })
}
