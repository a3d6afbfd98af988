// A plain account of where the blocks are, and of what the chip's records say. Only proofs use
// this.

import ../lane { Survey }
import ../layout { max_units, max_zones }
import ../positions { is_multiple }
import ../page { Header, Page, Site }
import ./memory { Memory }

pub spec type Ledger { zones: List<Zone> }
pub spec data Zone { blocks: Blocks, headers: Headers }

pub spec fn Ledger.empty() -> Ledger {
  claim every zone: Int { result.zone(zone) == Zone.empty() }

  Ledger { zones: [] }
}

pub spec fn Zone.empty() -> Zone { Zone { blocks: Blocks.empty(), headers: Headers.blank() } }

pub spec fn Ledger.zone(self, number: Int) -> Zone {
  opaque

  @zones.get(number) else Zone.empty()
}

pub spec fn Ledger.with_zone(self, number: Int, zone: Zone) -> Ledger {
  opaque

  claim every other in 0..max_zones {
    result.zone(other) == if other == number { zone } else { @zone(other) }
  }

  Ledger {
    zones: range_list(0, max_zones).map(other => if other == number { zone } else { @zone(other) }),
  }
}

pub spec fn Ledger.with_blocks(self, number: Int, blocks: Blocks) -> Ledger {
  @with_zone(number, Zone { blocks, headers: @zone(number).headers })
}

pub spec fn Ledger.with_headers(self, number: Int, headers: Headers) -> Ledger {
  @with_zone(number, Zone { blocks: @zone(number).blocks, headers })
}

// A zone's blocks. One whose free is waiting in the queue is still among them.
pub spec type Blocks { owners: List<Int> }

pub const nobody = -1

// Where the block that has this unit starts, or `nobody` if it's free.
pub spec fn Blocks.owner(self, unit: Int) -> Int {
  opaque

  claim result == nobody or 0 <= unit < max_units

  if 0 <= unit < min(@owners.size, max_units) { @owners[unit] } else { nobody }
}

pub spec fn Blocks.empty() -> Blocks {
  opaque

  claim every unit: Int { result.owner(unit) == nobody }

  Blocks { owners: [] }
}

pub spec fn Blocks.with_block(self, start: Int, units: Int) -> Blocks {
  opaque

  claim every unit: Int {
    result.owner(unit)
      == if max(start, 0) <= unit < min(start + units, max_units) { start } else { @owner(unit) }
  }

  Blocks {
    owners: range_list(0, max_units)
      .map(unit => if start <= unit < start + units { start } else { @owner(unit) }),
  }
}

pub spec fn Blocks.without(self, start: Int) -> Blocks {
  opaque

  claim every unit: Int {
    result.owner(unit) == if @owner(unit) == start { nobody } else { @owner(unit) }
  }

  Blocks {
    owners: range_list(0, max_units)
      .map(unit => if @owner(unit) == start { nobody } else { @owner(unit) }),
  }
}

// Leaves out this unit, and the rest of its block.
pub spec fn Blocks.shortened_to(self, end: Int) -> Blocks {
  opaque

  claim every unit: Int {
    result.owner(unit)
      == if unit >= end and @owner(unit) == @owner(end) { nobody } else { @owner(unit) }
  }

  Blocks {
    owners: range_list(0, max_units)
      .map(unit => if unit >= end and @owner(unit) == @owner(end) { nobody } else { @owner(unit) }),
  }
}

// Leaves out the blocks whose headers have been changed to holes.
pub spec fn Blocks.without_freed(self, before: Page, after: Page) -> Blocks {
  opaque

  claim every unit: Int {
    result.owner(unit) == if was_freed(before, after, @owner(unit)) { nobody } else { @owner(unit) }
  }

  Blocks {
    owners: range_list(0, max_units)
      .map(unit => if was_freed(before, after, @owner(unit)) { nobody } else { @owner(unit) }),
  }
}

pub spec fn was_freed(before: Page, after: Page, unit: Int) -> Bool {
  before.header(unit) is :block and after.header(unit) is :hole
}

// Each block is one run of units, inside the zone.
pub spec fn Blocks.is_well_formed(self, zone_units: Int) -> Bool {
  opaque

  (every unit: Int {
    @owner(unit) == nobody
      or (0 <= @owner(unit) <= unit < zone_units and @owner(@owner(unit)) == @owner(unit))
  })
    and every unit: Int {
      every inside: Int {
        not 0 <= @owner(unit) <= inside <= unit or @owner(inside) == @owner(unit)
      }
    }
}

pub spec fn Blocks.is_free(self, from: Int, to: Int) -> Bool {
  every unit: Int { not from <= unit < to or @owner(unit) == nobody }
}

pub spec fn Blocks.is_used(self, from: Int, to: Int) -> Bool {
  every unit: Int { not from <= unit < to or @owner(unit) != nobody }
}

// Whether no run of free units in `from..to` is longer than `bound`.
pub spec fn Blocks.holes_fit(self, from: Int, to: Int, bound: Int) -> Bool {
  opaque

  every start in from..=to {
    every end in start..=to { not @is_free(start, end) or end - start <= bound }
  }
}

// Whether each block starts at a multiple of this size, and has it unless it has been shrunk.
pub spec fn Blocks.is_slab(self, stride: Int, zone_units: Int) -> Bool {
  every unit in 0..zone_units {
    if is_multiple(unit, stride) {
      @owner(unit) == nobody or (@owner(unit) == unit and unit + stride <= zone_units)
    } else {
      @owner(unit) == @owner(unit - 1) or @owner(unit) == nobody
    }
  }
}

// Whether a record could say this of the unit. A hole has a header at its start, and may have more.
pub spec fn Blocks.allows(self, unit: Int, header: Header) -> Bool {
  match header {
    :block => @owner(unit) == unit
    :hole => @owner(unit) == nobody
    :absent => unit > 0 and @owner(unit) == @owner(unit - 1)
  }
}

pub spec fn Blocks.match_headers(self, headers: Headers, from: Int, to: Int) -> Bool {
  every unit: Int { not from <= unit < to or @allows(unit, headers.at(unit)) }
}

pub spec fn Blocks.match_page(self, page: Page) -> Bool {
  every unit: Int {
    not page.site.first_unit <= unit < page.site.end() or @allows(unit, page.header(unit))
  }
}

pub spec fn Blocks.has_holes_of(self, survey: Survey) -> Bool {
  every unit: Int { not survey.offers(unit) or @owner(unit) == nobody }
}

// Whether the survey has only real holes below `end`, and has seen the largest there.
pub spec fn Blocks.is_surveyed(self, survey: Survey, end: Int) -> Bool {
  @holes_fit(0, end, survey.largest)
    and @has_holes_of(survey)
    and every unit: Int { unit < end or not survey.offers(unit) }
}

// What a zone's records said when they were last written.
pub spec type Headers { list: List<Header> }

pub spec fn Headers.at(self, unit: Int) -> Header {
  opaque

  @list.get(unit) else :absent
}

pub spec fn Headers.blank() -> Headers {
  opaque

  claim every unit: Int {
    result.at(unit) == if unit == 0 { Header.hole } else { :absent }
  }

  Headers { list: [:hole] }
}

pub spec fn Headers.with_page(self, page: Page) -> Headers {
  opaque

  claim every unit in 0..max_units {
    result.at(unit)
      == if page.site.first_unit <= unit < page.site.end() { page.header(unit) } else { @at(unit) }
  }

  Headers {
    list: range_list(0, max_units).map(unit => if page.site.first_unit <= unit < page.site.end() {
      page.header(unit)
    } else {
      @at(unit)
    }),
  }
}

// Whether the chip has a record of these headers for the page.
pub spec fn Headers.is_stored(self, site: Site, memory: Memory) -> Bool {
  opaque

  any page: Page {
    page.site == site and page.is_stored_in(memory) and @are_on(page)
  }
}

pub spec fn Headers.are_on(self, page: Page) -> Bool {
  every unit in page.site.first_unit..page.site.end() { page.header(unit) == @at(unit) }
}

// A record stays as it is while other bytes and other headers change.
pub proof fn still_stored(before: Headers, after: Headers, site: Site, was: Memory, now: Memory) {
  require before.is_stored(site, was)
  require now.keeps(was, site.address, site.address + page.room_for(site.units))
  require every unit in site.first_unit..site.end() { before.at(unit) == after.at(unit) }
  claim after.is_stored(site, now)
}

// And a copy of it has the same headers.
pub proof fn stored_again(headers: Headers, from: Site, to: Site, was: Memory, now: Memory) {
  require headers.is_stored(from, was)
    and from.first_unit == to.first_unit
    and from.units == to.units
  require every page: Page {
    not (page.site == from and page.is_stored_in(was)) or page.moved_to(to).is_stored_in(now)
  }

  claim headers.is_stored(to, now)
}

pub proof fn block_added(before: Blocks, zone_units: Int, start: Int, units: Int) {
  require before.is_well_formed(zone_units) and before.is_free(start, start + units)
  require 0 <= start and units >= 1 and start + units <= zone_units <= max_units

  spec after = before.with_block(start, units)
  claim after.is_well_formed(zone_units)
  claim every unit: Int {
    every header: Header {
      not before.allows(unit, header) or after.allows(unit, header.carved(unit, start, units))
    }
  }
}

// A shrink only changes one header.
pub proof fn block_was_shortened(before: Blocks, zone_units: Int, end: Int) {
  require before.is_well_formed(zone_units) and 0 <= before.owner(end) < end

  spec after = before.shortened_to(end)
  claim after.is_well_formed(zone_units) and after.allows(end, :hole)
  claim every unit: Int {
    every header: Header {
      unit == end or not before.allows(unit, header) or after.allows(unit, header)
    }
  }
}

// A block lasts until the next header of either kind.
pub proof fn extent_is_one_block(blocks: Blocks, page: Page, from: Int, to: Int) {
  require blocks.match_page(page) and page.site.first_unit <= from <= to <= page.site.end()
  require page.lacks(:block, from, to) and page.lacks(:hole, from, to)
  claim every unit: Int {
    not from <= unit < to or blocks.owner(unit) == blocks.owner(from - 1)
  }

  prove every unit in from..to { blocks.owner(unit) == blocks.owner(from - 1) }
}

pub proof fn fewer_holes(
  before: Blocks,
  after: Blocks,
  from: Int,
  to: Int,
  bound: Int,
  start: Int,
) {
  require before.holes_fit(from, to, bound) and from <= start
  require every unit in start..to { after.owner(unit) != nobody or before.owner(unit) == nobody }
  claim after.holes_fit(start, to, bound)
}

// A hole lasts until the next block's header.
pub proof fn hole_runs_on(blocks: Blocks, page: Page, from: Int, to: Int) {
  require blocks.match_page(page) and page.lacks(:block, from, to) and to <= page.site.end()
  require blocks.is_free(from, max(from + 1, page.site.first_unit))
  claim blocks.is_free(from, to)

  prove every unit in from..to { blocks.owner(unit) == nobody }
}

// And blocks last until the next hole's.
pub proof fn block_runs_on(blocks: Blocks, page: Page, from: Int, to: Int) {
  require blocks.match_page(page)
    and page.lacks(:hole, from, to)
    and page.site.first_unit <= from
    and to <= page.site.end()
  require from == 0 or blocks.owner(from - 1) != nobody or page.header(from) is :block
  claim blocks.is_used(from, to)

  prove every unit in from..to { blocks.owner(unit) != nobody }
}

pub proof fn page_shows_holes(blocks: Blocks, page: Page) {
  require blocks.match_page(page)
  claim every unit: Int { not page.has_free(unit) or blocks.owner(unit) == nobody }

  prove every unit in page.site.first_unit..page.site.end() {
    page.extent(unit) is not :hole or blocks.owner(unit) == nobody
  }
}

pub proof fn joined_page_fits(blocks: Blocks, before: Page, after: Page) {
  require blocks.match_page(before) and after.site == before.site and after.has_joined_holes(before)
  claim blocks.match_page(after)

  page_shows_holes(blocks, before)
}

pub proof fn blocks_add_no_hole(blocks: Blocks, from: Int, to: Int, bound: Int) {
  require 0 <= from <= to <= max_units
    and bound >= 0
    and blocks.holes_fit(0, from, bound)
    and blocks.is_used(from, to)
  claim blocks.holes_fit(0, to, bound)

  prove every start in 0..=to {
    every end in start..=to {
      start == end or end <= from or blocks.owner(end - 1) != nobody
    }
  }
}

// Takes in the hole `from..to`, and whatever follows it up to `end`.
pub proof fn one_more_hole(
  blocks: Blocks,
  from: Int,
  to: Int,
  end: Int,
  old_bound: Int,
  bound: Int,
) {
  require 0 <= from <= to <= end <= max_units
    and blocks.holes_fit(0, from, old_bound)
    and bound >= max(old_bound, to - from)
  require (from == 0 or blocks.owner(from - 1) != nobody) and blocks.is_used(to, end)
  claim blocks.holes_fit(0, end, bound)

  blocks_add_no_hole(blocks, to, end, bound)
}

// Where the run of free units that ends at this one starts.
spec fn Blocks.hole_start(self, end: Int) -> Int {
  decreases end
  claim min(end, 0) <= result <= end
    and @is_free(result, end)
    and (result <= 0 or @owner(result - 1) != nobody)

  if end > 0 and @owner(end - 1) == nobody { @hole_start(end - 1) } else { end }
}

// A run that wasn't free before has a block in it that was freed, whose hole was measured.
pub proof fn new_hole_fits(
  before: Blocks,
  was: Page,
  page: Page,
  zone_units: Int,
  bound: Int,
  start: Int,
  end: Int,
) {
  spec after = before.without_freed(was, page)

  require before.is_well_formed(zone_units)
    and after.match_page(page)
    and page.bounds_new_holes(was, bound)
  require 0 <= start <= end and after.is_free(start, end) and not before.is_free(start, end)

  claim end - start <= bound

  blocks = before.without_freed(was, page)
  from = blocks.hole_start(start)
  prove every unit in start..end { before.owner(unit) == nobody or end - start <= bound } by {
    if before.owner(unit) != nobody {
      freed = before.owner(unit)
      prove was_freed(was, page, freed) and page.bounds_hole(freed, bound)
      prove from <= freed and page.lacks(:block, from, end)
      prove from > page.site.first_unit and end < page.site.end()
    }
  }
}
