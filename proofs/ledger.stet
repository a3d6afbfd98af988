// A plain account of where the blocks are, and of what the chip's records say. Only proofs use
// this.

import ../layout { max_units, max_zones }
import ../marks { is_multiple }
import ../page { Header, Page, Site, stays_stored }
import ./memory { Memory }

pub spec type Ledger { zones: List<Zone> }
pub spec data Zone { blocks: Blocks, headers: Headers }

pub spec fn Ledger.empty() -> Ledger {
  claim every zone: Int { result.zone(zone) == Zone.empty() }

  Ledger { zones: [] }
}

pub spec fn Zone.empty() -> Zone { Zone { blocks: Blocks.empty(), headers: Headers.blank() } }

pub spec fn Ledger.zone(self, number: Int) -> Zone {
  opaque

  @zones.get(number) else Zone.empty()
}

pub spec fn Ledger.with_zone(self, number: Int, zone: Zone) -> Ledger {
  opaque

  claim every other in 0..max_zones {
    result.zone(other) == if other == number { zone } else { @zone(other) }
  }

  Ledger {
    zones: range_list(0, max_zones).map(other => if other == number { zone } else { @zone(other) }),
  }
}

pub spec fn Ledger.with_blocks(self, number: Int, blocks: Blocks) -> Ledger {
  @with_zone(number, Zone { blocks, headers: @zone(number).headers })
}

pub spec fn Ledger.with_headers(self, number: Int, headers: Headers) -> Ledger {
  @with_zone(number, Zone { blocks: @zone(number).blocks, headers })
}

// A zone's blocks. One whose free is waiting in the queue is still among them.
pub spec type Blocks { owners: List<Int> }

pub const nobody = -1

// Where the block that has this unit starts, or `nobody` if it's free.
pub spec fn Blocks.owner(self, unit: Int) -> Int {
  opaque

  claim result == nobody or 0 <= unit < max_units

  if 0 <= unit < min(@owners.size, max_units) { @owners[unit] } else { nobody }
}

pub spec fn Blocks.empty() -> Blocks {
  opaque

  claim every unit: Int { result.owner(unit) == nobody }

  Blocks { owners: [] }
}

pub spec fn Blocks.with_block(self, start: Int, units: Int) -> Blocks {
  opaque

  claim every unit: Int {
    result.owner(unit)
      == if max(start, 0) <= unit < min(start + units, max_units) { start } else { @owner(unit) }
  }

  Blocks {
    owners: range_list(0, max_units)
      .map(unit => if start <= unit < start + units { start } else { @owner(unit) }),
  }
}

pub spec fn Blocks.without(self, start: Int) -> Blocks {
  opaque

  claim every unit: Int {
    result.owner(unit) == if @owner(unit) == start { nobody } else { @owner(unit) }
  }

  Blocks {
    owners: range_list(0, max_units)
      .map(unit => if @owner(unit) == start { nobody } else { @owner(unit) }),
  }
}

// Each block is one run of units, inside the zone.
pub spec fn Blocks.is_well_formed(self, zone_units: Int) -> Bool {
  opaque

  (every unit: Int {
    @owner(unit) == nobody
      or (0 <= @owner(unit) <= unit < zone_units and @owner(@owner(unit)) == @owner(unit))
  })
    and every unit: Int {
      every inside: Int {
        not 0 <= @owner(unit) <= inside <= unit or @owner(inside) == @owner(unit)
      }
    }
}

pub spec fn Blocks.is_free(self, from: Int, to: Int) -> Bool {
  every unit: Int { not from <= unit < to or @owner(unit) == nobody }
}

pub spec fn Blocks.is_used(self, from: Int, to: Int) -> Bool {
  every unit: Int { not from <= unit < to or @owner(unit) != nobody }
}

// Whether no run of free units in `from..to` is longer than `bound`.
pub spec fn Blocks.holes_fit(self, from: Int, to: Int, bound: Int) -> Bool {
  opaque

  every start in from..=to {
    every end in start..=to { not @is_free(start, end) or end - start <= bound }
  }
}

// Whether each block has this size, and starts at a multiple of it.
pub spec fn Blocks.is_slab(self, stride: Int, zone_units: Int) -> Bool {
  every unit in 0..zone_units {
    if is_multiple(unit, stride) {
      @owner(unit) == nobody or (@owner(unit) == unit and unit + stride <= zone_units)
    } else {
      @owner(unit) == @owner(unit - 1)
    }
  }
}

// Whether a record could say this of the unit. A hole has a header at its start, and may have more.
pub spec fn Blocks.allows(self, unit: Int, header: Header) -> Bool {
  match header {
    :block => @owner(unit) == unit
    :hole => @owner(unit) == nobody
    :absent => unit > 0 and @owner(unit) == @owner(unit - 1)
  }
}

pub spec fn Blocks.match_headers(self, headers: Headers, from: Int, to: Int) -> Bool {
  every unit: Int { not from <= unit < to or @allows(unit, headers.at(unit)) }
}

// What a zone's records said when they were last written.
pub spec type Headers { list: List<Header> }

pub spec fn Headers.at(self, unit: Int) -> Header {
  opaque

  @list.get(unit) else :absent
}

pub spec fn Headers.blank() -> Headers {
  opaque

  claim every unit: Int {
    result.at(unit) == if unit == 0 { Header.hole } else { :absent }
  }

  Headers { list: [:hole] }
}

// Whether the chip has a record of these headers for the page.
pub spec fn Headers.is_stored(self, site: Site, memory: Memory) -> Bool {
  opaque

  any page: Page {
    page.site == site and page.is_stored_in(memory) and @are_on(page)
  }
}

pub spec fn Headers.are_on(self, page: Page) -> Bool {
  every unit in page.site.first_unit..page.site.end() { page.header(unit) == @at(unit) }
}

// A record stays as it is while other bytes and other headers change.
pub proof fn still_stored(
  before: Headers,
  after: Headers,
  site: Site,
  was: Memory,
  now: Memory,
  from: Int,
  to: Int,
) {
  require before.is_stored(site, was) and now.is_same_outside(was, from, to)
  require to <= site.address or site.address + page.room_for(site.units) <= from
  require every unit in site.first_unit..site.end() { before.at(unit) == after.at(unit) }
  claim after.is_stored(site, now)

  prove every stored: Page {
    if stored.site == site and stored.is_stored_in(was) and before.are_on(stored) {
      after.is_stored(site, now)
    }
  } by {
    stays_stored(stored, was, now, from, to)
    prove after.are_on(stored)
  }
}

pub proof fn block_added(before: Blocks, zone_units: Int, start: Int, units: Int) {
  require before.is_well_formed(zone_units) and before.is_free(start, start + units)
  require 0 <= start and units >= 1 and start + units <= zone_units <= max_units

  spec after = before.with_block(start, units)
  claim after.is_well_formed(zone_units)
  claim every unit: Int {
    every header: Header {
      not before.allows(unit, header) or after.allows(unit, header.carved(unit, start, units))
    }
  }

  prove before.owner(start + units) == nobody or before.owner(start + units) == start + units by {
    prove before.owner(start + units - 1) == nobody
  }
}

pub proof fn fewer_holes(
  before: Blocks,
  after: Blocks,
  from: Int,
  to: Int,
  bound: Int,
  start: Int,
) {
  require before.holes_fit(from, to, bound) and from <= start
  require every unit in start..to { after.owner(unit) != nobody or before.owner(unit) == nobody }
  claim after.holes_fit(start, to, bound)

  prove every low in start..=to {
    every high in low..=to { not after.is_free(low, high) or before.is_free(low, high) }
  }
}
