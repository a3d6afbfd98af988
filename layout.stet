// Divides a region of the chip into equal zones. All the header tables come first, and then the
// memory for blocks, so a caller who runs off the end of a block doesn't hit a header.
//
//     | table 0 | table 1 | … | zone 0's units | zone 1's units | … |

import ./bus { Address }
import ./header { Slot, Units, first_unit_slot, max_slots, max_units, slot_bytes }

pub const max_zones = 64

// Tables are read a line at a time. Each is padded to whole lines, so no line is in two zones.
pub const line_bytes = 64

pub type ZoneCount = Int where 1 <= it <= max_zones
pub type ZoneNumber = Int where 0 <= it < max_zones
pub type UnitBytes = Int where 1 <= it < 1 << 32

pub type LayoutError = zones_too_small | zones_too_large | past_last_address

LayoutError is Shown {
  fn text(self) -> Text {
    match self {
      :zones_too_small => "a zone has no room for a block: use fewer zones or a smaller unit"
      :zones_too_large => "a zone has over {max_units} units: use more zones or a larger unit"
      :past_last_address => "the region goes past the last 32-bit address"
    }
  }
}

pub type Layout {
  pub readonly zones: ZoneCount,
  pub readonly unit: UnitBytes,
  pub readonly zone_units: Units,
  pub readonly tables_start: Address,
  pub readonly table_bytes: Address,
  pub readonly blocks_start: Address,
}
  where zone_units >= 1
    and table_bytes == padded_bytes(first_unit_slot + zone_units)
    and tables_start + zones * table_bytes <= blocks_start
    and blocks_start + zones * zone_units * unit <= 1 << 32

// A zone's header table. Its slots are numbered from 0 up to, but not including, `end`.
pub data Table { start: Address, end: Int }
  where first_unit_slot < end <= max_slots and start + padded_bytes(end) < 1 << 32

// Whether all of these bytes are in the table or its padding.
pub spec fn Table.holds(self, address: Int, size: Int) -> Bool {
  @start <= address and address + size <= @start + padded_bytes(@end)
}

// Where a block's header is.
pub data Place { zone: ZoneNumber, slot: Slot }

pub fn Layout.new(start: Address, size: Size, unit: UnitBytes, zones: ZoneCount) -> Layout {
  claim if succeeds {
    result.tables_start == start and result.blocks_end() <= start + size
  }

  if size > (1 << 32) - start { fail LayoutError.past_last_address }

  // This leaves room to align the first block, and for each table's list heads and padding.
  share = (size - (unit - 1)) / zones - first_unit_slot * slot_bytes - (line_bytes - slot_bytes)
  zone_units = share / (unit + slot_bytes)
  if zone_units < 1 { fail LayoutError.zones_too_small }
  if zone_units > max_units { fail LayoutError.zones_too_large }

  table_bytes = padded_bytes(first_unit_slot + zone_units)
  blocks_start = (start + zones * table_bytes).round_up(unit)
  Layout { zones, unit, zone_units, tables_start: start, table_bytes, blocks_start }
}

fn padded_bytes(slots: Int) -> Int {
  require 0 <= slots <= max_slots

  (slots * slot_bytes).round_up(line_bytes)
}

pub fn Layout.table(self, zone: ZoneNumber) -> Table {
  require zone < @zones

  Table { start: @tables_start + zone * @table_bytes, end: first_unit_slot + @zone_units }
}

// An empty block takes a unit too, so that it has an address of its own.
pub fn Layout.units_for(self, bytes: Size) -> Int { max(bytes.ceil_div(@unit), 1) }

// Whether a block could start there.
pub fn Layout.has(self, place: Place) -> Bool {
  place.zone < @zones and first_unit_slot <= place.slot < first_unit_slot + @zone_units
}

pub fn Layout.address_of(self, place: Place) -> Address {
  require @has(place)

  @blocks_start + (place.zone * @zone_units + place.slot - first_unit_slot) * @unit
}

// Returns none if no block could start at the address.
pub fn Layout.place_of(self, address: Address) -> Place? {
  claim if result is some(place) { @has(place) and @address_of(place) == address }

  offset = address - @blocks_start
  if offset < 0 or offset % @unit != 0 { return none }
  index = offset / @unit
  zone = index / @zone_units
  if zone >= @zones { return none }
  Place { zone, slot: first_unit_slot + index % @zone_units }
}

spec fn Layout.blocks_end(self) -> Int { @blocks_start + @zones * @zone_units * @unit }

// Whether all of these bytes come after the tables, and before the end of the last zone.
pub spec fn Layout.is_block_memory(self, address: Int, size: Int) -> Bool {
  @blocks_start <= address and address + size <= @blocks_end()
}
