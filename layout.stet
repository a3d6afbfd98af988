// Divides a region of the chip into equal zones. All the tables come first, and then the memory for
// blocks, so a caller who runs off the end of a block doesn't hit a header.
//
//     | directory | table 0 | table 1 | … | zone 0's units | zone 1's units | … |
//
// The directory is for saves. The first half of a zone's table has its records, and the second half
// is for their backups.

import ./bus { Address }
import ./keys { Key }
import ./positions
import ./page { Site, max_record }

pub const max_zones = 64
pub const max_units = 65_517

const small_page_units = 1024
pub const max_pages = max_units / small_page_units + 1

// A table is far larger than its records need. But these sizes decide `largest_block()` and which
// regions are refused, and callers can see both.
const table_bytes_per_unit = 4
const table_alignment = 64

// Each zone gives this much of its table to the directory. The smallest table has 20 bytes left.
pub const directory_bytes_per_zone = 108

pub type ZoneCount = Int where 1 <= it <= max_zones
pub type ZoneNumber = Int where 0 <= it < max_zones
pub type Units = Int where 0 <= it <= max_units
pub type UnitBytes = Int where 1 <= it < 1 << 32

pub type LayoutError = zones_too_small | zones_too_large | past_last_address

LayoutError is Shown {
  fn text(self) -> Text {
    match self {
      :zones_too_small => "a zone has no room for a block: use fewer zones or a smaller unit"
      :zones_too_large => "a zone has over {max_units} units: use more zones or a larger unit"
      :past_last_address => "the region goes past the last 32-bit address"
    }
  }
}

pub type Layout {
  pub readonly unit: u32,
  pub readonly tables_start: u32,
  pub readonly blocks_start: u32,
  pub readonly zone_units: u16,
  pub readonly zones: u8,
}
  where unit >= 1
    and 1 <= zones <= max_zones
    and 1 <= zone_units <= max_units
    and tables_start + zones * table_size(zone_units) <= blocks_start
    and blocks_start + Int(zones) * zone_units * unit <= 1 << 32
  claim @blocks_start % @unit == 0

pub type Half = records | backups

pub fn Half.other(self) -> Half {
  if self is :records { :backups } else { :records }
}

// Where a block starts. `unit` is counted from the start of its zone.
pub data Place { zone: ZoneNumber, unit: Units }

pub fn Layout.new(start: Address, size: Size, unit: UnitBytes, zones: ZoneCount) -> Layout {
  claim if succeeds {
    result.is_made_from(start, size, unit, zones) and 1 <= size <= 1 << 32
  }

  if size > (1 << 32) - start { fail LayoutError.past_last_address }

  // This leaves room to align the first block, and to pad each table.
  share = (size - (unit - 1)) / zones - (2 * table_alignment - table_bytes_per_unit)
  zone_units = share / (unit + table_bytes_per_unit)
  if zone_units < 1 { fail LayoutError.zones_too_small }
  if zone_units > max_units { fail LayoutError.zones_too_large }

  Layout {
    unit: u32(unit),
    tables_start: u32(start),
    blocks_start: u32((start + zones * table_size(zone_units)).round_up(unit)),
    zone_units: u16(zone_units),
    zones: u8(zones),
  }
}

// Whether its tables and its blocks are inside the region, and it has that unit and those zones.
pub spec fn Layout.is_made_from(self, start: Int, size: Int, unit: Int, zones: Int) -> Bool {
  @tables_start == start and @blocks_end() <= start + size and @unit == unit and @zones == zones
}

pub fn Layout.table_bytes(self) -> Int { table_size(@zone_units) - directory_bytes_per_zone }

// Where a zone's table starts. The first comes right after the directory.
pub fn Layout.table_start(self, zone: ZoneNumber) -> Int {
  @tables_start + Int(@zones) * directory_bytes_per_zone + zone * @table_bytes()
}

fn table_size(units: Units) -> Int {
  table_alignment + (units * table_bytes_per_unit).round_up(table_alignment)
}

// Whether all of these bytes are in the zone's table.
pub spec fn Layout.is_in_table(self, zone: Int, address: Int, size: Int) -> Bool {
  0 <= zone < @zones
    and @table_start(zone) <= address
    and address + size <= @table_start(zone) + @table_bytes()
}

pub spec fn Layout.is_in_directory(self, address: Int, size: Int) -> Bool {
  @tables_start <= address and address + size <= @table_start(0)
}

// Whether a visit to the zone may write these bytes. Its backup flag is in the directory.
pub spec fn Layout.may_write(self, zone: Int, address: Int, size: Int) -> Bool {
  @is_in_table(zone, address, size) or (size == 1 and @is_in_directory(address, size))
}

// Whether all of these bytes are in the tables, counting the directory.
pub spec fn Layout.is_table_memory(self, address: Int, size: Int) -> Bool {
  @tables_start <= address and address + size <= @blocks_start
}

// A zone is one page if it can be. A larger one has smaller pages, since it takes many more frees
// before two of them share a page.
pub fn Layout.page_units(self) -> Int {
  if @zone_units <= positions.page_units { positions.page_units } else { small_page_units }
}

// How many pages a zone has.
pub fn Layout.pages(self) -> Int {
  if @zone_units <= positions.page_units { 1 } else { Int(@zone_units).ceil_div(small_page_units) }
}

// Which page of its zone a unit is in.
pub fn Layout.page_of(self, unit: Units) -> Int {
  claim if unit < @zone_units {
    0 <= result < @pages() and @page_start(result) <= unit < @page_start(result + 1)
  }

  if @zone_units <= positions.page_units { 0 } else { unit / small_page_units }
}

// A page's first unit. The page after the last starts where the zone ends.
pub spec fn Layout.page_start(self, number: Int) -> Int {
  min(
    number
      * if @zone_units <= positions.page_units { positions.page_units } else { small_page_units },
    @zone_units,
  )
}

// Whether the page is part of the zone, and its longest record would be in the zone's table.
pub spec fn Layout.is_site(self, zone: Int, site: Site) -> Bool {
  0 <= zone < @zones
    and site.first_unit % 2 == 0
    and site.end() <= @zone_units
    and (site.end() % 2 == 0 or site.end() == @zone_units)
    and (@pages() == 1) == (site.units == @zone_units)
    and @is_in_table(zone, site.address, page.room_for(site.units))
}

// This is inline because a visit to a large zone calls it for every page.
pub inline fn Layout.site(self, zone: ZoneNumber, number: Int) -> Site {
  require zone < @zones and 0 <= number < @pages()
  claim @is_site(zone, result) and result.first_unit == @page_start(number)
  claim result.first_unit + result.units == @page_start(number + 1)
  claim result.address + page.room_for(result.units) <= @half_end(zone, :records)

  Site {
    address: @table_start(zone) + number * max_record,
    first_unit: u16(number * @page_units()),
    units: min(@zone_units - number * @page_units(), @page_units()),
  }
}

// Where one half of a zone's table starts and ends.
pub spec fn Layout.half_start(self, zone: ZoneNumber, half: Half) -> Int {
  @table_start(zone) + if half is :backups { @table_bytes() / 2 } else { 0 }
}

pub spec fn Layout.half_end(self, zone: ZoneNumber, half: Half) -> Int {
  @half_start(zone, half) + @table_bytes() / 2
}

// Where a page's record is, or its backup.
pub fn Layout.site_in(self, half: Half, zone: ZoneNumber, number: Int) -> Site {
  require zone < @zones and 0 <= number < @pages()
  claim @is_site(zone, result) and result.address == @half_start(zone, half) + number * max_record
  claim result.address + page.room_for(result.units) <= @half_end(zone, half)
  claim result.first_unit == @site(zone, number).first_unit
    and result.units == @site(zone, number).units
  claim half is :backups or result == @site(zone, number)

  site = @site(zone, number)
  if half is :records { site } else { Site { ..site, address: site.address + @table_bytes() / 2 } }
}

// An empty block takes a unit too, so that it has an address of its own.
pub fn Layout.units_for(self, bytes: Size) -> Int {
  claim result == max(bytes.ceil_div(@unit), 1)

  if u32.of(bytes - 1) is some(last_byte) {
    @whole_units(last_byte) + 1
  } else {
    max(bytes.ceil_div(@unit), 1)
  }
}

// Whether a block could start there.
pub fn Layout.has(self, place: Place) -> Bool { place.zone < @zones and place.unit < @zone_units }

// Whether a block of so many units could be there.
pub spec fn Layout.has_room_at(self, place: Place, units: Int) -> Bool {
  place.zone < @zones and place.unit + units <= @zone_units
}

// Numbers all the units of the heap, in order of address.
pub fn Layout.index_of(self, place: Place) -> Key { place.zone * @zone_units + place.unit }

// The zone of the unit that has this index.
pub fn Layout.zone_at(self, index: Key) -> ZoneNumber {
  proved require index < Int(@zones) * @zone_units
  claim result < @zones and result * @zone_units <= index < (result + 1) * @zone_units

  Int(u32(index) / @zone_units)
}

pub fn Layout.address_of(self, place: Place) -> Address {
  require @has(place)
  claim result % @unit == 0

  @blocks_start + @index_of(place) * @unit
}

// Returns none if no block could start at the address.
pub fn Layout.place_of(self, address: Address) -> Place? {
  claim if result is some(place) { @has(place) and @address_of(place) == address }
  claim every place: Place {
    not (@has(place) and @address_of(place) == address) or result == place
  }

  offset = address - @blocks_start
  if offset < 0 { return none }
  index = @whole_units(u32(offset))
  if index * @unit != offset or index >= Int(@zones) * @zone_units { return none }
  zone = Int(u32(index) / @zone_units)
  Place { zone, unit: index - zone * @zone_units }
}

pub proof fn block_is_inside(plan: Layout, place: Place, bytes: Size) {
  require plan.has_room_at(place, plan.units_for(bytes))
  claim plan.is_block_memory(plan.address_of(place), bytes)

  units = plan.units_for(bytes)
  prove bytes <= units * plan.unit
}

// Blocks that share no unit share no byte.
pub proof fn blocks_are_apart(plan: Layout, a: Place, a_units: Size, b: Place, b_units: Size) {
  require a_units >= 1
    and b_units >= 1
    and plan.has_room_at(a, a_units)
    and plan.has_room_at(b, b_units)
  require a.zone < b.zone or (a.zone == b.zone and a.unit + a_units <= b.unit)
  claim plan.address_of(a) + a_units * plan.unit <= plan.address_of(b)
}

// The unit is nearly always a power of two.
fn Layout.whole_units(self, bytes: u32) -> Int {
  claim result == bytes / @unit

  if @unit.is_power_of_two() { bytes >> @unit.trailing_zeros() } else { bytes / @unit }
}

pub spec fn Layout.blocks_end(self) -> Int { @blocks_start + Int(@zones) * @zone_units * @unit }

// Whether all of these bytes come after the tables, and before the end of the last zone.
pub spec fn Layout.is_block_memory(self, address: Int, size: Int) -> Bool {
  @blocks_start <= address and address + size <= @blocks_end()
}
