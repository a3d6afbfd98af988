// A few lines of the header tables, kept in local memory. All of the heap's transfers start here.
//
// A change to a header waits in its line. When the line has to make room, or at a flush, all of its
// changes go out in one burst, from the first changed byte to the last.

import ./bus { Address, Bus, Cost, counted }
import ./header { Header, Side, Slot, slot_bytes }
import ./layout { Table, line_bytes }

const line_count = 8

// Every slot in this is blank. It's a constant, so it takes none of the local budget.
const blank_slots = [u8(0xff); 1024]

type LineAddress = u32 where it < (1 << 32) - line_bytes
type Offset = u8 where it <= line_bytes
type LineNumber = u8 where it < line_count

// The bytes in `changed_from..changed_to` are newer than the chip's.
type Line {
  address: LineAddress? = none,
  changed_from: Offset = line_bytes,
  changed_to: Offset = 0,
  bytes: [u8; line_bytes] = [0; line_bytes],
}

pub type Cache {
  lines: [Line; line_count],
  newest_first: [LineNumber; line_count],
  pub readonly cost: Cost,
}

pub fn Cache.new() -> Cache {
  Cache { lines: [Line {}; line_count], newest_first: [0, 1, 2, 3, 4, 5, 6, 7], cost: Cost {} }
}

pub fn Cache.reset_cost(edit self) { @cost = Cost {} }

pub fn Cache.get(edit self, table: Table, slot: Slot) -> Header {
  require slot < table.end
  claim counted(old @cost, @cost)

  offset = slot * slot_bytes % line_bytes
  number = @fetch(line_address(table, slot))
  header.decode(@lines[number].bytes.load_le32(offset))
}

pub fn Cache.set(edit self, table: Table, slot: Slot, value: Header) {
  require slot < table.end
  claim counted(old @cost, @cost)

  offset = slot * slot_bytes % line_bytes
  number = @fetch(line_address(table, slot))
  @lines[number].change(offset, header.encode(value).le_bytes())
}

// Changes one of the two links in a slot. If its line isn't here, the link is sent by itself, which
// takes one transfer where fetching the line and sending it back would take two.
pub fn Cache.set_link(edit self, table: Table, slot: Slot, side: Side, target: Slot) {
  require slot < table.end
  claim counted(old @cost, @cost)

  offset = slot * slot_bytes % line_bytes
  address = line_address(table, slot)
  link = u16(target).le_bytes()
  if edit @lines.first_where(line => line.address == address) is some(line) {
    line.change(offset + side.offset, link)
  } else {
    send(Int(address) + offset + side.offset, link, edit @cost)
  }
}

// Sends every change that's waiting. The lines stay in the cache.
pub fn Cache.flush(edit self) {
  claim counted(old @cost, @cost)

  for edit line in @lines { line.write_back(edit @cost) }
}

// Blanks a table on the chip. This goes past the cache, so it's only for one that hasn't been used.
pub fn Cache.erase(edit self, table: Table) {
  claim counted(old @cost, @cost)

  size = table.end * slot_bytes
  for done in 0..size by blank_slots.size {
    send(table.start + done, blank_slots.first_items(size - done), edit @cost)
  }
}

fn line_address(table: Table, slot: Slot) -> LineAddress {
  require slot < table.end

  u32(table.start + slot * slot_bytes / line_bytes * line_bytes)
}

// Returns the line that holds this address. It's usually the one that was used last.
inline fn Cache.fetch(edit self, address: LineAddress) -> LineNumber {
  if @lines[@newest_first[0]].address != address { @bring_to_front(address) }
  @newest_first[0]
}

// If no line holds the address, this replaces the least recently used.
fn Cache.bring_to_front(edit self, address: LineAddress) {
  var number = @newest_first[0]
  for age in 1..line_count {
    number = replace(edit @newest_first[age], number)
    if @lines[number].address == address { break }
  }

  @newest_first[0] = number
  edit line = @lines[number]
  if line.address == address { return }
  line.write_back(edit @cost)
  line.address = address
  Bus.read(address, edit line.bytes)
  @cost.add(Cost { reads: 1, bytes: line_bytes })
}

inline fn Line.change(edit self, offset: Int, bytes: [u8]) {
  require 0 <= offset <= line_bytes - bytes.size

  end = offset + bytes.size
  if @bytes[offset..end] == bytes { return }
  @bytes[offset..end].copy_from(bytes)
  @changed_from = min(@changed_from, u8(offset))
  @changed_to = max(@changed_to, u8(end))
}

fn Line.write_back(edit self, edit cost: Cost) {
  if @address is some(address) and @changed_from < @changed_to {
    send(Int(address) + @changed_from, @bytes[@changed_from..@changed_to], edit cost)
    @changed_from = line_bytes
    @changed_to = 0
  }
}

fn send(address: Address, bytes: [u8], edit cost: Cost) {
  Bus.write(address, bytes)
  cost.add(Cost { writes: 1, bytes: bytes.size })
}
