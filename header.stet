// The format of a zone's header table, as it lies on the chip.
//
// A table is a row of four-byte slots. The first few are the heads of the zone's free lists, and
// after those there's one for each unit of the zone's memory. Keeping headers apart from the blocks
// packs them closely enough to share a burst, and means that nothing a caller stores can pass for
// a header.
//
//     a block of 4 units    block(4)  ?        ?  blank
//     a hole of 4 units     links     span(4)  ?  span(4)
//     a hole of 1 unit      links
//
// A slot marked ? is never trusted, so it's left as it was. But it never says `block`.

pub const slot_bytes = 4
pub const list_count = 16
pub const first_unit_slot = list_count

// The low half of a slot is either a link to another slot or one of these tags.
const span_tag = 0xfffd
const block_tag = 0xfffe
const blank_tag = 0xffff

pub const max_slots = span_tag
pub const max_units = max_slots - first_unit_slot

pub type Slot = Int where 0 <= it < max_slots
pub type Units = Int where 0 <= it <= max_units

// Each free list is a ring that runs through its head, which has `links` too.
pub type Header = blank | block(u16) | span(u16) | links(Links)
pub data Links { next: Slot, previous: u16 }

// Where each link is within its slot, in bytes.
pub table Side | offset: Int {
  next         | 0
  previous     | 2
}

pub fn encode(header: Header) -> u32 {
  claim decode(result) == header

  match header {
    :blank => join(blank_tag, 0xffff)  // The same as an erased slot.
    :block(units) => join(block_tag, units)
    :span(units) => join(span_tag, units)
    :links(links) => join(u16(links.next), links.previous)
  }
}

pub fn decode(word: u32) -> Header {
  high = u16(word >> 16)
  match Int(word & 0xffff) {
    header.blank_tag => :blank
    header.block_tag => :block(high)
    header.span_tag => :span(high)
    else => :links(Links { next: Int(word & 0xffff), previous: high })
  }
}

fn join(low: u16, high: u16) -> u32 { u32(low) | (u32(high) << 16) }

// The free list that holds holes of this size. Sizes up to 7 have a list each, and after that each
// list covers a doubling. The last one takes everything from 2,048 up.
pub fn list_for(units: Int) -> Int {
  require units >= 1
  claim 0 <= result < list_count

  if units < 8 { units - 1 } else { min(u64(units).bit_width() + 3, list_count - 1) }
}

// No hole in the list is larger than this.
pub fn list_ceiling(list: Int) -> Units {
  require 0 <= list < list_count

  if list < 7 {
    list + 1
  } else if list < list_count - 1 {
    (1 << (list - 3)) - 1
  } else {
    max_units
  }
}
