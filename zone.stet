// One zone's blocks, holes and free lists. All of it is on the chip, in the format that header.stet
// describes. Two holes are never next to each other, since a free joins them.

import ./bus { Bus, counted }
import ./cache { Cache }
import ./header { Links, Slot, Units, first_unit_slot, list_count, list_for }
import ./layout { Table }

// The chip doesn't hold what the heap wrote to it.
pub data Damaged {}

// `slot` is the new block's, if a hole fitted. No hole that's left is larger than `bound` units.
pub data Carved { slot: Slot?, bound: Units }

type Hole { start: Slot, units: Units } where start >= first_unit_slot and units >= 1
type Search = found(Hole) | none_fits(Units)

fn Hole.end(self) -> Int { @start + @units }

// Makes the whole zone one hole.
pub fn format(edit cache: Cache, table: Table) {
  claim counted(old cache.cost, cache.cost)

  hole = Hole { start: first_unit_slot, units: table.end - first_unit_slot }
  own_list = list_for(hole.units)
  cache.erase(table)
  for head in 0..list_count {
    first = if head == own_list { hole.start } else { head }
    cache.set(table, head, :links(Links { next: first, previous: u16(first) }))
  }

  cache.set(table, hole.start, :links(Links { next: own_list, previous: u16(own_list) }))
  write_span(edit cache, table, hole)
}

// Takes a block from the far end of a hole. What's left of the hole then keeps its header, and
// usually its place in its list, so fewer lines change.
pub fn carve(edit cache: Cache, table: Table, units: Int) -> Carved {
  require units >= 1
  claim before Bus.read(address, into) { table.holds(address, into.size) }
  claim counted(old cache.cost, cache.cost)
  claim if succeeds {
    if result.slot is some(slot) {
      first_unit_slot <= slot <= table.end - units
    } else {
      result.bound < units
    }
  }

  hole = match search(edit cache, table, units) {
    :found(found) => found
    :none_fits(bound) => return Carved { slot: none, bound }
  }

  left = hole.units - units
  if left == 0 {
    unlink(edit cache, table, hole.start)
  } else {
    resize(edit cache, table, hole, left)
  }

  // The last slot is blanked so that the block after this one doesn't take it for a hole.
  slot = hole.start + left
  cache.set(table, slot + units - 1, :blank)
  cache.set(table, slot, :block(u16(units)))
  Carved { slot, bound: ceiling_below(edit cache, table, list_count) }
}

// Frees a block, and returns the size of the hole that it's now part of. Returns none, and changes
// nothing, if no block starts at the slot.
pub fn release(edit cache: Cache, table: Table, slot: Slot) -> Units? {
  require first_unit_slot <= slot < table.end
  claim before Bus.read(address, into) { table.holds(address, into.size) }
  claim counted(old cache.cost, cache.cost)

  :block(block_units) = cache.get(table, slot) else return none
  var end = slot + block_units
  if not slot < end <= table.end { fail Damaged {} }

  if end < table.end and cache.get(table, end) is :links(_) {
    after = hole_at(edit cache, table, end)
    unlink(edit cache, table, after.start)
    end += after.units
  }

  if hole_before(edit cache, table, slot) is some(before) {
    cache.set(table, slot, :blank)
    resize(edit cache, table, before, end - before.start)
    return end - before.start
  }

  add_hole(edit cache, table, Hole { start: slot, units: end - slot })
  end - slot
}

// Looks for a hole that fits. If there's none, it gives a smaller bound on the largest hole.
fn search(edit cache: Cache, table: Table, units: Int) -> Search {
  require units >= 1
  claim counted(old cache.cost, cache.cost)
  claim if succeeds {
    match result {
      :found(hole) => hole.units >= units and hole.end() <= table.end
      :none_fits(bound) => bound < units
    }
  }

  // Only the request's own list can hold holes that are too small. So try the first of each list,
  // and walk the rest of that one as a last resort, since each step can cost a transfer.
  own_list = list_for(units)
  for list in own_list..list_count {
    first = links_at(edit cache, table, list).next
    if first == list { continue }
    hole = hole_at(edit cache, table, first)
    if hole.units >= units { return :found(hole) }
    if list > own_list { fail Damaged {} }
  }

  var largest = ceiling_below(edit cache, table, own_list), slot: Slot = own_list
  for _ in 0..table.end {
    slot = links_at(edit cache, table, slot).next
    if slot == own_list { return :none_fits(largest) }
    hole = hole_at(edit cache, table, slot)
    if hole.units >= units { return :found(hole) }
    largest = max(largest, hole.units)
  }

  fail Damaged {}  // The ring never came back to its head.
}

// A bound on the holes in the lists before this one. It only reads the heads, which share a line.
fn ceiling_below(edit cache: Cache, table: Table, limit: Int) -> Units {
  require 0 <= limit <= list_count
  claim counted(old cache.cost, cache.cost)
  claim if succeeds {
    result == 0 or (limit > 0 and result <= header.list_ceiling(limit - 1))
  }

  for list in reverse 0..limit {
    if links_at(edit cache, table, list).next != list { return header.list_ceiling(list) }
  }

  0
}

// The slot after a one-unit hole is a block's header, so it can't be mistaken for a span.
fn hole_at(edit cache: Cache, table: Table, start: Slot) -> Hole {
  require start < table.end
  claim if succeeds { result.start == start and result.end() <= table.end }

  if start < first_unit_slot { fail Damaged {} }
  if start + 1 < table.end and cache.get(table, start + 1) is :span(units) {
    if not 2 <= units <= table.end - start { fail Damaged {} }
    return Hole { start, units }
  }

  Hole { start, units: 1 }
}

// The hole that ends just before this slot, if there is one.
fn hole_before(edit cache: Cache, table: Table, slot: Slot) -> Hole? {
  require first_unit_slot <= slot < table.end
  claim if succeeds and result is some(hole) { hole.end() == slot }

  if slot == first_unit_slot { return none }
  match cache.get(table, slot - 1) {
    :blank | :block(_) => none
    :links(_) => Hole { start: slot - 1, units: 1 }
    :span(units) => {
      if not 2 <= units <= slot - first_unit_slot { fail Damaged {} }
      Hole { start: slot - units, units }
    }
  }
}

// Gives a hole a new size. It's only moved if that belongs in another list.
fn resize(edit cache: Cache, table: Table, hole: Hole, units: Int) {
  require 1 <= units <= table.end - hole.start
  claim counted(old cache.cost, cache.cost)

  resized = Hole { start: hole.start, units }
  if list_for(units) == list_for(hole.units) {
    write_span(edit cache, table, resized)
  } else {
    unlink(edit cache, table, hole.start)
    add_hole(edit cache, table, resized)
  }
}

// Puts a hole at the front of its list.
fn add_hole(edit cache: Cache, table: Table, hole: Hole) {
  require hole.end() <= table.end
  claim counted(old cache.cost, cache.cost)

  head = list_for(hole.units)
  first = links_at(edit cache, table, head).next
  cache.set(table, hole.start, :links(Links { next: first, previous: u16(head) }))
  write_span(edit cache, table, hole)
  cache.set_link(table, head, :next, hole.start)
  cache.set_link(table, first, :previous, hole.start)
}

fn write_span(edit cache: Cache, table: Table, hole: Hole) {
  require hole.end() <= table.end

  if hole.units == 1 { return }
  cache.set(table, hole.start + 1, :span(u16(hole.units)))
  cache.set(table, hole.end() - 1, :span(u16(hole.units)))
}

fn unlink(edit cache: Cache, table: Table, slot: Slot) {
  require slot < table.end
  claim counted(old cache.cost, cache.cost)

  links = links_at(edit cache, table, slot)
  cache.set_link(table, links.previous, :next, links.next)
  cache.set_link(table, links.next, :previous, links.previous)
}

fn links_at(edit cache: Cache, table: Table, slot: Slot) -> Links {
  require slot < table.end
  claim if succeeds { result.next < table.end and result.previous < table.end }

  :links(links) = cache.get(table, slot) else fail Damaged {}
  if links.next >= table.end or links.previous >= table.end { fail Damaged {} }
  links
}
