// The headers and the free list for up to 4,096 units of a zone.
//
// A zone is cut into extents, each of which is a block or a hole. A page's record on the chip is
// two sets of marks, one after the other. The headers mark where each extent starts, which also
// gives its size, and the free list has the numbers of the ones that are holes.
//
//     units        b b b . . b . . . .
//     headers      x     x   x x   x
//     free list          1     3   4
//
// A free only adds to the free list, and leaves the headers alone. So a hole may be several
// extents, like the last one above, and lasts until the next block. It may run on into the next
// page.

import ./bus { Address }
import ./marks { Damaged, Edge, Marks, Position, Stride, head_bytes, page_units, size_from_head }
import ./wire { Wire, counted }

pub const max_record = 2 * marks.max_bytes

// When a record is longer than expected, this much more is read in the hope of getting its end.
const read_ahead = 24

pub type RecordSize = Int where 0 <= it <= max_record

// Where a page's record is on the chip, and which of its zone's units it describes.
pub data Site { address: Address, first_unit: u16, units: Edge }
  where units >= 1 and address + room_for(units) < 1 << 32

// The longest that a record for so many units can be.
pub fn room_for(units: Edge) -> RecordSize { 2 * (head_bytes + (units + 7) / 8) }

pub type Page {
  pub readonly site: Site,
  starts: Marks,
  holes: Marks,
  record: [u8; max_record + marks.padding],
  known: RecordSize,          // So many bytes of `record` are the same on the chip.
  headers_size: RecordSize?,  // This is none if the headers have to be encoded again.
}

// A page of a zone that's one hole. Nothing is assumed about what the chip holds for it.
pub fn Page.empty(site: Site) -> Page {
  var page = Page.unread(site)
  if site.first_unit == 0 { page.start_hole(0) }
  page
}

fn Page.unread(site: Site) -> Page {
  record = [u8(0); max_record + marks.padding]
  Page { site, starts: Marks(), holes: Marks(), record, known: 0, headers_size: none }
}

// This takes one transfer if the record is no longer than `expected`.
pub fn Page.read(edit wire: Wire, site: Site, expected: RecordSize) -> Page {
  claim if succeeds { result.site == site }
  claim counted((old wire).cost(), wire.cost())

  var page = Page.unread(site)
  page.fetch(edit wire, max(expected, head_bytes), 0)
  headers = size_from_head(page.record.load_le16(0), site.units)
  page.fetch(edit wire, headers + head_bytes, read_ahead)
  page.fetch(edit wire, headers + size_from_head(page.record.load_le16(headers), site.units), 0)

  page.starts.decode(page.record, site.units)
  var free_list = Marks()
  free_list.decode(page.record[headers..], site.units)
  page.holes.add_ranks(free_list, page.starts)
  page.headers_size = headers
  if site.first_unit == 0 and not page.starts.has(0) { fail Damaged {} }
  page
}

fn Page.fetch(edit self, edit wire: Wire, needed: RecordSize, extra: u8) {
  end = min(needed + extra, room_for(@site.units))
  if @known < min(needed, end) {
    wire.read(@site.address + @known, edit @record[@known..end])
    @known = end
  }
}

// Sends all of the changes in one burst, from the first changed byte to the last. Returns the size
// of the record.
pub fn Page.write(edit self, edit wire: Wire) -> RecordSize {
  claim counted((old wire).cost(), wire.cost())

  var burst = Burst {}
  headers = @headers_size else @put(@starts, 0, edit burst)
  size = @put(@holes.ranks_in(@starts), headers, edit burst)
  if burst.from < burst.to {
    wire.write(@site.address + burst.from, @record[burst.from..burst.to])
  }

  size
}

type Burst { from: RecordSize = max_record, to: RecordSize = 0 }

// Encodes a set into the record, widens the burst to cover what that changed, and returns its end.
inline fn Page.put(edit self, set: Marks, start: RecordSize, edit burst: Burst) -> RecordSize {
  var bytes = [u8(0); marks.max_bytes + marks.padding]
  size = set.encode(edit bytes)
  (before, after) = (@record[start..start + size], bytes[..size])
  known = (@known - start).clamp(0, size)
  from = before[..known].common_prefix(after).size
  if from < size {
    to = if known < size { size } else { size - before.common_suffix(after).size }
    burst = Burst { from: min(burst.from, start + from), to: start + to }
    @record[start..start + size].copy_from(after)
  }

  start + size
}

// Returns false, and changes nothing, if no block starts there.
pub fn Page.free(edit self, at: Position) -> Bool {
  if not @starts.has(at) or @holes.has(at) { return false }
  @holes.add(at)
  true
}

// Makes the units in `from..to` part of the extent before them.
pub fn Page.join(edit self, from: Edge, to: Edge) {
  if @starts.next(from) >= to { return }
  @starts.remove_range(from, to)
  @holes.remove_range(from, to)
  @headers_size = none
}

pub fn Page.start_block(edit self, at: Position) {
  @starts.add(at)
  @holes.remove(at)
  @headers_size = none
}

// Splits a hole, unless an extent starts there already.
pub fn Page.start_hole(edit self, at: Position) {
  if @starts.has(at) { return }
  @starts.add(at)
  @holes.add(at)
  @headers_size = none
}

// Makes all the units below `end` into blocks of one size.
pub fn Page.fill(edit self, stride: Stride, end: Edge) {
  @starts.set_grid(stride, end)
  @holes.remove_range(0, end)
  @headers_size = none
}

// Makes the hole at the end of the page one extent, if there is one.
pub fn Page.join_last_hole(edit self) {
  start = @next_hole(@starts.previous_except(@holes, page_units) else 0)
  if start < page_units { @join(start + 1, page_units) }
}

// Makes each hole one extent, which shortens the record unless the extents are all one size.
pub fn Page.join_holes(edit self) {
  if @starts.spacing() is not none { return }
  var at = @next_hole(0)
  while at < page_units {
    end = @next_block(at)
    @join(at + 1, end)
    at = @next_hole(end)
  }
}

// Calls `visit` with the first unit and the end of each hole that ends in this page, counted from
// the start of the zone. `open` is where a hole starts if it runs in from the page before, and the
// result is the same for the next page.
pub inline fn Page.each_hole(self, open: Int?, visit: fn(Int, Int)) -> Int? {
  first = Int(@site.first_unit)
  var from = open else (first + @next_hole(0))
  while from < first + page_units {
    end = @next_block(max(from - first, 0))
    if end == page_units { return from }
    visit(from, first + end)
    from = first + @next_hole(end)
  }

  none
}

// Where one of the zone's units is in this page, or the nearer edge if it's outside.
pub fn Page.edge(self, unit: Int) -> Edge { (unit - @site.first_unit).clamp(0, @site.units) }

// These two return `page_units` if there's none from `from` on.
fn Page.next_hole(self, from: Edge) -> Edge { @holes.next(from) }
fn Page.next_block(self, from: Edge) -> Edge { @starts.next_except(@holes, from) }

// The size of the hole that this unit is in, or none if it may go beyond the page.
pub fn Page.hole_size(self, at: Position) -> Int? {
  before = try @starts.previous_except(@holes, at)
  end = @next_block(at)
  if end == page_units { none } else { end - @next_hole(before) }
}
