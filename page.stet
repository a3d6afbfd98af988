// The headers and the free list for up to 4,096 units of a zone.
//
// A zone is divided into extents, each of which is a block or a hole. A page's record on the chip
// is two sets of positions, one after the other. The headers say where each extent starts, which
// also gives its size, and the free list has the numbers of the ones that are holes.
//
//     units        b b b . . b . . . .
//     headers      x     x   x x   x
//     free list          1     3   4
//
// A free only adds to the free list, and leaves the headers alone. So a hole may be several
// extents, like the last one above, and lasts until the next block. It may run on into the next
// page.

must only panic explicitly

part proofs/page

import ./bus { Address, Bus }
import ./positions {
  form_size, number_at, Damaged, Edge, PositionSet, Position, Stride, head_bytes, page_units,
  size_from_head,
}
import ./proofs/memory { Memory }
import ./wire { Wire, counted }

pub const max_record = 2 * positions.max_bytes

// When a record is longer than expected, this much more is read in the hope of getting its end.
const read_ahead = 24

pub type RecordSize = Int where 0 <= it <= max_record

// Where a page's record is on the chip, and which of its zone's units it describes.
pub data Site { address: Address, first_unit: u16, units: Edge }
  where units >= 1 and address + room_for(units) < 1 << 32

// The longest that a record for so many units can be.
pub fn room_for(units: Edge) -> RecordSize { 2 * (head_bytes + (units + 7) / 8) }

// Whether all of these bytes are in the room for the page's record.
pub spec fn Site.holds(self, address: Int, size: Int) -> Bool {
  @address <= address and address + size <= @address + room_for(@units)
}

pub spec fn Site.end(self) -> Int { @first_unit + @units }

pub type Page {
  pub readonly site: Site,
  starts: PositionSet,
  holes: PositionSet,
  record: [u8; max_record + positions.padding],
  known: RecordSize,          // So many bytes of `record` are the same on the chip.
  headers_size: RecordSize?,  // This is none if the headers have to be encoded again.

  // For proofs: the free list that was last written, and whether the headers that were read were
  // well formed.
  free_list: ProofOnly<PositionSet>,
  was_well_formed: ProofOnly<Bool>,
}
  claim @starts.is_clear(@site.units, page_units) and @holes.is_covered(@starts, 0, page_units)
  claim @known <= room_for(@site.units)
  claim (@headers_size else 0) <= min(@known, room_for(@site.units) / 2)
  claim if @was_well_formed and @headers_size is some(size) {
    @starts.is_spelled_by(@record[..size])
  }

// Which kind of extent starts at a unit, if any does.
pub spec type Header = absent | block | hole

// This and the next count units from the start of the zone.
pub spec fn Page.header(self, unit: Int) -> Header {
  opaque

  claim result is :absent or @site.first_unit <= unit < @site.end()

  at = unit - @site.first_unit
  if @holes.contains(at) { :hole } else if @starts.contains(at) { :block } else { :absent }
}

// The header of the extent that a unit is in, which is absent if that starts in an earlier page.
pub spec fn Page.extent(self, unit: Int) -> Header {
  decreases unit

  if unit < @site.first_unit { return :absent }
  if @header(unit) is :absent { @extent(unit - 1) } else { @header(unit) }
}

// Whether the unit is in a hole that starts in this page.
pub spec fn Page.has_free(self, unit: Int) -> Bool { unit < @site.end() and @extent(unit) is :hole }

// Whether no header in `from..to` is of this kind.
pub spec fn Page.lacks(self, kind: Header, from: Int, to: Int) -> Bool {
  every unit: Int { not from <= unit < to or @header(unit) != kind }
}

pub spec fn Page.has_same_headers(self, other: Page) -> Bool {
  every unit: Int { @header(unit) == other.header(unit) }
}

// A page of a zone that's one hole. Nothing is assumed about what the chip holds for it.
pub fn Page.empty(site: Site) -> Page {
  claim result.site == site and every memory: Memory { result.is_in_step_with(memory) }
  claim result.bytes_read().is_empty()
  claim every unit: Int {
    result.header(unit) == if unit == 0 and site.first_unit == 0 { Header.hole } else { :absent }
  }

  var page = Page.unread(site)
  if site.first_unit == 0 { page.start_hole(0) }
  page
}

fn Page.unread(site: Site) -> Page {
  Page {
    site,
    starts: PositionSet(),
    holes: PositionSet(),
    record: [0; max_record + positions.padding],
    known: 0,
    headers_size: none,
    free_list: proof_only(PositionSet()),
    was_well_formed: proof_only(true),
  }
}

// This takes one transfer if the record is no longer than `expected`.
pub fn Page.read(edit wire: Wire, site: Site, expected: RecordSize) -> Page {
  claim if succeeds { result.site == site }
  claim before Bus.read(address, into) { site.holds(address, into.size) }
  claim counted((old wire).cost(), wire.cost())
  claim site.is_all_that_changed(old wire, wire) and wire.wrote_only(old wire, 0, 0)
  claim if succeeds { wire.memory.holds(site.address, result.bytes_read()) }

  // A record reads back as it was written.
  claim every written: Page {
    if written.site == site and written.is_stored_in((old wire).memory) and wire.is_intact {
      succeeds and result.has_same_headers(written) and result.is_in_step_with(wire.memory)
    }
  }

  spec memory = wire.memory
  var page = Page.unread(site)
  page.fetch(edit wire, max(expected, head_bytes), 0, proof_only(memory))
  headers = size_from_head(page.record.load_le16(0), site.units)
  page.fetch(edit wire, headers + head_bytes, read_ahead, proof_only(memory))
  size = headers + size_from_head(page.record.load_le16(headers), site.units)
  page.fetch(edit wire, size, 0, proof_only(memory))

  prove every written: Page {
    if written.site == site and written.is_stored_in(memory) and wire.is_intact {
      written.is_spelled_by(page.record, headers)
    }
  }

  page.starts.decode(page.record, site.units)
  var free_list = PositionSet()
  free_list.decode(page.record[headers..], site.units)
  page.holes.add_ranks(free_list, page.starts)
  page.headers_size = headers
  page.was_well_formed = proof_only(page.starts.is_spelled_by(page.record[..headers]))
  if site.first_unit == 0 and not page.starts.has(0) { fail Damaged {} }
  prove every written: Page {
    if written.site == site and written.is_spelled_by(page.record, headers) {
      page.has_same_headers(written)
    }
  } by {
    same_sets(page, written)
  }

  page
}

// Reads more of the record, if fewer bytes are known than are needed. `memory` is what the chip
// should have held before the page's first read.
fn Page.fetch(
  edit self,
  edit wire: Wire,
  needed: RecordSize,
  extra: u8,
  memory: ProofOnly<Memory>,
) {
  proved require @headers_size is none
  claim @known >= max(old @known, min(needed, room_for(@site.units)))
  claim @site.is_all_that_changed(old wire, wire) and wire.wrote_only(old wire, 0, 0)
  claim if (old wire).memory.holds(@site.address, (old self).bytes_read()) {
    wire.memory.holds(@site.address, @bytes_read())
  }

  claim if (old self).has_fetched(memory, (old wire).memory) and wire.is_intact {
    @has_fetched(memory, wire.memory) and every written: Page {
      if written.site == @site and written.is_stored_in(memory) {
        written.is_begun_by(@record, @known)
      }
    }
  }

  end = min(needed + extra, room_for(@site.units))
  if @known < min(needed, end) {
    wire.read(@site.address + @known, edit @record[@known..end])
    @known = end
  }

  prove if (old self).has_fetched(memory, (old wire).memory) and wire.is_intact {
    @has_fetched(memory, wire.memory)
  }

  prove every written: Page {
    if @has_fetched(memory, wire.memory)
        and written.site == @site
        and written.is_stored_in(memory) {
      written.is_begun_by(@record, @known)
    }
  } by {
    fetched_what_was_written(@record, @known, written, memory)
  }
}

// Copies a record without unpacking it, which would take a second page's worth of stack. If its
// `first` bytes are at hand, they aren't read.
pub fn copy_record(edit wire: Wire, from: Site, to: Site, first: [u8]) {
  require first.size <= max_record
  proved require from.units == to.units and from.first_unit == to.first_unit
  proved require wire.can_spare(to.address, to.address + room_for(to.units))
  claim counted((old wire).cost(), wire.cost())
  claim before Bus.read(address, into) { from.holds(address, into.size) }
  claim before Bus.write(address, bytes) { to.holds(address, bytes.size) }
  claim from.is_only_read(to, old wire, wire)
  claim wire.wrote_only(old wire, to.address, to.address + room_for(to.units))
  claim every written: Page {
    if written.site == from
        and written.is_stored_in((old wire).memory)
        and (old wire).memory.holds(from.address, first)
        and wire.is_intact {
      written.moved_to(to).is_stored_in(wire.memory)
    }
  }

  var record = [u8(0); max_record], known: RecordSize = first.size
  record[..known].copy_from(first)
  loop {
    invariant counted((old wire).cost(), wire.cost())
    invariant from.is_all_that_changed(old wire, wire)
    invariant wire.wrote_only(old wire, 0, 0)
    invariant if (old wire).memory.holds(from.address, first) {
      wire.memory.holds(from.address, record[..known])
    }

    decreases max_record - known

    size = least_size(record[..known], from.units)
    if size <= known {
      prove every written: Page {
        if written.site == from
            and written.is_stored_in((old wire).memory)
            and (old wire).memory.holds(from.address, first)
            and wire.is_intact {
          written.is_begun_by(record, known) and written.is_recorded_as(record[..size])
        }
      } by {
        fetched_what_was_written(record, known, written, (old wire).memory)
      }

      wire.write(to.address, record[..size])
      return
    }

    end = min(size + read_ahead, room_for(from.units))
    wire.read(from.address + known, edit record[known..end])
    known = end
  }
}

// How long a record has to be, going by its first bytes. Junk is taken to fill its room, so that a
// copy of a damaged record is just as damaged.
fn least_size(first: [u8], units: Edge) -> RecordSize {
  claim result <= room_for(units)
  claim if result <= first.size {
    headers = form_size(number_at(first, 0))
    head_bytes <= first.size
      and (not positions.is_head(number_at(first, 0), units)
        or (headers + head_bytes <= first.size
          and (not positions.is_head(number_at(first, headers), units)
            or result == headers + form_size(number_at(first, headers)))))
  }

  {
    headers = size_from_head(first.le16(0) else return head_bytes, units)
    headers + size_from_head(first.le16(headers) else return headers + head_bytes, units)
  } catch Damaged(_) {
    room_for(units)
  }
}

// What `read` fetched. It's empty if the page wasn't read, and is out
// of date after `write`.
pub fn Page.bytes_read(self) -> [u8] {
  claim result.size <= room_for(@site.units)

  @record[..@known]
}

// Sends all of the changes in one burst, from the first changed byte to the last. Returns the size
// of the record.
pub fn Page.write(edit self, edit wire: Wire) -> RecordSize {
  proved require wire.can_spare(@site.address, @site.address + room_for(@site.units))
  claim counted((old wire).cost(), wire.cost())
  claim before Bus.write(address, bytes) { (old @site).holds(address, bytes.size) }
  claim @site.is_all_that_changed(old wire, wire) and @has_same_headers(old self)
  claim wire.is_intact == (old wire).is_intact
  claim if (old self).is_in_step_with((old wire).memory)
      and (@site.first_unit > 0 or @header(0) is not :absent) {
    @is_stored_in(wire.memory)
  }

  var burst = Burst {}
  headers = @headers_size else put(edit @record, @known, @starts, 0, edit burst)
  proof positions.few_ranks(@starts, @site.units)
  free_list = @holes.ranks_in(@starts)
  spec encoded = @record[..headers]
  size = put(edit @record, @known, free_list, headers, edit burst)
  @free_list = proof_only(free_list)
  prove @record[..headers] == encoded and size <= room_for(@site.units)
  prove every at in 0..size {
    burst.from <= at < burst.to or (at < @known and @record[at] == (old @record)[at])
  }

  if burst.from < burst.to {
    wire.write(@site.address + burst.from, @record[burst.from..burst.to])
  }

  size
}

type Burst { from: RecordSize = max_record, to: RecordSize = 0 }

// Encodes a set into the record, widens the burst to cover what that changed, and returns its end.
inline fn put(
  edit record: [u8; max_record + positions.padding],
  known: RecordSize,
  set: PositionSet,
  start: RecordSize,
  edit burst: Burst,
) -> RecordSize {
  proved require burst.to <= start <= positions.max_bytes
  claim start <= result and burst.to <= result and set.is_spelled_by(record[start..result])
  claim every at in 0..record.size { start <= at < result or record[at] == (old record)[at] }
  claim burst.from <= old burst.from and burst.to >= old burst.to
  claim every at in start..result {
    burst.from <= at < burst.to or (at < known and record[at] == (old record)[at])
  }

  var bytes = [u8(0); positions.max_bytes + positions.padding]
  size = set.encode(edit bytes)
  (before, after) = (record[start..start + size], bytes[..size])
  comparable = (known - start).clamp(0, size)
  from = before[..comparable].common_prefix(after).size
  if from < size {
    to = if comparable < size { size } else { size - before.common_suffix(after).size }
    burst = Burst { from: min(burst.from, start + from), to: start + to }
    record[start..start + size].copy_from(after)
  }

  start + size
}

// Returns false, and changes nothing, if no block starts there.
pub fn Page.free(edit self, at: Position) -> Bool {
  claim result == ((old self).header(@site.first_unit + at) is :block)
  claim result or self == old self
  claim @has_set(
    old self,
    at,
    if result { :hole } else { (old self).header(@site.first_unit + at) },
  )

  if not @starts.has(at) or @holes.has(at) { return false }
  @holes.add(at)
  true
}

// Whether this is the page `before`, with that header at one position.
pub spec fn Page.has_set(self, before: Page, at: Int, header: Header) -> Bool {
  every unit: Int {
    @header(unit) == if unit == @site.first_unit + at { header } else { before.header(unit) }
  }
}

// Makes the units in `from..to` part of the extent before them.
pub fn Page.join(edit self, from: Edge, to: Edge) {
  claim every unit: Int {
    @header(unit)
      == if from <= unit - @site.first_unit < to { Header.absent } else { (old self).header(unit) }
  }

  if @starts.next(from) >= to { return }
  @starts.remove_range(from, to)
  @holes.remove_range(from, to)
  @headers_size = none
}

pub fn Page.start_block(edit self, at: Position) {
  require at < @site.units
  claim @has_set(old self, at, :block)

  @starts.add(at)
  @holes.remove(at)
  @headers_size = none
}

// Splits a hole, unless an extent starts there already.
pub fn Page.start_hole(edit self, at: Position) {
  require at < @site.units
  claim @has_set(old self, at, (old self).header(@site.first_unit + at).or_hole())

  if @starts.has(at) { return }
  @starts.add(at)
  @holes.add(at)
  @headers_size = none
}

pub spec fn Header.or_hole(self) -> Header {
  if self is :absent { :hole } else { self }
}

pub spec fn Header.freed_if(self, is_freed: Bool) -> Header {
  if is_freed and self is :block { :hole } else { self }
}

// What a unit has in place of this header, after a block is carved from a hole at `start`.
pub spec fn Header.carved(self, unit: Int, start: Int, units: Int) -> Header {
  if unit == start { return :block }
  if start < unit < start + units { return :absent }
  if unit == start + units { @or_hole() } else { self }
}

// Makes all the units below `end` into blocks of one size.
pub fn Page.fill(edit self, stride: Stride, end: Edge) {
  require end <= @site.units
  claim every unit: Int {
    at = unit - @site.first_unit
    @header(unit)
      == if not 0 <= at < end {
        (old self).header(unit)
      } else if positions.is_multiple(at, stride) {
        Header.block
      } else {
        Header.absent
      }
  }

  @starts.set_grid(stride, end)
  @holes.remove_range(0, end)
  @headers_size = none
}

// Makes the hole at the end of the page one extent, if there is one.
pub fn Page.join_last_hole(edit self) {
  claim @has_joined_holes(old self)

  start = @next_hole(@starts.previous_except(@holes, page_units) else 0)
  if start < page_units {
    proof extent_runs_on(self, @site.first_unit + start, @site.first_unit + page_units)
    @join(start + 1, page_units)
  }
}

// Makes each hole one extent, which shortens the record unless the extents are all one size.
pub fn Page.join_holes(edit self) {
  claim @has_joined_holes(old self)

  if @starts.spacing() is not none { return }
  var at = @next_hole(0)
  while at < page_units {
    invariant @has_joined_holes(old self) and @site == old @site

    decreases page_units - at

    end = @next_block(at)
    proof extent_runs_on(old self, @site.first_unit + at, @site.first_unit + end)
    @join(at + 1, end)
    at = @next_hole(end)
  }
}

// Whether the only headers to have changed were those of holes that follow holes, and have gone.
pub spec fn Page.has_joined_holes(self, before: Page) -> Bool {
  every unit: Int {
    @header(unit) == before.header(unit)
      or (@header(unit) is :absent
        and before.header(unit) is :hole
        and before.extent(unit - 1) is :hole)
  }
}

// The first of the zone's units, from this one on, where a hole starts in this page.
pub inline fn Page.hole_from(self, unit: Size) -> Size? {
  claim @is_first(:hole, unit, result)

  @unit_at(@next_hole(@edge(unit)))
}

// The same for a block. So this is where a hole ends, unless it runs on into the next page.
pub inline fn Page.block_from(self, unit: Size) -> Size? {
  claim @is_first(:block, unit, result)

  @unit_at(@next_block(@edge(unit)))
}

// The same for an extent of either kind, or else where the page ends. So this is where a block
// ends, unless it runs on into the next page.
pub fn Page.extent_from(self, unit: Size) -> Size {
  claim min(max(unit, @site.first_unit), @site.end()) <= result <= @site.end()
  claim @lacks(:block, unit, result) and @lacks(:hole, unit, result)
  claim result == @site.end() or @header(result) is not :absent

  @site.first_unit + min(@starts.next(@edge(unit)), @site.units)
}

pub spec fn Page.is_first(self, kind: Header, from: Int, found: Int?) -> Bool {
  @lacks(kind, from, found else @site.end())
    and if found is some(unit) { from <= unit and @header(unit) == kind }
}

fn Page.unit_at(self, at: Edge) -> Size? {
  if at < page_units { @site.first_unit + at } else { none }
}

// Where one of the zone's units is in this page, or the nearer edge if it's outside.
pub fn Page.edge(self, unit: Size) -> Edge { (unit - @site.first_unit).clamp(0, @site.units) }

// These two return `page_units` if there's none from `from` on.
fn Page.next_hole(self, from: Edge) -> Edge {
  claim @is_next(:hole, from, result)

  @holes.next(from)
}

fn Page.next_block(self, from: Edge) -> Edge {
  claim @is_next(:block, from, result)

  @starts.next_except(@holes, from)
}

// The size of the hole that this unit is in, or none if it may go beyond the page.
pub fn Page.hole_size(self, at: Position) -> Int? {
  spec unit = @site.first_unit + at
  claim (result else 0) <= @site.units
  claim if result is some(size) and @header(unit) is :hole { size > 0 and @bounds_hole(unit, size) }

  before = try @starts.previous_except(@holes, at)
  end = @next_block(at)
  if end == page_units { return none }
  prove @header(@site.first_unit + before) is :block
  end - @next_hole(before)
}

// Whether the hole that this unit is in has a block on each side in this page, and is no larger.
pub spec fn Page.bounds_hole(self, unit: Int, size: Int) -> Bool {
  not @lacks(:block, @site.first_unit, unit)
    and not @lacks(:block, unit, @site.end())
    and every from in @site.first_unit..=unit {
      every to in unit + 1..=@site.end() {
        if @header(from) is :hole and @lacks(:block, from, to) { to - from <= size }
      }
    }
}

// The same for each block that has been freed since `before`.
pub spec fn Page.bounds_new_holes(self, before: Page, size: Int) -> Bool {
  opaque

  every unit: Int {
    if before.header(unit) is :block and @header(unit) is :hole { @bounds_hole(unit, size) }
  }
}
