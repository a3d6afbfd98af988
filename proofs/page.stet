// Facts about a page's extents.

part of page

spec fn Page.is_next(self, kind: Header, from: Int, at: Int) -> Bool {
  from <= at
    and @lacks(kind, @site.first_unit + from, @site.first_unit + at)
    and (at == page_units or @header(@site.first_unit + at) == kind)
}

// A block or a hole lasts until a header of the other kind.
pub proof fn extent_runs_on(page: Page, from: Int, to: Int) {
  spec kind = page.header(from)

  require kind is not :absent and page.lacks(if kind is :hole { :block } else { :hole }, from, to)

  claim every unit: Int { not from <= unit < to or page.extent(unit) == kind }
}

// Records on the chip.

// Whether no transfer went outside the page's room, and the chip wasn't found sound again.
pub spec fn Site.is_all_that_changed(self, before: Wire, after: Wire) -> Bool {
  (before.is_intact or not after.is_intact)
    and after.memory.is_same_outside(before.memory, @address, @address + room_for(@units))
}

// Whether this page's room was only read, and nothing else was touched but the room of `written`.
pub spec fn Site.is_only_read(self, written: Site, before: Wire, after: Wire) -> Bool {
  (before.is_intact or not after.is_intact) and every address: Int {
    (was, now) = (before.memory.at(address), after.memory.at(address))
    now == was
      or written.holds(address, 1)
      or (@holds(address, 1) and (was is none or not after.is_intact))
  }
}

// Whether the chip holds the page's record, as `write` left it.
pub spec fn Page.is_stored_in(self, memory: Memory) -> Bool {
  opaque

  @is_encoded() and memory.holds(@site.address, @record[..@encoded_size()])
}

spec fn Page.is_recorded_as(self, bytes: [u8]) -> Bool {
  @is_encoded() and bytes == @record[..@encoded_size()]
}

// The same page, with its record at another address.
pub spec fn Page.moved_to(self, site: Site) -> Page {
  claim result.has_same_headers(self)
  claim if site.first_unit == @site.first_unit and site.units == @site.units { result.site == site }

  if site.first_unit == @site.first_unit and site.units == @site.units {
    Page { ..self, site }
  } else {
    self
  }
}

// Whether what the page believes of the chip is true, so that `write` can leave those bytes out.
pub spec fn Page.is_in_step_with(self, memory: Memory) -> Bool {
  @was_well_formed and memory.holds(@site.address, @record[..@known])
}

spec fn Page.encoded_headers(self) -> Int { form_size(number_at(@record, 0)) }

spec fn Page.encoded_size(self) -> Int {
  @encoded_headers() + form_size(number_at(@record, @encoded_headers()))
}

spec fn Page.is_encoded(self) -> Bool {
  @encoded_size() <= room_for(@site.units) and @is_spelled_by(@record, @encoded_headers())
}

// Whether these bytes start with the page's headers, and then its free list.
spec fn Page.is_spelled_by(self, bytes: [u8], headers: Int) -> Bool {
  headers == form_size(number_at(bytes, 0))
    and @starts.starts(bytes, @site.units)
    and @free_list.starts(bytes[headers..], @site.units)
    and @free_list.has_ranks(@holes, @starts, page_units)
    and (@site.first_unit > 0 or @starts.contains(0))
}

// Whether the known bytes are those that `first` had, and `now` only adds to that.
spec fn Page.has_fetched(self, first: Memory, now: Memory) -> Bool {
  first.allows(@site.address, @record[..@known])
    and now.holds(@site.address, @record[..@known])
    and now.is_same_outside(first, @site.address, @site.address + @known)
}

// What a reader can rely on, once it has this many bytes of the page's record.
spec fn Page.is_begun_by(self, bytes: [u8], known: Int) -> Bool {
  headers = form_size(number_at(bytes, 0))
  size = headers + form_size(number_at(bytes, headers))
  known < head_bytes
    or (positions.is_head(number_at(bytes, 0), @site.units)
      and (known < headers + head_bytes
        or (positions.is_head(number_at(bytes, headers), @site.units)
          and (known < size or @is_spelled_by(bytes, headers)))))
}

proof fn fetched_what_was_written(record: [u8], known: RecordSize, written: Page, memory: Memory) {
  require written.is_stored_in(memory) and record.size >= max_record
  require memory.allows(written.site.address, record[..known])
  claim written.is_begun_by(record, known)

  (headers, size) = (written.encoded_headers(), written.encoded_size())
  prove every at in 0..min(known, size) { record[at] == written.record[at] }

  positions.head_of(written.starts, written.record, written.site.units)
  positions.head_of(written.free_list, written.record[headers..], written.site.units)
}

proof fn same_sets(page: Page, written: Page) {
  require page.site == written.site and page.starts == written.starts
  require page.holes.has_ranked(written.free_list, page.starts, page_units)
  require written.free_list.has_ranks(written.holes, written.starts, page_units)
  claim page.has_same_headers(written)
}
