// A visit to one page, which reads its record, makes the changes that are waiting, and writes it.

part of farheap

// How much of a zone's record to ask for. If that's too little, it costs another transfer.
fn FarHeap.record_size(self, zone: ZoneNumber) -> RecordSize {
  if @slabs.stride(zone) is some(stride) { return @slabs.record_size(stride) }
  @slabs.notes[zone].record_size()
}

fn FarHeap.set_record_size(edit self, zone: ZoneNumber, size: RecordSize) {
  claim every other in 0..max_zones { @slabs.is_same_in(old @slabs, other) }

  if @slabs.stride(zone) is some(stride) {
    @slabs.set_record_size(stride, size)
  } else {
    @slabs.set_note(zone, Note.of_record_size(size))
  }
}

// After a change to just one page, the zone's other records may be longer than this one.
fn FarHeap.raise_record_size(edit self, zone: ZoneNumber, size: RecordSize) {
  claim every other in 0..max_zones { @slabs.is_same_in(old @slabs, other) }

  if size > @record_size(zone) { @set_record_size(zone, size) }
}

fn FarHeap.read_page(edit self, zone: ZoneNumber, number: Int) -> Page fails HeapError {
  spec site = (old @layout).site(zone, number)
  require zone < @layout.zones and 0 <= number < @layout.pages()
  claim counted((old @wire).cost(), @wire.cost())
  claim before Bus.read(address, into) { (old @layout).is_in_table(zone, address, into.size) }
  claim @keeps_others(old self, zone) and @keeps_other_pages(old self, zone, number)
  claim if succeeds {
    result.site == site and @is_damaged == old @is_damaged
  } else {
    fails :damaged and @is_damaged
  }

  claim if (old self).has_stored(zone, number, number + 1) and @wire.is_intact {
    succeeds and @headers(zone).are_on(result) and result.is_in_step_with(@wire.memory)
  }

  claim if succeeds { @wire.memory.holds(site.address, result.bytes_read()) }
  claim @wire.wrote_only(old @wire, 0, 0)

  page = Page.read(edit @wire, @layout.site(zone, number), @record_size(zone)) catch Damaged(_) {
    // A change may have been left half made, so the heap can't safely be used again.
    @is_damaged = true
    proof save_stays_guarded(old self, @wire, zone)
    proof other_pages_stay(old self, self, zone, number)
    fail :damaged
  }

  proof save_stays_guarded(old self, @wire, zone)
  page
}

// Makes the changes that are waiting for a page. Only one bad free can be reported, so once there's
// one in `bad`, the other frees are left waiting.
fn FarHeap.update_page(edit self, zone: ZoneNumber, edit page: Page, edit bad: Place?) {
  spec first = old page.site.first_unit
  spec end = (old page).site.end()
  spec was_right = (old self).agrees_from(zone, first) and (old self).will_fit(zone, old page)
  proved require @layout.is_site(zone, page.site) and @has_drained(zone, page.site.first_unit, bad)
  claim @changed_only(old self, zone)
    and @keeps_others(old self, zone)
    and @headers(zone) == (old self).headers(zone)
  claim @has_drained(zone, end, bad) and @pending.is_part_of(old @pending, @layout, zone)
  claim bad == old bad or @has_only_drained(old self, zone, bad)
  claim @bounds[zone] >= (old @bounds)[zone]
  claim if was_right { @has_updated(old self, zone, page) }

  if @lane.has_unsent_in(zone) { @lane.put_headers(edit page) }
  if @slabs.stride(zone) is some(stride) { @slabs.put_headers(zone, stride, edit page) }
  prove if was_right { @fits(zone, page) }
  if bad is none { bad = @apply_frees(zone, edit page) }

  spec freed = page
  if @lane.has_unsent_in(zone) { page.join_holes() }
  proof if was_right { joined_page_fits(@blocks(zone), freed, page) }
  if @slabs.zones().has(zone) { page.join_last_hole() }
}

inline fn FarHeap.apply_frees(edit self, zone: ZoneNumber, edit page: Page) -> Place? {
  spec was_right =
    (old self).agrees_from(zone, old page.site.first_unit) and (old self).fits(zone, old page)
  proved require @layout.is_site(zone, page.site) and @has_drained(zone, page.site.first_unit, none)
  claim @changed_only(old self, zone)
    and @keeps_others(old self, zone)
    and @headers(zone) == (old self).headers(zone)
  claim @has_drained(zone, page.site.end(), result) and @has_only_drained(old self, zone, result)
  claim if was_right { @has_updated(old self, zone, page) }

  bad = @pending.apply(@layout, zone, edit page, edit @bounds[zone])
  @ledger = proof_only(@ledger.with_blocks(zone, @blocks(zone).without_freed(old page, page)))
  proof if was_right {
    frees_were_applied(old self, self, zone, old page, page, bad?.unit else -1)
  }

  bad
}

// Returns the size of the record.
inline fn FarHeap.write_page(
  edit self,
  zone: ZoneNumber,
  number: Int,
  edit page: Page,
) -> RecordSize {
  proved require zone < @layout.zones
    and 0 <= number < @layout.pages()
    and page.site == @layout.site(zone, number)
  proved require @wire.memory.holds(page.site.address, page.bytes_read())
  claim counted((old @wire).cost(), @wire.cost())
  claim before Bus.write(address, data) { (old @layout).may_write(zone, address, data.size) }
  claim before Bus.read(address, into) { (old @layout).is_in_table(zone, address, into.size) }
  claim @keeps_others(old self, zone) and @blocks(zone) == (old self).blocks(zone)
  claim if @wire.is_intact { @keeps_other_pages(old self, zone, number) }
  claim if (old self).fits(zone, old page)
      and (old page).is_in_step_with(old @wire.memory)
      and @wire.is_intact {
    @has_stored(zone, number, number + 1)
      and @blocks(zone).match_headers(@headers(zone), page.site.first_unit, page.site.end())
  }

  @back_up(zone, page)
  spec backed_up = self
  proof if @wire.is_intact and @wire.save is some(save) {
    half_is_spare(save, @wire.memory, zone, :records)
  }

  size = page.write(edit @wire)
  proof save_stays_guarded(backed_up, @wire, zone)
  @ledger = proof_only(@ledger.with_headers(zone, @headers(zone).with_page(page)))
  proof other_pages_stay(backed_up, self, zone, number)
  prove @headers(zone).are_on(page)
  size
}
