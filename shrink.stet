// How a block is shrunk. Its size is only known on the chip, where it lasts until the next
// header. So a shrink checks that there's none before the new end, and starts a hole there.
//
//     before       b b b b b . . b
//     after        b b . . . . . b
//     headers      x   +     x   x

part of farheap

// Makes the changes that are waiting for a zone, if there are any, so that its records can be
// believed. A bad free can't be left waiting either, or it could take away a block that's later
// carved from the freed units.
fn FarHeap.catch_up(edit self, zone: ZoneNumber) fails HeapError {
  require zone < @layout.zones
  claim never fails :no_room
  claim counted((old @wire).cost(), @wire.cost())
  claim before Bus.read(address, into) { (old @layout).is_in_table(zone, address, into.size) }
  claim before Bus.write(address, data) { (old @layout).may_write(zone, address, data.size) }
  claim @keeps_all(old self)
  claim if fails problem { @has_failed_fairly(old self, problem) }
  claim if succeeds {
    @is_settled(zone) and not (@follows_soundly(old self) and @has_unsent(zone))
  }

  if @pending.zones.has(zone) or @slabs.unsent.has(zone) or @lane.has_unsent_in(zone) {
    @update(zone)
  }
}

// Returns how far the block went in the page of its new end, or none, and changes nothing, if it
// has just so many units already. This and the next are `simd` because that isn't inlined, or their
// pages would still be on the stack during the shrink's sweeps.
simd fn FarHeap.shorten_block(edit self, place: Place, units: Size) -> Size?
    fails HeapError | ShrinkError {
  spec was_right = (old self).is_sound() and not (old self).has_unsent(place.zone)
  require @layout.has(place) and units >= 1
  proved require @is_settled(place.zone)
  claim counted((old @wire).cost(), @wire.cost())
  claim before Bus.read(address, into) { (old @layout).is_in_table(place.zone, address, into.size) }
  claim before Bus.write(address, data) { (old @layout).may_write(place.zone, address, data.size) }
  claim @is_settled(place.zone) and ((old @wire).is_intact or not @wire.is_intact)
  claim if succeeds and result is some(reached) {
    reached > place.unit and not @blank.has(place.zone)
  }

  claim if fails HeapError(problem) { problem is :damaged and @is_damaged }
  claim if was_right and @wire.is_intact {
    @is_sound()
      and if succeeds { @has_shrunk(old self, place, units) } else { @has_same_blocks(old self) }
  }

  claim if fails :not_a_block and was_right and @wire.is_intact {
    not (old self).starts_block(place)
  }

  claim if fails :too_large and was_right and @wire.is_intact {
    (old self).is_shorter(place, units)
  }

  (zone, end, first) = (place.zone, place.unit + units, @layout.page_of(place.unit))
  spec blocks = @blocks(zone)
  proof if was_right { records_are_true(self, zone) }
  if @blank.has(zone) { fail ShrinkError.not_a_block }
  for number in first..@layout.pages() {
    invariant counted((old @wire).cost(), @wire.cost()) and @keeps_others(old self, zone)
    invariant number == first or @layout.page_start(number) <= end

    // Reading the pages so far has changed nothing.
    invariant @is_settled(zone) and @ledger == old @ledger and not @blank.has(zone)
    invariant @keeps_all(old self) and @has_unsent(zone) == (old self).has_unsent(zone)

    // The block has run on through the pages so far.
    invariant if was_right and @wire.is_intact and number > first {
      blocks.owner(@layout.page_start(number) - 1) == place.unit
    }

    spec before = self
    prove if was_right and @wire.is_intact { @has_stored(zone, number, number + 1) } by {
      records_are_true(self, zone)
    }

    var page = @read_page(zone, number)
    spec is_right = was_right and @wire.is_intact
    proof if is_right { page_was_read(before, self, zone) }
    prove if is_right { @headers(zone).are_on(page) and @has_read(zone, page) }
    if number == first and page.block_from(place.unit) != place.unit {
      fail ShrinkError.not_a_block
    }

    next = page.extent_from(place.unit + 1)
    proof if is_right {
      block_reaches(blocks, @layout.zone_units, page, place.unit, next)
    }

    if end < next {
      spec whole = self
      @free_from(zone, number, end, edit page)
      proof one_zone_changed(whole, self, zone)
      return next
    }

    if next < page.site.first_unit + page.site.units or number == @layout.pages() - 1 {
      if end > next { fail ShrinkError.too_large }
      break
    }
  }

  none
}

// Where an extent ends, given how far it goes in one page. That's all of it, unless a page ends
// there.
simd fn FarHeap.extent_end(edit self, zone: ZoneNumber, reached: Size) -> Size fails HeapError {
  require zone < @layout.zones
  proved require not @blank.has(zone)
  claim counted((old @wire).cost(), @wire.cost())
  claim before Bus.read(address, into) { (old @layout).is_in_table(zone, address, into.size) }
  claim @keeps_all(old self)
  claim if fails { fails :damaged and not @follows_soundly(old self) } else { result >= reached }

  var end = reached
  for number in 1..@layout.pages() {
    invariant counted((old @wire).cost(), @wire.cost()) and @keeps_all(old self)
    invariant end >= reached and not @blank.has(zone)

    if end != number * @layout.page_units() { continue }
    spec before = self
    prove if @is_sound() { @is_sound_in(zone) and @has_stored(zone, number, number + 1) }
    end = @read_page(zone, number).extent_from(end)
    proof if @follows_soundly(before) { page_was_read(before, self, zone) }
  }

  end
}

// Frees the rest of the block that this unit is in. A slab's mark has to drop below it, until a
// sweep lists the new tail.
inline fn FarHeap.free_from(
  edit self,
  zone: ZoneNumber,
  number: Int,
  unit: Units,
  edit page: Page,
) {
  spec was_right = (old self).is_sound_in(zone)
    and not (old self).has_unsent(zone)
    and (old self).has_read(zone, old page)
    and 0 <= (old self).blocks(zone).owner(unit) < unit
  proved require zone < @layout.zones
    and 0 <= number < @layout.pages()
    and page.site == @layout.site(zone, number)
  proved require page.site.first_unit <= unit < page.site.end()
  proved require @is_settled(zone) and not @blank.has(zone)
  proved require @wire.memory.holds(page.site.address, page.bytes_read())
  claim counted((old @wire).cost(), @wire.cost())
  claim before Bus.read(address, into) { (old @layout).is_in_table(zone, address, into.size) }
  claim before Bus.write(address, data) { (old @layout).may_write(zone, address, data.size) }
  claim @keeps_others(old self, zone) and @is_settled(zone)
  claim @blocks(zone) == (old self).blocks(zone).shortened_to(unit)
  claim if was_right and @wire.is_intact { @is_sound_in(zone) }

  prove if was_right { @agrees_from(zone, 0) and @has_stored(zone, 0, max_pages) }
  @slabs.lower_mark(zone, unit.round_down(2))
  page.start_hole(unit - page.site.first_unit)
  @bounds[zone] = @layout.zone_units
  @ledger = proof_only(@ledger.with_blocks(zone, @blocks(zone).shortened_to(unit)))
  proof if was_right {
    block_was_shortened((old self).blocks(zone), @layout.zone_units, unit)
  }

  prove if was_right { @fits(zone, page) }
  size = @write_page(zone, number, edit page)
  if size > @slabs.record_size(zone) { @slabs.set_record_size(zone, size) }
  proof if was_right and @wire.is_intact {
    prove @blocks(zone).match_headers(@headers(zone), 0, @layout.zone_units)
    prove @lane_agrees(zone) and @slab_agrees(zone)
    prove @agrees_from(zone, 0) and @is_on_chip_from(zone, 0)
  }
}
