// How a block is shrunk. Its size is only known on the chip, where it lasts until the next
// header. So a shrink checks that there's none before the new end, and starts a hole there.
//
//     before       b b b b b . . b
//     after        b b . . . . . b
//     headers      x   +     x   x

part of farheap

// Makes the changes that are waiting for a zone, if there are any, so that its records can be
// believed. A bad free can't be left waiting either, or it could take away a block that's later
// carved from the freed units.
fn FarHeap.catch_up(edit self, zone: ZoneNumber) fails HeapError {
  require zone < @layout.zones
  claim never fails :no_room
  claim counted((old @wire).cost(), @wire.cost())
  claim before Bus.read(address, into) { (old @layout).is_in_table(zone, address, into.size) }
  claim before Bus.write(address, data) { (old @layout).may_write(zone, address, data.size) }
  claim @keeps_all(old self)
  claim if fails problem { @has_failed_fairly(old self, problem) }
  claim if succeeds {
    @is_settled(zone) and not (@follows_soundly(old self) and @has_unsent(zone))
  }

  if @pending.zones.has(zone) or @slabs.unsent.has(zone) or @lane.has_unsent_in(zone) {
    @update(zone)
  }
}

// Frees all but so many units of a block, and returns how many it had. This is `simd` because that
// isn't inlined, or its page would still be on the stack during the shrink's sweeps.
simd fn FarHeap.shorten_block(edit self, place: Place, units: Size) -> Size
    fails HeapError | ShrinkError {
  spec was_right = (old self).is_sound() and not (old self).has_unsent(place.zone)
  require @layout.has(place) and units >= 1
  proved require @is_settled(place.zone)
  claim counted((old @wire).cost(), @wire.cost())
  claim before Bus.read(address, into) { (old @layout).is_in_table(place.zone, address, into.size) }
  claim before Bus.write(address, data) { (old @layout).may_write(place.zone, address, data.size) }
  claim @is_settled(place.zone) and ((old @wire).is_intact or not @wire.is_intact)
  claim if succeeds { result >= units and not @blank.has(place.zone) }
  claim if fails HeapError(problem) { problem is :damaged and @is_damaged }
  claim if was_right and @wire.is_intact {
    @is_sound()
      and if succeeds { @has_shrunk(old self, place, units) } else { @has_same_blocks(old self) }
  }

  claim if fails :not_a_block and was_right and @wire.is_intact {
    not (old self).starts_block(place)
  }

  claim if fails :too_large and was_right and @wire.is_intact {
    (old self).is_shorter(place, units)
  }

  (zone, end, first) = (place.zone, place.unit + units, @layout.page_of(place.unit))
  spec blocks = @blocks(zone)
  proof if was_right { records_are_true(self, zone) }
  if @blank.has(zone) { fail ShrinkError.not_a_block }

  // This follows the block to its old end, and starts a hole in the page that has the new one.
  var old_end: Size = place.unit
  for number in first..@layout.pages() {
    invariant counted((old @wire).cost(), @wire.cost()) and @keeps_others(old self, zone)
    invariant @is_settled(zone) and not @blank.has(zone)
    invariant number == first or old_end == @layout.page_start(number)
    invariant number > first or old_end == place.unit

    // Up to the new end, nothing has changed, and the block has run on through each page.
    invariant if old_end <= end {
      @ledger == old @ledger
        and @keeps_all(old self)
        and @has_unsent(zone) == (old self).has_unsent(zone)
    }

    invariant if was_right and @wire.is_intact and number > first and old_end <= end {
      blocks.owner(old_end - 1) == place.unit
    }

    // After it, the block has been shrunk.
    invariant if was_right and @wire.is_intact and old_end > end {
      @is_sound() and @has_shrunk(old self, place, units)
    }

    spec before = self
    spec is_before_end = old_end <= end
    prove if was_right and @wire.is_intact {
      @is_sound_in(zone) and @has_stored(zone, number, number + 1)
    }

    var page = @read_page(zone, number)
    spec is_right = was_right and @wire.is_intact
    proof if is_right { page_was_read(before, self, zone) }
    prove if is_right and is_before_end {
      @headers(zone).are_on(page) and @has_read(zone, page)
    } by {
      records_are_true(self, zone)
    }

    if number == first and page.block_from(place.unit) != place.unit {
      fail ShrinkError.not_a_block
    }

    old_end = page.extent_from(place.unit + 1)
    proof if is_right and is_before_end {
      block_reaches(blocks, @layout.zone_units, page, place.unit, old_end)
    }

    if page.site.first_unit <= end < old_end {
      spec whole = self
      @free_from(zone, number, end, edit page)
      proof one_zone_changed(whole, self, zone)
      prove if was_right and @wire.is_intact { @is_sound() and @has_shrunk(old self, place, units) }
    }

    if old_end < page.site.first_unit + page.site.units { break }
  }

  if end > old_end { fail ShrinkError.too_large }
  old_end - place.unit
}

// Frees the rest of the block that this unit is in. A slab's mark has to drop below it, until a
// sweep lists the new tail.
inline fn FarHeap.free_from(
  edit self,
  zone: ZoneNumber,
  number: Int,
  unit: Units,
  edit page: Page,
) {
  spec was_right = (old self).is_sound_in(zone)
    and not (old self).has_unsent(zone)
    and (old self).has_read(zone, old page)
    and 0 <= (old self).blocks(zone).owner(unit) < unit
  proved require zone < @layout.zones
    and 0 <= number < @layout.pages()
    and page.site == @layout.site(zone, number)
  proved require page.site.first_unit <= unit < page.site.end()
  proved require @is_settled(zone) and not @blank.has(zone)
  proved require @wire.memory.holds(page.site.address, page.bytes_read())
  claim counted((old @wire).cost(), @wire.cost())
  claim before Bus.read(address, into) { (old @layout).is_in_table(zone, address, into.size) }
  claim before Bus.write(address, data) { (old @layout).may_write(zone, address, data.size) }
  claim @keeps_others(old self, zone) and @is_settled(zone)
  claim @blocks(zone) == (old self).blocks(zone).shortened_to(unit)
  claim if was_right and @wire.is_intact { @is_sound_in(zone) }

  prove if was_right { @agrees_from(zone, 0) and @has_stored(zone, 0, max_pages) }
  @slabs.lower_mark(zone, unit.round_down(2))
  page.start_hole(unit - page.site.first_unit)
  @bounds[zone] = @layout.zone_units
  @ledger = proof_only(@ledger.with_blocks(zone, @blocks(zone).shortened_to(unit)))
  proof if was_right {
    block_was_shortened((old self).blocks(zone), @layout.zone_units, unit)
  }

  prove if was_right { @fits(zone, page) }
  size = @write_page(zone, number, edit page)
  @raise_record_size(zone, size)
  proof if was_right and @wire.is_intact {
    prove @blocks(zone).match_headers(@headers(zone), 0, @layout.zone_units)
    prove @lane_agrees(zone) and @slab_agrees(zone)
    prove @agrees_from(zone, 0) and @is_on_chip_from(zone, 0)
  }
}
