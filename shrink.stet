// How a block is cut short. Its size is only known on the chip, where it lasts until the next
// header. So a shrink checks that there's none before the new end, and starts a hole there.
//
//     before       b b b b b . . b
//     after        b b . . . . . b
//     headers      x   +     x   x

part of farheap

import hint

// Makes the changes that are waiting for a zone, if there are any, so that its records can be
// believed. A bad free can't be left waiting either, or it could take away a block that's later
// carved from the freed units.
fn FarHeap.catch_up(edit self, zone: ZoneNumber) fails HeapError {
  require zone < @layout.zones

  if @pending.zones.has(zone) or @slabs.unsent.has(zone) or @lane.has_unsent_in(zone) {
    @update(zone)
  }
}

// Returns false, and changes nothing, if the block has just so many units already.
fn FarHeap.cut_block(edit self, place: Place, units: Int) -> Bool fails HeapError | ShrinkError {
  require @layout.has(place) and units >= 1

  hint.no_inline()  // Or this page would still be on the stack during the caller's sweeps.
  (zone, end, first) = (place.zone, place.unit + units, @layout.page_of(place.unit))
  if @blank.has(zone) { fail ShrinkError.not_a_block }
  for number in first..@layout.pages() {
    var page = @read_page(zone, number)
    if number == first and page.block_from(place.unit) != place.unit {
      fail ShrinkError.not_a_block
    }

    next = page.extent_from(place.unit + 1)
    if end < next {
      @free_from(zone, number, end, edit page)
      return true
    }

    if next < page.site.first_unit + page.site.units or number == @layout.pages() - 1 {
      if end > next { fail ShrinkError.too_large }
      break
    }
  }

  false
}

// Frees the rest of the block that this unit is in. The zone can't stay a slab, since its blocks
// are no longer all one size.
inline fn FarHeap.free_from(
  edit self,
  zone: ZoneNumber,
  number: Int,
  unit: Units,
  edit page: Page,
) {
  if @slabs.zones().has(zone) and @split_slab is none { @split_slab = u8(zone) }
  @release_slab(zone)
  page.start_hole(unit - page.site.first_unit)
  @bounds[zone] = @layout.zone_units
  size = @write_page(zone, number, edit page)
  if size > @slabs.record_size(zone) { @slabs.set_record_size(zone, size) }
}
