// A free that a slab can't simply keep as a spare. It goes in the queue, or waits while room is
// made for it, there or among the spares.

part of farheap

// A sweep can move a slab's mark, so this starts again after each one.
fn FarHeap.free_slowly(edit self, place: Place) fails HeapError {
  require @layout.has(place)
  claim never fails :no_room
  claim counted((old @wire).cost(), @wire.cost())
  claim if fails or not @follows_soundly(old self) {
    @keeps_all(old self)
  } else {
    @is_sound() and @has_lost(old self, place)
  }

  claim if fails problem {
    @has_failed_to_free(old self, @layout.address_of(place), problem)
  }

  loop {
    decreases (@pending.zones.weight(), @total_marks())

    spec start = self
    verdict = @free_in_slab(place)
    proof one_mark_moved(start, self, place.zone)
    match verdict {
      :kept => return
      :bad => break
      :no_room(stride) => @shed_from(@slabs.first_to_shed(stride))
      :has_tail => @shed_from(place)
      :above_mark if not @pending.has_room() => {
        proof some_zone_has_frees(@pending, @layout)
        if @pending.fullest_of(@layout, @pending.zones) is some(zone) {
          spec before = @pending.zones
          @update(zone)
          proof weighs_less(@pending.zones, before, zone)
        }
      }

      :above_mark => if @queue_free(place) { return } else { break }
    }
  }

  fail :bad_free(@layout.address_of(place))
}

// Lowers a slab's mark to a spare, or to a block that has a tail.
fn FarHeap.shed_from(edit self, place: Place) fails HeapError {
  proved require @slabs.has_spare(place.zone, place.unit)
    or @slabs.has_tail(place.zone, place.unit + 1)
  claim never fails :no_room
  claim counted((old @wire).cost(), @wire.cost())

  // No zone gains waiting frees. The second claim follows, and shows that the caller's loop ends.
  claim @pending.zones.is_subset_of((old self).pending.zones)
  claim @pending.zones.weight() <= (old self).pending.zones.weight() by {
    weighs_less(@pending.zones, (old self).pending.zones, 0)
  }

  claim if succeeds { @total_marks() < (old self).total_marks() }
  claim @keeps_all(old self)
  claim if fails problem { @has_failed_fairly(old self, problem) }

  if @slabs.unsent.has(place.zone) { @update(place.zone) }
  @lower_mark(place.zone, place.unit)
  proof one_mark_moved(old self, self, place.zone)
}
