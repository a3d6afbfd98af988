// The slabs, as they look from one zone. The claims in slabs.stet are in these terms.

part of slabs

// What always holds of a zone's entries.
spec fn Slabs.is_in_order(self, zone: ZoneNumber) -> Bool {
  (ones, twos) = (@classes[0], @classes[1])
  not (ones.zones.has(zone) and twos.zones.has(zone))
    and ones.is_in_order(zone, 1, @mark(zone))
    and twos.is_in_order(zone, 2, @mark(zone))
    and (every unit: Int {
      not @tails.has(zone, unit) or (twos.zones.has(zone) and unit < @mark(zone) and unit % 2 == 1)
    })
    and (@unsent.has(zone) or not @with_frees.has(zone))
    and (ones.zones.has(zone)
      or twos.zones.has(zone)
      or (@notes[zone].record_size() <= max_record and not @unsent.has(zone)))
}

spec fn Class.is_in_order(self, zone: ZoneNumber, stride: Int, mark: Int) -> Bool {
  (if @zones.has(zone) {
    mark <= max_units and is_multiple(mark, stride)
  } else {
    @run_zone != zone or @run_end == 0
  })
    and every unit: Int {
      not @spares.has(zone, unit)
        or (@zones.has(zone) and unit < mark and is_multiple(unit, stride))
    }
}

// The size of a slab's blocks, or 0 for an ordinary zone.
pub spec fn Slabs.size_in(self, zone: ZoneNumber) -> Int {
  opaque

  claim 0 <= result <= largest_units
  claim result > 0 or not @unsent.has(zone)
  claim @unsent.has(zone) or not @with_frees.has(zone)

  if @classes[1].zones.has(zone) { 2 } else if @classes[0].zones.has(zone) { 1 } else { 0 }
}

// A slab's mark, or 0 for an ordinary zone.
pub spec fn Slabs.mark_in(self, zone: ZoneNumber) -> Int {
  opaque

  claim 0 <= result <= max_units and is_multiple(result, @size_in(zone))
  claim result == if @size_in(zone) > 0 { @mark(zone) } else { 0 }

  if @size_in(zone) > 0 { @mark(zone) } else { 0 }
}

// Where the zone's run ends, or 0 if it has none.
pub spec fn Slabs.run_end(self, zone: ZoneNumber) -> Int {
  opaque

  claim 0 <= result and (result == 0 or @size_in(zone) > 0)

  class = @classes[Int(@size_in(zone) == 2)]
  if class.run_zone == zone { class.run_end } else { 0 }
}

pub spec fn Slabs.has_spare(self, zone: ZoneNumber, unit: Int) -> Bool {
  opaque

  claim if result {
    0 <= unit
      and unit + @size_in(zone) <= @mark_in(zone)
      and @size_in(zone) > 0
      and is_multiple(unit, @size_in(zone))
  }

  @classes[0].spares.has(zone, unit) or @classes[1].spares.has(zone, unit)
}

pub spec fn Slabs.has_tail(self, zone: ZoneNumber, unit: Int) -> Bool {
  opaque

  claim if result {
    0 < unit < @mark_in(zone) and @size_in(zone) == 2 and unit % 2 == 1
  }

  @tails.has(zone, unit)
}

pub spec fn Slabs.has_no_tails(self, zone: ZoneNumber) -> Bool {
  every unit: Int { not @has_tail(zone, unit) }
}

spec fn Slabs.has_same_tails(self, before: Slabs, zone: ZoneNumber) -> Bool {
  every unit: Int { @has_tail(zone, unit) == before.has_tail(zone, unit) }
}

pub spec fn Slabs.is_full(self, stride: Stride) -> Bool { @classes[stride - 1].spares.is_full() }

pub spec fn Slabs.is_within(self, plan: Layout) -> Bool {
  every zone in 0..max_zones {
    (zone < plan.zones or @size_in(zone) == 0)
      and max(@mark_in(zone), @run_end(zone)) <= plan.zone_units
  }
}

// What a unit will have in place of this header, once its zone is swept.
pub spec fn Slabs.overlay(self, zone: ZoneNumber, unit: Int, header: Header) -> Header {
  if @size_in(zone) == 0 or unit > @mark_in(zone) { return header }
  if unit == @mark_in(zone) { return header.or_hole() }
  if @has_spare(zone, unit) or @has_tail(zone, unit) {
    :hole
  } else if is_multiple(unit, @size_in(zone)) {
    :block
  } else {
    :absent
  }
}

// Whether the zone is as it was, except that it may have lost its run to another.
pub spec fn Slabs.is_same_in(self, before: Slabs, zone: ZoneNumber) -> Bool {
  @has_same_holes(before, zone)
    and @unsent.has(zone) == before.unsent.has(zone)
    and @with_frees.has(zone) == before.with_frees.has(zone)
}

pub spec fn Slabs.has_same_holes(self, before: Slabs, zone: ZoneNumber) -> Bool {
  @size_in(zone) == before.size_in(zone)
    and @mark_in(zone) == before.mark_in(zone)
    and (@run_end(zone) == before.run_end(zone) or @run_end(zone) == 0)
    and @has_same_tails(before, zone)
    and every unit: Int { @has_spare(zone, unit) == before.has_spare(zone, unit) }
}

pub spec fn Slabs.changed_only(self, before: Slabs, zone: ZoneNumber) -> Bool {
  every other in 0..max_zones { other == zone or @is_same_in(before, other) }
}

// Whether a block has been taken there, either from the spares or from the start of the run.
pub spec fn Slabs.is_carved_from(
  self,
  before: Slabs,
  zone: ZoneNumber,
  unit: Int,
  stride: Int,
) -> Bool {
  @size_in(zone) == stride
    and before.size_in(zone) == stride
    and @run_end(zone) == before.run_end(zone)
    and @has_same_tails(before, zone)
    and @unsent.has(zone)
    and @with_frees.has(zone) == before.with_frees.has(zone)
    and (every at: Int {
      @has_spare(zone, at) == (before.has_spare(zone, at) and at != unit)
    })
    and if before.has_spare(zone, unit) {
      @mark_in(zone) == before.mark_in(zone)
    } else {
      unit == before.mark_in(zone)
        and @mark_in(zone) == unit + stride
        and unit + stride <= @run_end(zone)
    }
}

// Whether a block that wasn't a spare has become one, and its zone is listed as having a free.
pub spec fn Slabs.has_kept(self, before: Slabs, zone: ZoneNumber, unit: Int) -> Bool {
  @size_in(zone) == before.size_in(zone)
    and @mark_in(zone) == before.mark_in(zone)
    and @run_end(zone) == before.run_end(zone)
    and @has_same_tails(before, zone)
    and not @has_tail(zone, unit + 1)
    and @with_frees.has(zone)
    and @has_spare(zone, unit)
    and not before.has_spare(zone, unit)
    and every at: Int {
      at == unit or @has_spare(zone, at) == before.has_spare(zone, at)
    }
}

// Whether the mark has risen to the hole `from..to`, and listed whatever it then passed.
pub spec fn Slabs.has_risen(self, before: Slabs, zone: ZoneNumber, from: Int, to: Int) -> Bool {
  stride = before.size_in(zone)
  start = max(before.mark_in(zone), if is_multiple(from, stride) { from } else { from - 1 })
  @size_in(zone) == stride
    and start <= @mark_in(zone) <= max(start, to)
    and (@run_end(zone) == 0 or (@run_end(zone) == to and from <= @mark_in(zone)))
    and every unit: Int {
      @has_spare(zone, unit)
          == (before.has_spare(zone, unit)
            or (max(start, from) <= unit < @mark_in(zone) and is_multiple(unit, stride)))
        and @has_tail(zone, unit)
          == (before.has_tail(zone, unit) or (unit == from and start < from < @mark_in(zone)))
    }
}
