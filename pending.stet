// Frees that haven't been applied to the chip yet. They're kept in order of address, so a zone's
// frees can be applied together.

must only panic explicitly

import ./keys { Key, Keys, key_limit }
import ./layout { Layout, Place, ZoneNumber, max_pages, max_zones }
import ./page { Page }
import ./zones { ZoneSet }

// The room for them, in bytes.
const capacity = 234

// `zones` are those that have frees waiting.
pub type Pending { indexes: Keys<capacity>, pub readonly zones: ZoneSet }

// Whether a free of this unit is waiting.
pub spec fn Pending.has(self, plan: Layout, zone: Int, unit: Int) -> Bool {
  opaque

  claim if result { 0 <= unit < plan.zone_units }

  0 <= unit < plan.zone_units and @indexes.has(zone * plan.zone_units + unit)
}

// Whether these are the frees that were waiting `before`, apart from some of one zone's.
pub spec fn Pending.is_part_of(self, before: Pending, plan: Layout, zone: Int) -> Bool {
  every other in 0..max_zones {
    every unit: Int {
      @has(plan, other, unit) == before.has(plan, other, unit)
        or (other == zone and not @has(plan, other, unit))
    }
  }
}

// Whether each free is at a place in the layout, and `zones` are exactly those that have one.
pub spec fn Pending.is_sound(self, plan: Layout) -> Bool {
  opaque

  claim every zone in plan.zones..max_zones { not (result and @zones.has(zone)) }

  @indexes.top <= Int(plan.zones) * plan.zone_units
    and every zone in 0..max_zones { @zones.has(zone) == @has_any(plan, zone) }
}

spec fn Pending.has_any(self, plan: Layout, zone: Int) -> Bool {
  not @indexes.has_none(zone * plan.zone_units, (zone + 1) * plan.zone_units)
}

// What `is_sound` says of one zone.
pub proof fn zones_match_queue(queue: Pending, plan: Layout, zone: ZoneNumber) {
  require queue.is_sound(plan)
  claim queue.zones.has(zone) == any unit in 0..plan.zone_units { queue.has(plan, zone, unit) }
}

pub fn Pending.new() -> Pending {
  claim result.zones.is_empty() and every plan: Layout { result.is_sound(plan) }

  Pending { indexes: Keys.new(), zones: ZoneSet() }
}

pub spec fn Pending.is_empty(self) -> Bool { @indexes.is_empty() }

pub fn Pending.has_room(self) -> Bool { @indexes.has_room() }

// Returns false, and adds nothing, if the place is already waiting.
pub fn Pending.add(edit self, plan: Layout, place: Place) -> Bool {
  require @has_room()
  proved require @is_sound(plan) and plan.has(place)
  claim @is_sound(plan)
  claim result == not (old self).has(plan, place.zone, place.unit)
  claim every zone: Int {
    every unit: Int {
      @has(plan, zone, unit)
        == ((old self).has(plan, zone, unit) or (zone == place.zone and unit == place.unit))
    }
  }

  @zones.add(place.zone)
  @indexes.add(plan.index_of(place))
}

// The last of the zone's units that has a free waiting.
pub fn Pending.last_in(self, plan: Layout, zone: ZoneNumber) -> Int? {
  claim (result is not none) == @has_any(plan, zone)

  first = plan.index_of(Place { zone, unit: 0 })
  index = try @indexes.last_below(first + plan.zone_units)
  if index >= first { index - first } else { none }
}

// Which of the zone's pages have frees waiting.
pub fn Pending.pages_in(self, plan: Layout, zone: ZoneNumber) -> [Bool; max_pages] {
  claim every unit in 0..plan.zone_units {
    if @has(plan, zone, unit) { result[plan.page_of(unit)] }
  }

  var has_frees = [false; max_pages]
  first = plan.index_of(Place { zone, unit: 0 })
  @indexes.each(first, first + plan.zone_units, index => {
    invariant every unit in 0..plan.zone_units {
      if first + unit > index and @has(plan, zone, unit) { has_frees[plan.page_of(unit)] }
    }

    has_frees[plan.page_of(index - first)] = true
  })

  has_frees
}

// Applies a page's frees, last first. If one isn't a block, it's dropped and returned, and the rest
// are left waiting. In a zone of several pages, this raises `bound` to cover the holes that it
// makes.
pub fn Pending.apply(
  edit self,
  plan: Layout,
  zone: ZoneNumber,
  edit page: Page,
  edit bound: u16,
) -> Place? {
  spec site = old page.site
  proved require @is_sound(plan) and plan.is_site(zone, page.site)
  claim @is_sound(plan) and @zones.is_subset_of(old @zones)
  claim every other in 0..max_zones {
    other == zone or @zones.has(other) == (old @zones).has(other)
  }

  // No free is lost: each one that leaves the queue is either applied or returned.
  claim every other in 0..max_zones {
    every unit: Int {
      @has(plan, other, unit)
        == ((old self).has(plan, other, unit)
          and not (other == zone and (result?.unit else site.first_unit) <= unit < site.end()))
    }
  }

  claim every unit in site.first_unit..site.end() {
    if (old self).has(plan, zone, unit) and unit > (result?.unit else -1) {
      (old page).header(unit) is :block and page.header(unit) is :hole
    } else {
      page.header(unit) == (old page).header(unit)
    }
  }

  claim if result is some(place) {
    place.zone == zone
      and site.first_unit <= place.unit < site.end()
      and (old self).has(plan, zone, place.unit)
      and (old page).header(place.unit) is not :block
  }

  claim bound >= old bound
  claim plan.pages() == 1 or bound >= plan.zone_units or page.bounds_new_holes(old page, bound)

  if not @zones.has(zone) { return none }
  zone_start = plan.index_of(Place { zone, unit: 0 })
  refused = drain_into(edit @indexes, plan, zone_start, edit page, edit bound)
  is_whole_zone = plan.pages() == 1 and refused is none
  if is_whole_zone or @last_in(plan, zone) is none { @zones.remove(zone) }
  proof one_zone_drained(old self, self, plan, zone)
  Place { zone, unit: (try refused) - zone_start }
}

// Returns the index that wasn't a block, if there was one.
inline fn drain_into(
  edit indexes: Keys<capacity>,
  plan: Layout,
  zone_start: Key,
  edit page: Page,
  edit bound: u16,
) -> Key? {
  spec from = zone_start + old page.site.first_unit
  spec to = zone_start + (old page).site.end()
  claim if result is some(index) {
    from <= index < to
      and (old indexes).has(index)
      and (old page).header(index - zone_start) is not :block
  }

  claim every index: Int {
    indexes.has(index) == ((old indexes).has(index) and not (result else from) <= index < to)
  }

  claim has_freed(page, old page, old indexes, zone_start, result else -1)
  claim bound >= old bound
  claim plan.pages() == 1 or bound >= plan.zone_units or page.bounds_new_holes(old page, bound)

  first = zone_start + page.site.first_unit
  var cursor = indexes.cursor(first + page.site.units), refused: Key? = none
  while cursor.key() >= first and refused is none {
    invariant if refused is some(index) {
      max(first, cursor.key() + 1) <= index < first + page.site.units
        and indexes.has(index)
        and (old page).header(index - zone_start) is not :block
    }

    invariant has_freed(page, old page, indexes, zone_start, refused else cursor.key())

    // Blocks are freed last first, so a hole that grows is measured again.
    invariant plan.pages() == 1
      or bound >= plan.zone_units
      or page.bounds_new_holes(old page, bound)
    decreases cursor.key() + 1

    at = cursor.key() - first
    if not page.free(at) {
      refused = cursor.key()
    } else if plan.pages() > 1 {
      // A zone of one page is always swept, which finds its bound.
      size = page.hole_size(at)
      bound = max(bound, u16(size else plan.zone_units))
    }

    indexes.advance(edit cursor)
  }

  indexes.remove_passed(cursor)
  refused
}

// Whether the page has changed by just the frees whose indexes are above `last`.
spec fn has_freed(
  page: Page,
  before: Page,
  indexes: Keys<capacity>,
  zone_start: Int,
  last: Int,
) -> Bool {
  every unit in before.site.first_unit..before.site.end() {
    if indexes.has(zone_start + unit) and zone_start + unit > last {
      before.header(unit) is :block and page.header(unit) is :hole
    } else {
      page.header(unit) == before.header(unit)
    }
  }
}

// The one of these zones with the most frees waiting, which gets the most out of one visit.
pub fn Pending.fullest_of(self, plan: Layout, choices: ZoneSet) -> ZoneNumber? {
  proved require @is_sound(plan)
  claim if result is some(zone) { choices.has(zone) } else { choices.is_empty() }

  var counts = [u32(0); max_zones]
  @indexes.each(0, key_limit, index => counts[plan.zone_at(index)] += 1)

  choices.max_by(zone => counts[zone])
}

pub proof fn some_zone_has_frees(queue: Pending, plan: Layout) {
  require queue.is_sound(plan)
  claim queue.is_empty() or not queue.zones.is_empty()
  claim queue.has_room() or not queue.is_empty()

  if not queue.is_empty() {
    highest = queue.indexes.top - 1
    prove queue.indexes.has(highest)
  }
}

proof fn one_zone_drained(before: Pending, after: Pending, plan: Layout, zone: ZoneNumber) {
  require before.is_sound(plan) and after.zones.has(zone) == after.has_any(plan, zone)
  require every other in 0..max_zones {
    other == zone or after.zones.has(other) == before.zones.has(other)
  }

  require every index: Int {
    after.indexes.has(index) == before.indexes.has(index)
      or (zone * plan.zone_units <= index < (zone + 1) * plan.zone_units
        and before.indexes.has(index))
  }

  claim after.is_sound(plan)

  prove after.indexes.top == 0 or before.indexes.has(after.indexes.top - 1)
}
