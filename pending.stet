// Frees that haven't been applied to the chip yet. They're kept in order of address, so a zone's
// frees can be applied together.

must only panic explicitly

import ./keys { Keys, key_limit }
import ./layout { Layout, Place, ZoneNumber, max_pages, max_zones }
import ./marks { Position }
import ./page { Site }
import ./zones { ZoneSet }

// The room for them, in bytes.
const capacity = 242

// `zones` are those that have frees waiting.
pub type Pending { indexes: Keys<capacity>, pub readonly zones: ZoneSet }

// Whether a free of this unit is waiting.
pub spec fn Pending.has(self, plan: Layout, zone: Int, unit: Int) -> Bool {
  0 <= unit < plan.zone_units and @indexes.has(zone * plan.zone_units + unit)
}

// Whether each free is at a place in the layout, and `zones` are exactly those that have one.
pub spec fn Pending.is_sound(self, plan: Layout) -> Bool {
  opaque

  @indexes.top <= Int(plan.zones) * plan.zone_units
    and every zone in 0..max_zones { @zones.has(zone) == @has_any(plan, zone) }
}

spec fn Pending.has_any(self, plan: Layout, zone: Int) -> Bool {
  not @indexes.has_none(zone * plan.zone_units, (zone + 1) * plan.zone_units)
}

// What `is_sound` says of one zone.
pub proof fn marks_match_queue(queue: Pending, plan: Layout, zone: ZoneNumber) {
  require queue.is_sound(plan)
  claim queue.zones.has(zone) == any unit in 0..plan.zone_units { queue.has(plan, zone, unit) }
  claim if queue.zones.has(zone) { zone < plan.zones }

  prove every index: Int {
    if zone * plan.zone_units <= index < (zone + 1) * plan.zone_units and queue.indexes.has(index) {
      queue.has(plan, zone, index - zone * plan.zone_units)
    }
  }
}

pub fn Pending.new() -> Pending {
  claim result.zones.is_empty() and every plan: Layout { result.is_sound(plan) }

  Pending { indexes: Keys.new(), zones: ZoneSet() }
}

pub fn Pending.has_room(self) -> Bool { @indexes.has_room() }

// Returns false, and adds nothing, if the place is already waiting.
pub fn Pending.add(edit self, plan: Layout, place: Place) -> Bool {
  require @has_room()
  proved require @is_sound(plan) and plan.has(place)
  claim @is_sound(plan)
  claim result == not (old self).has(plan, place.zone, place.unit)
  claim every zone: Int {
    every unit: Int {
      @has(plan, zone, unit)
        == ((old self).has(plan, zone, unit) or (zone == place.zone and unit == place.unit))
    }
  }

  @zones.add(place.zone)
  @indexes.add(plan.index_of(place))
}

// The last of the zone's units that has a free waiting.
pub fn Pending.last_in(self, plan: Layout, zone: ZoneNumber) -> Int? {
  claim (result is not none) == @has_any(plan, zone)

  first = plan.index_of(Place { zone, unit: 0 })
  index = try @indexes.last_below(first + plan.zone_units)
  if index >= first { index - first } else { none }
}

// Which of the zone's pages have frees waiting.
pub fn Pending.pages_in(self, plan: Layout, zone: ZoneNumber) -> [Bool; max_pages] {
  claim every unit in 0..plan.zone_units {
    if @has(plan, zone, unit) { result[plan.page_of(unit)] }
  }

  var has_frees = [false; max_pages]
  first = plan.index_of(Place { zone, unit: 0 })
  @indexes.each(first, first + plan.zone_units, index => {
    invariant every unit in 0..plan.zone_units {
      if first + unit > index and @has(plan, zone, unit) { has_frees[plan.page_of(unit)] }
    }

    has_frees[plan.page_of(index - first)] = true
  })

  has_frees
}

// Removes a page's frees, and passes each to `apply`. If that returns false, the rest are left
// waiting, and this returns the place that was refused.
pub inline fn Pending.drain(
  edit self,
  plan: Layout,
  zone: ZoneNumber,
  site: Site,
  apply: fn(Position) -> Bool,
) -> Place? {
  spec end = site.first_unit + site.units
  proved require @is_sound(plan) and plan.is_site(zone, site)
  claim @is_sound(plan)
  claim if result is some(place) {
    place.zone == zone
      and site.first_unit <= place.unit < end
      and (old self).has(plan, zone, place.unit)
  }

  claim every other in 0..max_zones {
    every unit: Int {
      @has(plan, other, unit)
        == ((old self).has(plan, other, unit)
          and not (other == zone and (result?.unit else site.first_unit) <= unit < end))
    }
  }

  claim every other in 0..max_zones {
    other == zone or @zones.has(other) == (old @zones).has(other)
  }

  if not @zones.has(zone) { return none }
  first = plan.index_of(Place { zone, unit: site.first_unit })
  refused = @indexes.drain(first, first + site.units, index => apply(index - first))
  is_whole_zone = plan.pages() == 1 and refused is none
  if is_whole_zone or @last_in(plan, zone) is none { @zones.remove(zone) }
  Place { zone, unit: site.first_unit + (try refused) - first }
}

// The one of these zones with the most frees waiting, which gets the most out of one visit.
pub fn Pending.fullest_of(self, plan: Layout, choices: ZoneSet) -> ZoneNumber? {
  proved require @is_sound(plan)
  claim if result is some(zone) { choices.has(zone) } else { choices.is_empty() }

  var counts = [u32(0); max_zones]
  @indexes.each(0, key_limit, index => {
    invariant every count in counts { count + index < key_limit }

    counts[plan.zone_at(index)] += 1
  })

  choices.max_by(zone => counts[zone])
}

pub proof fn full_queue_has_a_zone(queue: Pending, plan: Layout) {
  require queue.is_sound(plan) and not queue.has_room()
  claim not queue.zones.is_empty()

  highest = queue.indexes.top - 1
  prove not queue.indexes.is_empty() and queue.indexes.has(highest)
  prove queue.has_any(plan, plan.zone_at(highest))
}
