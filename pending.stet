// Frees that haven't been applied to the chip yet. They're kept in order of address, so a zone's
// frees can be applied together.

import ./keys { Keys, key_limit }
import ./layout { Layout, Place, ZoneNumber, max_pages, max_zones }
import ./marks { Position }
import ./page { Site }
import ./zones { ZoneSet }

// The room for them, in bytes.
const capacity = 242

// `zones` are those that have frees waiting.
pub type Pending { indexes: Keys<capacity>, pub readonly zones: ZoneSet }

pub fn Pending.new() -> Pending { Pending { indexes: Keys.new(), zones: ZoneSet() } }

pub fn Pending.has_room(self) -> Bool { @indexes.has_room() }

// Returns false, and adds nothing, if the place is already waiting.
pub fn Pending.add(edit self, plan: Layout, place: Place) -> Bool {
  require @has_room()

  @zones.add(place.zone)
  @indexes.add(plan.index_of(place))
}

// The last of the zone's units that has a free waiting.
pub fn Pending.last_in(self, plan: Layout, zone: ZoneNumber) -> Int? {
  first = plan.index_of(Place { zone, unit: 0 })
  index = try @indexes.last_below(first + plan.zone_units)
  if index >= first { index - first } else { none }
}

// Which of the zone's pages have frees waiting.
pub fn Pending.pages_in(self, plan: Layout, zone: ZoneNumber) -> [Bool; max_pages] {
  var has_frees = [false; max_pages]
  first = plan.index_of(Place { zone, unit: 0 })
  @indexes.each(
    first,
    first + plan.zone_units,
    index => has_frees[(index - first) / plan.page_units()] = true,
  )
  has_frees
}

// Removes a page's frees, and passes each to `apply`. If that returns false, the rest are left
// waiting, and this returns the place that was refused.
pub inline fn Pending.drain(
  edit self,
  plan: Layout,
  zone: ZoneNumber,
  site: Site,
  apply: fn(Position) -> Bool,
) -> Place? {
  if not @zones.has(zone) { return none }
  first = plan.index_of(Place { zone, unit: site.first_unit })
  refused = @indexes.drain(first, first + site.units, index => apply(index - first))
  is_whole_zone = plan.pages() == 1 and refused is none
  if is_whole_zone or @last_in(plan, zone) is none { @zones.remove(zone) }
  Place { zone, unit: site.first_unit + (try refused) - first }
}

// The one of these zones with the most frees waiting, which gets the most out of one visit.
pub fn Pending.fullest_of(self, plan: Layout, choices: ZoneSet) -> ZoneNumber? {
  var counts = [u16(0); max_zones]
  @indexes.each(0, key_limit, index => counts[index / plan.zone_units] += 1)
  choices.max_by(zone => counts[zone])
}
