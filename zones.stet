// A set of zones, with a bit for each.

import ./layout { ZoneCount, ZoneNumber, max_zones }

pub type ZoneSet { bits: u64 }

pub fn ZoneSet.new() -> ZoneSet { ZoneSet { bits: 0 } }

pub fn ZoneSet.first(count: ZoneCount) -> ZoneSet {
  ZoneSet { bits: u64.max_value() >> (max_zones - count) }
}

pub fn ZoneSet.is_empty(self) -> Bool { @bits == 0 }
pub fn ZoneSet.has(self, zone: ZoneNumber) -> Bool { (@bits & bit(zone)) != 0 }
pub fn ZoneSet.add(edit self, zone: ZoneNumber) { @bits |= bit(zone) }
pub fn ZoneSet.remove(edit self, zone: ZoneNumber) { @bits &= ~bit(zone) }

pub fn ZoneSet.set(edit self, zone: ZoneNumber, is_member: Bool) {
  if is_member { @add(zone) } else { @remove(zone) }
}

pub fn ZoneSet.highest(self) -> ZoneNumber? {
  if @bits == 0 { none } else { @bits.bit_width() - 1 }
}

fn bit(zone: ZoneNumber) -> u64 { u64(1) << zone }
