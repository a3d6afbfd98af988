// A set of zones, with a bit for each.

import ./layout { ZoneCount, ZoneNumber, max_zones }

pub type ZoneSet { bits: u64 }

pub fn ZoneSet.new() -> ZoneSet { ZoneSet { bits: 0 } }

pub fn ZoneSet.first(count: ZoneCount) -> ZoneSet {
  ZoneSet { bits: u64.max_value() >> (max_zones - count) }
}

pub spec fn ZoneSet.is_subset_of(self, other: ZoneSet) -> Bool {
  every zone in 0..max_zones { other.has(zone) or not @has(zone) }
}

// A number that falls whenever a zone is removed, to show that a loop ends.
pub spec fn ZoneSet.weight(self) -> Int { @bits }

pub proof fn weighs_less(part: ZoneSet, whole: ZoneSet, missing: ZoneNumber) {
  require part.is_subset_of(whole)
  claim 0 <= part.weight() <= whole.weight()
  claim if whole.has(missing) and not part.has(missing) { part.weight() < whole.weight() }
}

pub fn ZoneSet.is_empty(self) -> Bool { @bits == 0 }
pub fn ZoneSet.has(self, zone: ZoneNumber) -> Bool { (@bits & bit(zone)) != 0 }

pub fn ZoneSet.add(edit self, zone: ZoneNumber) {
  claim every other in 0..max_zones { @has(other) == ((old self).has(other) or other == zone) }

  @bits |= bit(zone)
}

pub fn ZoneSet.remove(edit self, zone: ZoneNumber) {
  claim every other in 0..max_zones { @has(other) == ((old self).has(other) and other != zone) }
  claim if (old self).has(zone) { @weight() < (old self).weight() }

  @bits &= ~bit(zone)
}

pub fn ZoneSet.set(edit self, zone: ZoneNumber, is_member: Bool) {
  claim every other in 0..max_zones {
    @has(other) == if other == zone { is_member } else { (old self).has(other) }
  }

  if is_member { @add(zone) } else { @remove(zone) }
}

pub fn ZoneSet.union(self, other: ZoneSet) -> ZoneSet {
  claim every zone in 0..max_zones { result.has(zone) == (@has(zone) or other.has(zone)) }

  ZoneSet { bits: @bits | other.bits }
}

pub fn ZoneSet.without(self, other: ZoneSet) -> ZoneSet {
  claim every zone in 0..max_zones { result.has(zone) == (@has(zone) and not other.has(zone)) }

  ZoneSet { bits: @bits & ~other.bits }
}

pub fn ZoneSet.below(self, zone: ZoneNumber) -> ZoneSet {
  ZoneSet { bits: @bits & (bit(zone) - 1) }
}

pub fn ZoneSet.count(self) -> Int { @bits.count_ones() }

// The lowest of the zones that score the most.
pub inline fn ZoneSet.max_by(self, score: pure fn(ZoneNumber) -> Int) -> ZoneNumber? {
  claim if result is some(zone) { @has(zone) } else { @is_empty() }

  var best = try @lowest(), rest = self
  while rest.lowest() is some(zone) {
    decreases rest.bits
    invariant @has(best) and rest.without(self).is_empty()
    invariant every other in 0..max_zones {
      rest.has(other) or not @has(other) or score(other) <= score(best)
    }

    if score(zone) > score(best) { best = zone }
    rest.remove(zone)
  }

  best
}

pub fn ZoneSet.lowest(self) -> ZoneNumber? {
  claim if result is some(zone) { @has(zone) } else { @is_empty() }

  if @bits == 0 { none } else { @bits.trailing_zeros() }
}

pub inline fn ZoneSet.lowest_where(self, is_wanted: pure fn(ZoneNumber) -> Bool) -> ZoneNumber? {
  claim if result is some(zone) { is_wanted(zone) }

  for zone in 0..max_zones {
    if @has(zone) and is_wanted(zone) { return zone }
  }

  none
}

fn bit(zone: ZoneNumber) -> u64 { u64(1) << zone }
