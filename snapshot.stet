// What a save keeps of local memory, in the form that it has in a slot of the directory. The rest
// of a save is the zones' records.
//
//     | bookmark | lane | each zone's bound, kind and skipped flag | each zone's backup flag |
//
// The skipped flag is the top bit of the kind's byte. At most one zone has it, and only while
// captures are being kept apart.

must only panic explicitly

import ./bus { Address, Bus }
import ./directory { Slot }
import ./lane { Lane }
import ./layout { Layout, ZoneNumber, max_zones }
import ./positions { Damaged, number_at }
import ./proofs/memory { Memory }
import ./wire { Wire, counted }

const lane_at = 8
const entries_at = lane_at + lane.stored_bytes
const entry_bytes = 3
const kind_at = 2
const skipped_flag = 128  // This is added to a kind.
const max_bytes = entries_at + max_zones * (entry_bytes + 1)

pub type Snapshot { bytes: [u8; max_bytes] }

// A zone's part of the summary.
pub data Entry { bound: u16, kind: Kind, is_skipped: Bool }

// Only earlier versions saved a zone as a `split_slab`, which is a sparse one.
pub type Kind = dense | sparse | blank | slab_of_ones | slab_of_twos | split_slab

fn Entry.kind_byte(self) -> u8 { u8(Int(@kind) + Int(@is_skipped) * skipped_flag) }

pub spec fn Snapshot.has_lane(self, saved: Lane) -> Bool {
  saved.is_stored_as(@bytes[lane_at..entries_at])
}

pub spec fn Snapshot.has_entry(self, zone: ZoneNumber, entry: Entry) -> Bool {
  at = entries_at + zone * entry_bytes
  number_at(@bytes, at) == entry.bound and @bytes[at + kind_at] == entry.kind_byte()
}

pub spec fn Snapshot.is_blank(self, zone: ZoneNumber) -> Bool {
  @bytes[entries_at + zone * entry_bytes + kind_at] % skipped_flag == Int(Kind.blank)
}

// Whether there's nothing after so many entries, not even a backup flag.
pub spec fn Snapshot.ends_after(self, zones: Int) -> Bool {
  every at in 0..max_bytes { at < entries_at + zones * entry_bytes or @bytes[at] == 0 }
}

// These two leave out the backup flags, which change after a save.
pub spec fn Snapshot.is_stored_in(self, memory: Memory, plan: Layout, slot: Slot) -> Bool {
  memory.holds(slot.address(plan), @bytes[..backup_flags_at(plan)])
}

pub spec fn Snapshot.is_like(self, other: Snapshot, plan: Layout) -> Bool {
  opaque

  claim if result { @bookmark() == other.bookmark() }
  claim every saved: Lane { not result or @has_lane(saved) == other.has_lane(saved) }
  claim every zone in 0..plan.zones {
    not result
      or (@is_blank(zone) == other.is_blank(zone)
        and every entry: Entry { @has_entry(zone, entry) == other.has_entry(zone, entry) })
  }

  every at in 0..backup_flags_at(plan) { @bytes[at] == other.bytes[at] }
}

pub fn Snapshot.new(bookmark: u64, current: Lane) -> Snapshot {
  claim result.bookmark() == bookmark and result.has_lane(current) and result.ends_after(0)

  var bytes = [u8(0); max_bytes]
  bytes.store_le64(0, bookmark)
  bytes[lane_at..entries_at].copy_from(current.stored())
  Snapshot { bytes }
}

pub fn Snapshot.read(edit wire: Wire, plan: Layout, slot: Slot) -> Snapshot {
  claim counted((old wire).cost(), wire.cost())
  claim before Bus.read(address, into) { plan.is_in_directory(address, into.size) }
  claim wire.wrote_only(old wire, 0, 0)
  claim every written: Snapshot {
    if written.is_stored_in((old wire).memory, plan, slot) and wire.is_intact {
      result.is_like(written, plan)
    }
  }

  claim every zone in 0..plan.zones {
    wire.memory.at(backup_flag(plan, slot, zone)) is some(flag)
      and result.is_backed_up(plan, zone) == (flag != 0)
  }

  var snapshot = Snapshot { bytes: [0; max_bytes] }
  wire.read(slot.address(plan), edit snapshot.bytes[..size_for(plan)])
  snapshot
}

pub fn Snapshot.write(self, edit wire: Wire, plan: Layout, slot: Slot) {
  proved require wire.can_spare(slot.address(plan), slot.end(plan))
  claim counted((old wire).cost(), wire.cost())
  claim before Bus.write(address, data) { plan.is_in_directory(address, data.size) }
  claim wire.memory.is_same_outside((old wire).memory, slot.address(plan), slot.end(plan))
  claim @is_stored_in(wire.memory, plan, slot)
  claim every zone in 0..plan.zones {
    not @ends_after(plan.zones) or wire.memory.at(backup_flag(plan, slot, zone)) == 0
  }

  wire.write(slot.address(plan), @bytes[..size_for(plan)])
}

pub fn Snapshot.bookmark(self) -> u64 { @bytes.load_le64(0) }

pub fn Snapshot.lane(self, plan: Layout) -> Lane fails Damaged {
  Lane.load(@bytes[lane_at..entries_at], plan)
}

pub fn Snapshot.set_entry(edit self, zone: ZoneNumber, entry: Entry) {
  claim @has_entry(zone, entry) and @bookmark() == (old self).bookmark()
  claim if (old self).ends_after(zone) { @ends_after(zone + 1) }
  claim every saved: Lane { @has_lane(saved) == (old self).has_lane(saved) }
  claim every other in 0..zone {
    every kept: Entry { @has_entry(other, kept) == (old self).has_entry(other, kept) }
  }

  at = entries_at + zone * entry_bytes
  @bytes.store_le16(at, entry.bound)
  @bytes[at + kind_at] = entry.kind_byte()
}

// This fails if no zone of the layout could have that entry.
pub fn Snapshot.entry(self, plan: Layout, zone: ZoneNumber) -> Entry fails Damaged {
  claim if succeeds { @is_blank(zone) == (result.kind is :blank) }
  claim every entry: Entry {
    if succeeds and @has_entry(zone, entry) { result == entry }
  }

  at = entries_at + zone * entry_bytes
  bound = @bytes.load_le16(at)
  kind = Kind.all.get(@bytes[at + kind_at] % skipped_flag) else fail Damaged {}
  if bound > plan.zone_units or (kind is :blank and bound < plan.zone_units) { fail Damaged {} }
  Entry { bound, kind, is_skipped: @bytes[at + kind_at] >= skipped_flag }
}

// Whether the zone's saved records are in its backups. No zone's are when a snapshot is written.
pub fn Snapshot.is_backed_up(self, plan: Layout, zone: ZoneNumber) -> Bool {
  @bytes[backup_flags_at(plan) + zone] != 0
}

// Where that byte is on the chip.
pub fn backup_flag(plan: Layout, slot: Slot, zone: ZoneNumber) -> Address {
  require zone < plan.zones
  claim slot.address(plan) + backup_flags_at(plan) <= result < slot.end(plan)

  slot.address(plan) + backup_flags_at(plan) + zone
}

fn backup_flags_at(plan: Layout) -> Int { entries_at + Int(plan.zones) * entry_bytes }
fn size_for(plan: Layout) -> Int { backup_flags_at(plan) + plan.zones }
