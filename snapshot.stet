// What a save keeps of local memory, in the form that it has in a slot of the directory. The rest
// of a save is the zones' records.
//
//     | bookmark | lane | each zone's bound and kind | each zone's backup mark |

must only panic explicitly

import ./bus { Address, Bus }
import ./directory { Slot }
import ./lane { Lane }
import ./layout { Layout, ZoneNumber, max_zones }
import ./marks { Damaged }
import ./wire { Wire, counted }

const lane_at = 8
const entries_at = lane_at + lane.stored_bytes
const entry_bytes = 3
const kind_at = 2
const max_bytes = entries_at + max_zones * (entry_bytes + 1)

pub type Snapshot { bytes: [u8; max_bytes] }

// A zone's part of the summary.
pub data Entry { bound: u16, kind: Kind }

pub type Kind = dense | sparse | blank | slab_of_ones | slab_of_twos

pub fn Snapshot.new(bookmark: u64) -> Snapshot {
  var bytes = [u8(0); max_bytes]
  bytes.store_le64(0, bookmark)
  Snapshot { bytes }
}

pub fn Snapshot.read(edit wire: Wire, plan: Layout, slot: Slot) -> Snapshot {
  claim counted((old wire).cost(), wire.cost())
  claim before Bus.read(address, into) { plan.is_in_directory(address, into.size) }

  var snapshot = Snapshot(0)
  wire.read(slot.address(plan), edit snapshot.bytes[..size_for(plan)])
  snapshot
}

pub fn Snapshot.write(self, edit wire: Wire, plan: Layout, slot: Slot) {
  claim counted((old wire).cost(), wire.cost())
  claim before Bus.write(address, data) { plan.is_in_directory(address, data.size) }
  claim wire.memory.is_same_outside((old wire).memory, slot.address(plan), plan.table_start(0))

  wire.write(slot.address(plan), @bytes[..size_for(plan)])
}

pub fn Snapshot.bookmark(self) -> u64 { @bytes.load_le64(0) }

pub fn Snapshot.set_lane(edit self, current: Lane) {
  @bytes[lane_at..entries_at].copy_from(current.stored())
}

pub fn Snapshot.lane(self, plan: Layout) -> Lane fails Damaged {
  Lane.load(@bytes[lane_at..entries_at], plan)
}

pub fn Snapshot.set_entry(edit self, zone: ZoneNumber, entry: Entry) {
  at = entries_at + zone * entry_bytes
  @bytes.store_le16(at, entry.bound)
  @bytes[at + kind_at] = u8(Int(entry.kind))
}

// This fails if no zone of the layout could have that entry.
pub fn Snapshot.entry(self, plan: Layout, zone: ZoneNumber) -> Entry fails Damaged {
  at = entries_at + zone * entry_bytes
  bound = @bytes.load_le16(at)
  kind = Kind.all.get(@bytes[at + kind_at]) else fail Damaged {}
  if bound > plan.zone_units or (kind is :blank and bound < plan.zone_units) { fail Damaged {} }
  Entry { bound, kind }
}

// Whether the zone's saved records are in its backups. No zone's are when a snapshot is written.
pub fn Snapshot.is_backed_up(self, plan: Layout, zone: ZoneNumber) -> Bool {
  @bytes[marks_at(plan) + zone] != 0
}

// Where that byte is on the chip.
pub fn backup_mark(plan: Layout, slot: Slot, zone: ZoneNumber) -> Address {
  require zone < plan.zones
  claim plan.is_in_directory(result, 1)

  slot.address(plan) + marks_at(plan) + zone
}

fn marks_at(plan: Layout) -> Int { entries_at + Int(plan.zones) * entry_bytes }
fn size_for(plan: Layout) -> Int { marks_at(plan) + plan.zones }
