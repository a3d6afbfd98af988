// Keeps a zone's records as they were at the latest save, while the heap goes on changing them.
//
// Before the first write to a zone after a save, its records are copied to their backups, and then
// the save is marked to say so. Reopening copies them back, and then clears the mark. Each mark is
// a byte of its own, and is only written while both copies are good, so a cut can leave any value.

must only panic explicitly

import ./bus { Bus }
import ./directory { Slot }
import ./layout { Half, Layout, ZoneNumber }
import ./page { Site }
import ./snapshot
import ./wire { Wire, counted }

// Copies a zone's records into one half of its table, and marks that half as the save's. `known` is
// what has just been read from the site `visited`, which isn't read again.
pub fn move_to(
  edit wire: Wire,
  plan: Layout,
  slot: Slot,
  zone: ZoneNumber,
  half: Half,
  visited: Site? = none,
  known: [u8] = [],
) {
  require zone < plan.zones and known.size <= page.max_record
  claim counted((old wire).cost(), wire.cost())
  claim before Bus.read(address, into) { plan.is_in_table(zone, address, into.size) }
  claim before Bus.write(address, data) { plan.may_write(zone, address, data.size) }
  claim half is :records or keeps_records(plan, zone, old wire, wire)

  for number in 0..plan.pages() {
    invariant counted((old wire).cost(), wire.cost())
    invariant half is :records or keeps_records(plan, zone, old wire, wire)

    (from, to) = (plan.site_in(half.other(), zone, number), plan.site_in(half, zone, number))
    page.copy_record(edit wire, from, to, if from == visited { known } else { known[..0] })
  }

  wire.write(snapshot.backup_mark(plan, slot, zone), [u8(Int(half))])
}

// Whether no other zone's table was touched, and this one's records are as they were, as long as
// the chip keeps what's written to it.
pub spec fn keeps_records(plan: Layout, zone: ZoneNumber, before: Wire, after: Wire) -> Bool {
  table = plan.table_start(zone)
  (before.is_intact or not after.is_intact)
    and after.memory.is_same_from(
      plan.table_start(0),
      before.memory,
      table,
      table + plan.table_bytes(),
    )
    and (not after.is_intact
      or after.memory.keeps(before.memory, table, plan.half_end(zone, :records)))
}
