// Keeps a zone's records as they were at the latest save, while the heap goes on changing them.
//
// Before the first write to a zone after a save, its records are copied to their backups, and then
// the save is marked to say so. Reopening copies them back, and then clears the mark. Each mark is
// a byte of its own, and is only written while both copies are good, so a cut can leave any value.

must only panic explicitly

import ./bus { Bus }
import ./directory { Slot }
import ./layout { Layout, ZoneNumber }
import ./page { Page }
import ./snapshot
import ./wire { Wire, counted }

// `visited` is the page that's about to be written. If its record was read, it isn't read again.
pub fn make(edit wire: Wire, plan: Layout, slot: Slot, zone: ZoneNumber, visited: Page) {
  require zone < plan.zones
  claim counted((old wire).cost(), wire.cost())
  claim before Bus.read(address, into) { plan.is_in_table(zone, address, into.size) }
  claim before Bus.write(address, data) { plan.may_write(zone, address, data.size) }
  claim keeps_records(plan, zone, old wire, wire)

  for number in 0..plan.pages() {
    invariant counted((old wire).cost(), wire.cost()) and keeps_records(plan, zone, old wire, wire)

    (site, backup) = (plan.site(zone, number), plan.backup_site(zone, number))
    if site == visited.site and not visited.bytes_read().is_empty() {
      wire.write(backup.address, visited.bytes_read())
    } else {
      page.copy_record(edit wire, site, backup)
    }
  }

  wire.write(snapshot.backup_mark(plan, slot, zone), [1])
}

pub fn restore(edit wire: Wire, plan: Layout, slot: Slot, zone: ZoneNumber) {
  require zone < plan.zones
  claim counted((old wire).cost(), wire.cost())
  claim before Bus.read(address, into) { plan.is_in_table(zone, address, into.size) }
  claim before Bus.write(address, data) { plan.may_write(zone, address, data.size) }

  for number in 0..plan.pages() {
    invariant counted((old wire).cost(), wire.cost())

    page.copy_record(edit wire, plan.backup_site(zone, number), plan.site(zone, number))
  }

  wire.write(snapshot.backup_mark(plan, slot, zone), [0])
}

// Whether no other zone's table was touched, and this one's records are as they were, as long as
// the chip keeps what's written to it.
pub spec fn keeps_records(plan: Layout, zone: ZoneNumber, before: Wire, after: Wire) -> Bool {
  table = plan.table_start(zone)
  (before.is_intact or not after.is_intact)
    and after.memory.is_same_from(
      plan.table_start(0),
      before.memory,
      table,
      table + plan.table_bytes(),
    )
    and (not after.is_intact or after.memory.keeps(before.memory, table, plan.backups_start(zone)))
}
