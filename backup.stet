// Keeps a zone's records as they were at the latest save, while the heap goes on changing them.
//
// Before the first write to a zone after a save, its records are copied to their backups, and then
// the save is marked to say so. Reopening copies them back, and then clears the mark. Each mark is
// a byte of its own, and is only written while both copies are good, so a cut can leave any value.

must only panic explicitly

import ./directory { Slot }
import ./layout { Layout, ZoneNumber }
import ./page { Page }
import ./snapshot
import ./wire { Wire }

// `visited` is the page that's about to be written. If its record was read, it isn't read again.
pub fn make(edit wire: Wire, plan: Layout, slot: Slot, zone: ZoneNumber, visited: Page) {
  require zone < plan.zones

  for number in 0..plan.pages() {
    (site, backup) = (plan.site(zone, number), plan.backup_site(zone, number))
    if site == visited.site and not visited.bytes_read().is_empty() {
      wire.write(backup.address, visited.bytes_read())
    } else {
      page.copy_record(edit wire, site, backup)
    }
  }

  wire.write(snapshot.backup_mark(plan, slot, zone), [1])
}

pub fn restore(edit wire: Wire, plan: Layout, slot: Slot, zone: ZoneNumber) {
  require zone < plan.zones

  for number in 0..plan.pages() {
    page.copy_record(edit wire, plan.backup_site(zone, number), plan.site(zone, number))
  }

  wire.write(snapshot.backup_mark(plan, slot, zone), [0])
}
