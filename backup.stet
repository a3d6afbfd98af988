// Keeps a zone's records as they were at the latest save, while the heap goes on changing them.
//
// Before the first write to a zone after a save, its records are copied to their backups, and then
// its backup flag is set. Reopening copies them back, and then clears the flag. Each flag is a byte
// of the save, and is only written while both copies are good, so a cut can leave any value.

must only panic explicitly

import ./bus { Bus }
import ./directory { Slot }
import ./layout { Half, Layout, ZoneNumber }
import ./page { Site }
import ./proofs/ledger { stored_again }
import ./proofs/memory { Memory }
import ./proofs/cuts { Save, half_changed, half_is_spare, half_stays, flag_changed, pages_stay }
import ./snapshot
import ./wire { Wire, counted }

// Copies a zone's records into one half of its table, and flags that half as the save's. `known` is
// what has just been read from the site `visited`, which isn't read again.
pub fn move_to(
  edit wire: Wire,
  plan: Layout,
  slot: Slot,
  zone: ZoneNumber,
  half: Half,
  visited: Site? = none,
  known: [u8] = [],
) {
  require zone < plan.zones and known.size <= page.max_record
  proved require if visited is some(site) {
    known.size <= page.room_for(site.units) and wire.memory.holds(site.address, known)
  }

  proved require if wire.is_intact and wire.save is some(save) {
    save.plan == plan
      and save.slot == slot
      and save.is_on(wire.memory)
      and not save.snapshot.is_blank(zone)
      and save.flagged_half(wire.memory, zone) == half.other()
  }

  claim counted((old wire).cost(), wire.cost())
  claim before Bus.read(address, into) { plan.is_in_table(zone, address, into.size) }
  claim before Bus.write(address, data) { plan.may_write(zone, address, data.size) }
  claim half is :records or keeps_records(plan, zone, old wire, wire)
  claim (old wire).is_intact or not wire.is_intact
  claim if wire.is_intact and wire.save is some(save) {
    save.is_on(wire.memory) and every other in 0..plan.zones {
      save.flagged_half(wire.memory, other)
        == if other == zone { some(half) } else { save.flagged_half((old wire).memory, other) }
    }
  }

  for number in 0..plan.pages() {
    invariant counted((old wire).cost(), wire.cost())
    invariant wire.wrote_only(old wire, plan.half_start(zone, half), plan.half_end(zone, half))
    invariant if wire.is_intact and wire.save is some(save) {
      save.has_pages(half, wire.memory, zone, number)
    }

    (from, to) = (plan.site_in(half.other(), zone, number), plan.site_in(half, zone, number))
    spec before = wire.memory
    proof if wire.is_intact and wire.save is some(save) {
      is_partway(save, (old wire).memory, before, zone, half)
    }

    page.copy_record(edit wire, from, to, if from == visited { known } else { known[..0] })
    proof if wire.is_intact and wire.save is some(save) {
      pages_stay(save, half, before, wire.memory, zone, number)
      stored_again(save.ledger.zone(zone).headers, from, to, before, wire.memory)
    }
  }

  flag = snapshot.backup_flag(plan, slot, zone)
  spec copied = wire.memory
  proof if wire.is_intact and wire.save is some(save) {
    is_partway(save, (old wire).memory, copied, zone, half)
    prove every cut: Memory {
      if cut.is_rewritten(copied, flag, 1) { save.is_on(cut) }
    } by {
      flag_changed(save, copied, cut, zone)
    }
  }

  wire.write(flag, [u8(Int(half))])
  prove wire.memory.is_rewritten(copied, flag, 1)
}

// While one half is being written, the save is safe in the other.
proof fn is_partway(save: Save, before: Memory, now: Memory, zone: ZoneNumber, half: Half) {
  spec from = save.plan.half_start(zone, half)
  spec to = save.plan.half_end(zone, half)

  require save.is_on(before) and save.flagged_half(before, zone) == half.other()
  require now.keeps_outside(before, from, to)

  claim save.is_on(now) and save.has_same_flags(before, now) and save.can_spare(now, from, to)
  claim save.is_in(half.other(), now, zone)

  half_changed(save, before, now, zone, half)
}

// Whether no other zone's table was touched, and this one's records are as they were, as long as
// the chip keeps what's written to it.
pub spec fn keeps_records(plan: Layout, zone: ZoneNumber, before: Wire, after: Wire) -> Bool {
  table = plan.table_start(zone)
  (before.is_intact or not after.is_intact)
    and after.memory.is_same_from(
      plan.table_start(0),
      before.memory,
      table,
      table + plan.table_bytes(),
    )
    and (not after.is_intact
      or after.memory.keeps(before.memory, table, plan.half_end(zone, :records)))
}
