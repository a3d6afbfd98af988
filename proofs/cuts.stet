// What it means for the chip to hold a save, and which bytes can be lost without harming it. Only
// proofs use this.

import ../directory { Slot }
import ../layout { Half, Layout, ZoneNumber }
import ../page { room_for }
import ../snapshot { Snapshot, backup_flag }
import ../zones { ZoneSet }
import ./ledger { Ledger, still_stored }
import ./memory { Memory }

pub spec data Save { plan: Layout, slot: Slot, snapshot: Snapshot, ledger: Ledger }

pub fn no_save() -> ProofOnly<Save?> { proof_only(none) }

// Whether reopening would get this save.
pub spec fn Save.is_on(self, memory: Memory) -> Bool {
  @slot.is_chosen_in(memory, @plan) and @is_ready_in(memory)
}

// The same, once its slot is chosen.
pub spec fn Save.is_ready_in(self, memory: Memory) -> Bool {
  opaque

  @snapshot.is_stored_in(memory, @plan, @slot) and every zone in 0..@plan.zones {
    @flagged_half(memory, zone) is some(half) and @is_in(half, memory, zone)
  }
}

// Which half of the zone's table its flag points to.
pub spec fn Save.flagged_half(self, memory: Memory, zone: ZoneNumber) -> Half? {
  if zone >= @plan.zones { return none }
  flag = try memory.at(backup_flag(@plan, @slot, zone))
  if flag == 0 { Half.records } else { :backups }
}

// Whether that half has the zone's saved records. A blank zone has none, and is never backed up.
pub spec fn Save.is_in(self, half: Half, memory: Memory, zone: ZoneNumber) -> Bool {
  opaque

  if @snapshot.is_blank(zone) {
    half is :records
  } else {
    @has_pages(half, memory, zone, @plan.pages())
  }
}

pub spec fn Save.has_pages(self, half: Half, memory: Memory, zone: ZoneNumber, count: Int) -> Bool {
  zone < @plan.zones and every number in 0..min(count, @plan.pages()) {
    @ledger.zone(zone).headers.is_stored(@plan.site_in(half, zone, number), memory)
  }
}

// Whether the save is on the chip, and these are the zones that it has no backups of.
pub spec fn Save.is_guarded(self, memory: Memory, needs_backup: ZoneSet) -> Bool {
  opaque

  @is_on(memory) and every zone in 0..@plan.zones {
    needs_backup.has(zone)
      == (not @snapshot.is_blank(zone) and @flagged_half(memory, zone) == :records)
  }
}

// Whether the save would be on the chip whatever happened to the bytes in `from..to`.
pub spec fn Save.can_spare(self, memory: Memory, from: Int, to: Int) -> Bool {
  every later: Memory { not later.keeps_outside(memory, from, to) or @is_on(later) }
}

// Whether the save is on the chip, and its flags are clear below this zone, and from there on are
// as `found` has them.
pub spec fn Save.is_restored_to(self, end: Int, memory: Memory, found: Snapshot) -> Bool {
  @is_on(memory) and every zone in 0..@plan.zones {
    @flagged_half(memory, zone)
      == if zone >= end and found.is_backed_up(@plan, zone) { Half.backups } else { :records }
  }
}

pub spec fn Save.has_same_flags(self, before: Memory, after: Memory) -> Bool {
  every zone in 0..@plan.zones { @flagged_half(after, zone) == @flagged_half(before, zone) }
}

// Records stay as they are while their own bytes do.
pub proof fn pages_stay(
  save: Save,
  half: Half,
  before: Memory,
  after: Memory,
  zone: ZoneNumber,
  count: Int,
) {
  require save.has_pages(half, before, zone, count)
  require after.keeps(
    before,
    save.plan.half_start(zone, half),
    min(save.plan.half_start(zone, half) + count * page.max_record, save.plan.half_end(zone, half)),
  )
  claim save.has_pages(half, after, zone, count)
}

pub proof fn half_stays(save: Save, half: Half, before: Memory, after: Memory, zone: ZoneNumber) {
  require save.is_in(half, before, zone)
  require save.snapshot.is_blank(zone)
    or after.keeps(before, save.plan.half_start(zone, half), save.plan.half_end(zone, half))
  claim save.is_in(half, after, zone)
}

// A save only needs its own slot of the directory.
pub proof fn directory_changed(save: Save, before: Memory, after: Memory, from: Int, to: Int) {
  require save.is_ready_in(before) and after.keeps_outside(before, from, to)
  require to <= save.slot.address(save.plan)
    or (save.slot.end(save.plan) <= from and to <= save.plan.table_start(0))
  claim save.is_ready_in(after) and save.has_same_flags(before, after)

  prove every zone in 0..save.plan.zones {
    save.flagged_half(after, zone) is some(half) and save.is_in(half, after, zone)
  } by {
    if save.flagged_half(before, zone) is some(half) { half_stays(save, half, before, after, zone) }
  }
}

// And it only needs the half of each table that's flagged.
pub proof fn half_changed(save: Save, before: Memory, after: Memory, zone: ZoneNumber, half: Half) {
  require save.is_on(before) and zone < save.plan.zones
  require save.snapshot.is_blank(zone) or save.flagged_half(before, zone) != half
  require after.keeps_outside(
    before,
    save.plan.half_start(zone, half),
    save.plan.half_end(zone, half),
  )
  claim save.is_on(after) and save.has_same_flags(before, after)

  prove every other in 0..save.plan.zones {
    save.flagged_half(after, other) is some(flagged) and save.is_in(flagged, after, other)
  } by {
    if save.flagged_half(before, other) is some(flagged) {
      half_stays(save, flagged, before, after, other)
    }
  }
}

pub proof fn half_is_spare(save: Save, memory: Memory, zone: ZoneNumber, half: Half) {
  spec from = save.plan.half_start(zone, half)
  spec to = save.plan.half_end(zone, half)

  require save.is_on(memory) and zone < save.plan.zones
  require save.snapshot.is_blank(zone) or save.flagged_half(memory, zone) != half

  claim save.can_spare(memory, from, to)

  prove every later: Memory {
    if later.keeps_outside(memory, from, to) { save.is_on(later) }
  } by {
    half_changed(save, memory, later, zone, half)
  }
}

// While both halves are good, any flag will do.
pub proof fn flag_changed(save: Save, before: Memory, after: Memory, zone: ZoneNumber) {
  require zone < save.plan.zones and save.is_on(before)
  require save.is_in(:records, before, zone) and save.is_in(:backups, before, zone)
  require after.is_rewritten(before, backup_flag(save.plan, save.slot, zone), 1)
  claim save.is_on(after)

  prove every other in 0..save.plan.zones {
    save.flagged_half(after, other) is some(half) and save.is_in(half, after, other)
  } by {
    if save.flagged_half(after, other) is some(half) {
      half_stays(save, half, before, after, other)
    }
  }
}

// A change to a zone's records, or just a read of them, leaves the save guarded.
pub proof fn still_guarded(
  save: Save,
  before: Memory,
  after: Memory,
  needs_backup: ZoneSet,
  zone: ZoneNumber,
) {
  require save.is_guarded(before, needs_backup) and zone < save.plan.zones
  require after.keeps_outside(before, 0, 0)
    or (not needs_backup.has(zone)
      and after.keeps_outside(
        before,
        save.plan.half_start(zone, :records),
        save.plan.half_end(zone, :records),
      ))
  claim save.is_guarded(after, needs_backup)

  if after.keeps_outside(before, 0, 0) {
    directory_changed(save, before, after, 0, 0)
  } else {
    half_changed(save, before, after, zone, :records)
  }
}

pub proof fn other_slot_is_spare(save: Save, memory: Memory, slot: Slot) {
  spec from = slot.address(save.plan)
  spec to = slot.end(save.plan)

  require save.is_on(memory) and slot != save.slot

  claim save.can_spare(memory, from, to)

  prove every later: Memory {
    if later.keeps_outside(memory, from, to) { save.is_on(later) }
  } by {
    directory_changed(save, memory, later, from, to)
  }
}

// While both slots are good, so is any choice.
pub proof fn any_choice_will_do(save: Save, next: Save, memory: Memory) {
  spec address = save.plan.tables_start + directory.choice_at

  require save.is_ready_in(memory) and next.is_ready_in(memory)
  require next.plan == save.plan and next.slot != save.slot

  claim every cut: Memory {
    if cut.is_rewritten(memory, address, 1) { save.is_on(cut) or next.is_on(cut) }
  } by {
    // Both saves stay ready, and the byte is either even or odd.
    directory_changed(save, memory, cut, address, address + 1)
    directory_changed(next, memory, cut, address, address + 1)
  }
}
