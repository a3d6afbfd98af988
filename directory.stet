// The start of a heap's region, which says whether there's a save, and which of two slots has it.
//
//     | seal | settings | choice | slot 0 | slot 1 |
//
// There's a save if the seal is whole. A write that's cut may leave anything, so each one here
// covers either bytes that aren't in use, or a field whose every value would be right:
// - The settings are only written while the seal is broken, and a slot while it isn't chosen.
// - Once there's a save, the choice is only written when both slots are good.
// - The seal is only written when all that follows it is good.
//
// So nothing needs a checksum. Junk would have to match the 17 bytes of the seal and the settings.

must only panic explicitly

import ./bus { Address, Bus }
import ./layout { Layout }
import ./proofs/memory { Memory }
import ./proofs/cuts { Save, any_choice_will_do, directory_changed, no_save }
import ./wire { Wire, counted }

// A new format needs a new seal.
const seal: [u8; 4] = ['F', 'a', 'r', '1']

const settings_at = 4
pub const choice_at = 17
const slots_at = 18

pub type Slot = first | second

pub spec fn Slot.is_chosen_in(self, memory: Memory, plan: Layout) -> Bool {
  memory.at(plan.tables_start + choice_at) is some(choice) and choice % 2 == Int(self)
}

// Cancels any save with the same start, and records the settings for the saves to come.
pub fn reset(edit wire: Wire, plan: Layout, size: Size) {
  require 1 <= size <= 1 << 32
  proved require wire.save is none
  claim counted((old wire).cost(), wire.cost())
  claim Bus.read.calls.size == 1 and Bus.write.calls.size <= 2
  claim before Bus.read(address, into) { plan.is_in_directory(address, into.size) }
  claim before Bus.write(address, data) { plan.is_in_directory(address, data.size) }

  // A seal that's already broken is left alone, since a cut write could make it whole.
  var found = [u8(0); settings_at]
  wire.read(plan.tables_start, edit found)
  if found == seal { wire.write(plan.tables_start, [u8(0); settings_at]) }
  wire.write(plan.tables_start + settings_at, settings(plan, size))
}

// The slot of the latest save, if there is one with these settings.
pub fn find(edit wire: Wire, plan: Layout, size: Size) -> Slot? {
  require 1 <= size <= 1 << 32
  claim counted((old wire).cost(), wire.cost()) and Bus.write never called
  claim before Bus.read(address, into) { plan.is_in_directory(address, into.size) }
  claim wire.wrote_only(old wire, 0, 0)
  claim if result is some(slot) { slot.is_chosen_in(wire.memory, plan) }

  var found = [u8(0); slots_at]
  wire.read(plan.tables_start, edit found)
  if found[..settings_at] != seal or found[settings_at..choice_at] != settings(plan, size) {
    return none
  }

  if found[choice_at] % 2 == 0 { Slot.first } else { :second }
}

// The slot that a new save can be written to.
pub fn spare_slot(latest: Slot?) -> Slot {
  if latest == :first { :second } else { :first }
}

// Makes the spare slot the latest save. `next` is the save that it holds.
pub fn commit(edit wire: Wire, plan: Layout, latest: Slot?, next: ProofOnly<Save?> = no_save()) {
  spec is_ready = next is some(save)
    and save.plan == plan
    and save.slot == spare_slot(latest)
    and save.is_ready_in((old wire).memory)
  proved require not wire.is_intact
    or if wire.save is some(save) {
      save.plan == plan and latest == save.slot and save.is_on(wire.memory) and is_ready
    }

  claim if is_ready and next is some(save) {
    save.is_on(wire.memory) and save.has_same_flags((old wire).memory, wire.memory)
  }

  claim counted((old wire).cost(), wire.cost())
  claim before Bus.write(address, data) { plan.is_in_directory(address, data.size) }
  claim wire.memory.is_same_outside((old wire).memory, plan.tables_start, Slot.first.address(plan))

  address = plan.tables_start + choice_at
  proof if wire.is_intact and wire.save is some(save) and next is some(coming) {
    any_choice_will_do(save, coming, wire.memory)
  }

  wire.write(address, [u8(Int(spare_slot(latest)))], next)
  if latest is none { wire.write(plan.tables_start, seal) }
  proof if is_ready and next is some(save) {
    directory_changed(save, (old wire).memory, wire.memory, plan.tables_start, address + 1)
  }
}

pub fn Slot.address(self, plan: Layout) -> Address {
  plan.tables_start + slots_at + if self is :second { slot_bytes(plan) } else { 0 }
}

pub spec fn Slot.end(self, plan: Layout) -> Int {
  claim result <= plan.table_start(0)

  @address(plan) + slot_bytes(plan)
}

fn slot_bytes(plan: Layout) -> Int {
  (Int(plan.zones) * layout.directory_bytes_per_zone - slots_at) / 2
}

fn settings(plan: Layout, size: Size) -> [u8; choice_at - settings_at] {
  require 1 <= size <= 1 << 32

  var bytes = [u8(0); choice_at - settings_at]
  bytes.store_le32(0, plan.tables_start)
  bytes.store_le32(4, u32(size - 1))
  bytes.store_le32(8, plan.unit)
  bytes[12] = plan.zones
  bytes
}
