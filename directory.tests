import ./bus { Cost }
import ./chip { Chip }

with Bus = Chip.new(4096)

fn sample_plan() -> Layout { Layout(100, 3000, 32, 2) }

test "each commit chooses the other slot, until a reset cancels the save" {
  var wire = Wire(), latest: Slot? = none
  reset(edit wire, sample_plan(), 3000)
  expect find(edit wire, sample_plan(), 3000) is none

  for slot in [Slot.first, :second, :first, :second] {
    commit(edit wire, sample_plan(), latest)
    latest = find(edit wire, sample_plan(), 3000)
    expect latest == slot
  }

  reset(edit wire, sample_plan(), 3000)
  expect find(edit wire, sample_plan(), 3000) is none
}

test "a save is only found if every byte of its seal and its settings is right" {
  var wire = Wire()
  reset(edit wire, sample_plan(), 3000)
  commit(edit wire, sample_plan(), none)
  at = 100 + each(0..choice_at)
  Bus.write(at, [Bus.memory[at] ^ each(u8(1), 0x80)])
  expect find(edit wire, sample_plan(), 3000) is none
}

test "any byte is a choice of one slot or the other" {
  var wire = Wire()
  reset(edit wire, sample_plan(), 3000)
  commit(edit wire, sample_plan(), none)
  Bus.write(100 + choice_at, [u8(each(0..256))])
  expect find(edit wire, sample_plan(), 3000) is not none
}

test "a reset doesn't write over a seal that's already broken" {
  var wire = Wire()
  reset(edit wire, sample_plan(), 3000)
  expect wire.cost() == Cost { reads: 1, writes: 1, bytes: choice_at }
}
