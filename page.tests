import ./bus { Bus, Cost }
import ./chip { Chip }

with Bus = Chip.new(2048)

const sample_site = Site { address: 100, first_unit: 0, units: 3000 }

// A hundred blocks of about 20 units, and then a hole. Its record is 81 bytes.
fn write_sample() {
  var page = Page.empty(sample_site), wire = Wire()
  for at in 0..2000 by 20 { page.start_block(at) }
  page.join(1960, 1961)
  page.start_block(1959)
  page.start_hole(2000)
  expect page.write(edit wire) == 81
  expect wire.cost() == Cost { writes: 1, bytes: 81 }
}

test "nearby frees go out in one burst, which leaves out the headers" {
  write_sample()
  var wire = Wire(), page = Page.read(edit wire, sample_site, 81)
  expect page.free(40) and page.free(60) and page.free(400)
  expect not page.free(each(40, 41, 2000, 2999))
  expect page.hole_size(60) == 40 and page.hole_size(2000) is none

  expect page.write(edit wire) == 84
  expect wire.cost() == Cost { reads: 1, writes: 1, bytes: 81 + 6 }
}

test "a page that hasn't changed isn't written" {
  write_sample()
  var wire = Wire(), page = Page.read(edit wire, sample_site, 81)
  _ = page.write(edit wire)
  expect wire.cost().writes == 0
}

test "a record that's longer than expected is still read whole" {
  write_sample()
  var wire = Wire()
  page = Page.read(edit wire, sample_site, each(0..81))
  expect page.next_hole(0) == 2000 and page.next_block(1961) == 1980
  expect wire.cost().reads == 2
}

type SampleUnit = Int where 0 <= it < 3000
type Change = block(SampleUnit) | hole(SampleUnit) | free(SampleUnit) | join(SampleUnit, u8)

test "each change is there when the page is read again" (changes: List<Change>) {
  var wire = Wire(), page = Page.empty(sample_site)
  for change in changes {
    match change {
      :block(at) => page.start_block(at)
      :hole(at) => page.start_hole(at)
      :free(at) => _ = page.free(min(page.next_block(at), 2999))
      :join(at, units) => page.join(at + 1, at + 1 + units)
    }

    size = page.write(edit wire)
    again = Page.read(edit wire, sample_site, size)
    expect again.starts == page.starts and again.holes == page.holes
    page = copy again
  }

  expect wire.cost() == Bus.traffic
}

test "a hole with no header is damage, and so is a zone whose first unit has none" {
  var wire = Wire(), page = Page.empty(sample_site)
  is_missing = each(true, false)
  if is_missing { page.join(0, 1) }
  size = page.write(edit wire)

  // The second extent, of one, is a hole.
  if not is_missing { Bus.write(100 + 2, [1, 0xc0, 0b10]) }
  expect Page.read(edit wire, sample_site, size) fails Damaged {}
}

const copy_site = Site { ..sample_site, address: 1000 }

test "a copy moves little more than its record" {
  write_sample()
  var wire = Wire()
  copy_record(edit wire, sample_site, copy_site, [])
  expect Bus.memory[1000..1081] == Bus.memory[100..181]
  expect wire.cost() == Cost { reads: 2, writes: 1, bytes: 104 + 81 }

  wire.reset_cost()
  copy_record(edit wire, sample_site, copy_site, copy Bus.memory[100..190])
  expect wire.cost() == Cost { writes: 1, bytes: 81 }
}

test "a copy of a wiped record is wiped too" {
  var wire = Wire()
  Bus.write(100, [u8(0); 4])
  copy_record(edit wire, sample_site, copy_site, [])
  expect Page.read(edit wire, copy_site, 0) fails Damaged {}
}
