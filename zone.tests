import ./bus { Bus }
import ./chip { Chip }

with Bus = Chip.new(1024)

// A zone of 100 units, in slots 16 to 115.
const sample_table = Table { start: 0, end: 116 }

fn formatted() -> Cache {
  var cache = Cache()
  format(edit cache, sample_table)
  cache
}

fn slot_for(edit cache: Cache, units: Int) -> Slot {
  carve(edit cache, sample_table, units).slot else panic("no hole fits")
}

test "blocks are carved from the end until the zone is full" {
  var cache = formatted()
  expect carve(edit cache, sample_table, 101) == Carved { slot: none, bound: 100 }
  expect carve(edit cache, sample_table, 95) == Carved { slot: 21, bound: 5 }
  expect carve(edit cache, sample_table, 4) == Carved { slot: 17, bound: 1 }
  expect carve(edit cache, sample_table, 1) == Carved { slot: 16, bound: 0 }
  expect carve(edit cache, sample_table, 1) == Carved { slot: none, bound: 0 }
}

test "a freed block joins the holes on both sides" {
  var cache = formatted()
  sizes = [each(1, 2, 9), each(1, 2, 9), each(1, 2, 9)]
  slots = sizes.map(units => slot_for(edit cache, units))
  _ = slot_for(edit cache, 1)

  expect release(edit cache, sample_table, slots[0]) == sizes[0]
  expect release(edit cache, sample_table, slots[2]) == sizes[2]
  expect release(edit cache, sample_table, slots[1]) == sizes.sum()
  expect slots.all(slot => release(edit cache, sample_table, slot) is none)
}

test "a hole that fits is found behind smaller ones in its list" {
  var cache = formatted(), slots = List<Slot>()
  for units in [14, 9, 10] {
    slots.push(slot_for(edit cache, units))
    _ = slot_for(edit cache, 1)
  }

  _ = slot_for(edit cache, 64)
  for slot in slots { _ = release(edit cache, sample_table, slot) }
  expect carve(edit cache, sample_table, 15) == Carved { slot: none, bound: 14 }
  expect carve(edit cache, sample_table, 14).slot == slots[0]
}

test "a list that goes round in circles is reported" {
  var cache = formatted()
  cache.set(sample_table, 16, :links(Links { next: 16, previous: 16 }))
  expect carve(edit cache, sample_table, 101) fails Damaged {}
}
