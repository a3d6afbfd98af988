test "tables and blocks fill the region without overlapping" (start: u16, extra: u16, small: u8) {
  zones = each(1, 3, 64)
  unit = Int(small) + 1
  size = zones * (124 + unit + 4) + unit + extra
  layout = Layout(start, size, unit, zones)

  last_page = layout.site(zones - 1, layout.pages() - 1)
  last_backup = layout.site_in(:backups, zones - 1, layout.pages() - 1)
  room = page.room_for(last_page.units)
  expect layout.site(0, 0).address == start + zones * directory_bytes_per_zone
  expect last_page.first_unit + last_page.units == layout.zone_units
  expect last_page.address + room <= layout.site_in(:backups, zones - 1, 0).address
  expect last_backup.address + room <= layout.table_start(zones - 1) + layout.table_bytes()
  expect layout.table_start(zones - 1) + layout.table_bytes() <= layout.blocks_start
  expect layout.blocks_start % unit == 0

  last = Place { zone: zones - 1, unit: layout.zone_units - 1 }
  end = layout.address_of(last) + unit
  expect 0 <= start + size - end < zones * (unit + 65) + unit
  expect layout.place_of(end - unit) == last and layout.place_of(end) is none
}

test "only the start of a unit has a place" {
  layout = Layout(0, 4096, 32, 2)
  expect layout.place_of(layout.blocks_start) == Place { zone: 0, unit: 0 }
  expect layout.place_of(layout.blocks_start + 1) is none
  expect layout.place_of(layout.blocks_start - 32) is none
}

test "a region that can't be divided is refused" {
  expect Layout(0, each(0, 10, 190), 32, 1) fails :zones_too_small
  expect Layout(0, 191, 32, 1).zone_units == 1
  expect Layout(0, 4 << 20, 32, 1) fails :zones_too_large
  expect Layout(1, 1 << 32, 1024, 64) fails :past_last_address
  expect Layout(0, 1 << 32, 1024, 64) succeeds
}

test "a request is rounded up to whole units" {
  layout = Layout(0, 4096, 32, 2)
  expect [0, 1, 32, 33].map(bytes => layout.units_for(bytes)) == [1, 1, 1, 2]
}

test "a request of any size is rounded as a division would round it" (small: u32, other: u8) {
  unit = each(1, 32, 1024, Int(other) + 1)
  layout = Layout(0, 4096, unit, 1)
  for bytes in [0, unit, unit + 1, Int(small), 1 << 32, (1 << 32) + 1, 1 << 56] {
    expect layout.units_for(bytes) == max((bytes + unit - 1) / unit, 1)
  }
}
