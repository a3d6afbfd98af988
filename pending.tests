test "frees are gathered by zone, and come out in order of slot" {
  var pending = Pending()
  for (zone, slot) in [(5, 90), (2, 40), (5, 17), (9, 16), (5, 30), (9, 18)] {
    expect pending.add(Place { zone, slot })
  }

  expect not pending.add(Place { zone: 5, slot: 30 }) and pending.size == 6
  expect pending.fullest_zone() == 5
  expect List.filled_by(4, _ => pending.take_from(5)) == [17, 30, 90, none]
  expect pending.fullest_zone() == 9 and pending.size == 3
}

test "a full queue gives everything back" {
  var pending = Pending()
  for n in reverse 0..capacity { expect pending.add(Place { zone: 63, slot: 16 + n }) }
  for n in 0..capacity { expect pending.take_from(63) == 16 + n }
  expect pending.fullest_zone() is none
}
