test "a header reads back as it was written" (header: Header) {
  expect decode(encode(header)) == header
}

test "each size is in the first list whose ceiling it's under" {
  for units in 1..=max_units {
    list = list_for(units)
    expect units <= list_ceiling(list)
    expect list == 0 or units > list_ceiling(list - 1)
  }
}
