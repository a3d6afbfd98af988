import random

fn marks_at(positions: [Int]) -> Marks {
  var marks = Marks()
  for at in positions { marks.add(at) }
  marks
}

fn Marks.positions(self) -> List<Int> {
  List.filled_by(page_units, at => at).filter(at => @has(at))
}

// Checks that the set reads back as it was written, and returns its size on the chip.
fn round_trip(marks: Marks, units: Edge = page_units) -> Int {
  var bytes = [u8(0xa5); max_bytes + padding], back = Marks()
  size = marks.encode(edit bytes)
  bytes[size..].fill(0xa5)
  expect size_from_head(bytes.load_le16(0), units) == size
  back.decode(bytes, units)
  expect back == marks
  size
}

test "a few marks read back as they were written" (positions: List<Position>) {
  _ = round_trip(marks_at(positions.map(at => at)))
}

test "so do marks of any density, in a page of any size" (seed: u32) {
  var rng = random.new(seed), marks = Marks()
  units = 1 + rng.below([20, page_units][rng.below(2)])
  from = rng.below([min(units, 3), units][rng.below(2)])
  chance = [0.01, 0.1, 0.2, 0.5, 1.0][rng.below(5)]
  for at in from..units by 1 + rng.below(5) {
    if rng.chance(chance) { marks.add(at) }
  }

  _ = round_trip(marks, units)
}

test "a grid takes only its head, and sparse marks about a byte each" {
  var grid = Marks()
  grid.set_grid(each(1, 2), each(1, 64, 3637, page_units))
  expect round_trip(grid) == 2
  expect round_trip(Marks()) == 2
  expect round_trip(marks_at(List.filled_by(100, n => n * 30))) == 2 + 2
  expect round_trip(marks_at(List.filled_by(100, n => n * 30 + n % 2))) == 2 + 75
  expect round_trip(marks_at([page_units - 1])) == 2 + 2
}

test "a grid of two that's split once takes two bytes more, and any other split reads back too" {
  var marks = Marks()
  end = each(129, 3637, page_units)
  marks.set_grid(2, end)
  marks.add(each(1, 63, 65, 127))
  expect round_trip(marks, end) == 2 + 2

  match each(0, 1, 2) {
    0 => marks.add(3)
    1 => marks.remove(each(0, 64))
    else => marks.add(page_units - 1)
  }

  expect round_trip(marks) > 2 + 2
}

test "ranges and searches agree with a list" (positions: List<Position>, from: Edge, to: Edge) {
  var marks = marks_at(positions.map(at => at))
  all = marks.positions()
  even = marks_at(all.filter(at => at % 2 == 0))
  expect marks.next(from) == (all.first_where(at => at >= from) else page_units)

  odd = all.filter(at => at % 2 == 1)
  expect marks.next_except(even, from) == (odd.first_where(at => at >= from) else page_units)
  expect marks.previous_except(even, to) == odd.filter(at => at < to).max()

  marks.remove_range(from, to)
  expect marks.positions() == all.filter(at => not from <= at < to)
  marks.set_grid(2, to)
  expect marks.positions() == List.filled_by((to + 1) / 2, n => n * 2) + all.filter(at => at >= to)
}

test "a subset comes back from its ranks" (seed: u32) {
  var rng = random.new(seed), all = Marks(), part = Marks(), ranks = List<Int>(), back = Marks()
  (density, share) = ([0.02, 0.5, 0.99, 1.0][rng.below(4)], [0.01, 0.3, 1.0][rng.below(3)])
  members = List.filled_by(1 + rng.below(page_units), at => at).filter(_ => rng.chance(density))
  for rank, at in members {
    all.add(at)
    if not rng.chance(share) { continue }
    part.add(at)
    ranks.push(rank)
  }

  expect part.ranks_in(all).positions() == ranks
  back.add_ranks(marks_at(ranks), all)
  expect back == part
  if members.size < page_units {
    expect back.add_ranks(marks_at([members.size]), all) fails Damaged {}
  }
}

test "junk is either refused or read as marks inside the page" (junk: List<u8>, units: Edge) {
  var marks = Marks()
  marks.decode(junk + List.filled(max_bytes + padding, u8(1)), units) catch Damaged(_) { return }
  expect marks.next(units) == page_units
}

test "a wiped chip isn't taken for marks" {
  var marks = Marks()
  expect marks.decode([each(u8(0), 0xff); max_bytes + padding], page_units) fails Damaged {}
}
