import random

fn set_of(positions: [Int]) -> PositionSet {
  var set = PositionSet()
  for at in positions { set.add(at) }
  set
}

fn PositionSet.positions(self) -> List<Int> {
  List.filled_by(page_units, at => at).filter(at => @has(at))
}

// Checks that the set reads back as it was written, and returns its size on the chip.
fn round_trip(set: PositionSet, units: Edge = page_units) -> Int {
  var bytes = [u8(0xa5); max_bytes + padding], back = PositionSet()
  size = set.encode(edit bytes)
  bytes[size..].fill(0xa5)
  expect size_from_head(bytes.load_le16(0), units) == size
  back.decode(bytes, units)
  expect back == set
  size
}

test "a few positions read back as they were written" (positions: List<Position>) {
  _ = round_trip(set_of(positions.map(at => at)))
}

test "so do sets of any density, in a page of any size" (seed: u32) {
  var rng = random.new(seed), set = PositionSet()
  units = 1 + rng.below([20, page_units][rng.below(2)])
  from = rng.below([min(units, 3), units][rng.below(2)])
  chance = [0.01, 0.1, 0.2, 0.5, 1.0][rng.below(5)]
  for at in from..units by 1 + rng.below(5) {
    if rng.chance(chance) { set.add(at) }
  }

  _ = round_trip(set, units)
}

test "a grid takes only its head, and a sparse set about a byte for each position" {
  var grid = PositionSet()
  grid.set_grid(each(1, 2), each(1, 64, 3637, page_units))
  expect round_trip(grid) == 2
  expect round_trip(PositionSet()) == 2
  expect round_trip(set_of(List.filled_by(100, n => n * 30))) == 2 + 2
  expect round_trip(set_of(List.filled_by(100, n => n * 30 + n % 2))) == 2 + 75
  expect round_trip(set_of([page_units - 1])) == 2 + 2
}

test "a grid of two that's split once takes two bytes more, and any other split reads back too" {
  var set = PositionSet()
  end = each(129, 3637, page_units)
  set.set_grid(2, end)
  set.add(each(1, 63, 65, 127))
  expect round_trip(set, end) == 2 + 2

  match each(0, 1, 2) {
    0 => set.add(3)
    1 => set.remove(each(0, 64))
    else => set.add(page_units - 1)
  }

  expect round_trip(set) > 2 + 2
}

test "ranges and searches agree with a list" (positions: List<Position>, from: Edge, to: Edge) {
  var set = set_of(positions.map(at => at))
  all = set.positions()
  even = set_of(all.filter(at => at % 2 == 0))
  expect set.next(from) == (all.first_where(at => at >= from) else page_units)

  odd = all.filter(at => at % 2 == 1)
  expect set.next_except(even, from) == (odd.first_where(at => at >= from) else page_units)
  expect set.previous_except(even, to) == odd.filter(at => at < to).max()

  set.remove_range(from, to)
  expect set.positions() == all.filter(at => not from <= at < to)
  set.set_grid(2, to)
  expect set.positions() == List.filled_by((to + 1) / 2, n => n * 2) + all.filter(at => at >= to)
}

test "a subset comes back from its ranks" (seed: u32) {
  var rng = random.new(seed)
  var all = PositionSet()
  var part = PositionSet()
  var ranks = List<Int>()
  var back = PositionSet()
  (density, share) = ([0.02, 0.5, 0.99, 1.0][rng.below(4)], [0.01, 0.3, 1.0][rng.below(3)])
  members = List.filled_by(1 + rng.below(page_units), at => at).filter(_ => rng.chance(density))
  for rank, at in members {
    all.add(at)
    if not rng.chance(share) { continue }
    part.add(at)
    ranks.push(rank)
  }

  expect part.ranks_in(all).positions() == ranks
  back.add_ranks(set_of(ranks), all)
  expect back == part
  if members.size < page_units {
    expect back.add_ranks(set_of([members.size]), all) fails Damaged {}
  }
}

test "junk is either refused or read as positions inside the page" (junk: List<u8>, units: Edge) {
  var set = PositionSet()
  set.decode(junk + List.filled(max_bytes + padding, u8(1)), units) catch Damaged(_) { return }
  expect set.next(units) == page_units
}

test "a wiped chip isn't taken for a set" {
  var set = PositionSet()
  expect set.decode([each(u8(0), 0xff); max_bytes + padding], page_units) fails Damaged {}
}
