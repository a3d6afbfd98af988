// Where blocks go, and how well they pack, with and without sleeps.

import farheap { FarHeap }
import random
import farheap/bus { Address, Bus, Cost }
import farheap/chip { Chip }
import ./helpers/blocks { fill }
import ./helpers/chips { large_chip, large_zone, paged_chip, sleep, small_chip, small_zone }
import ./helpers/loads { Load, Step, any_size }

with Bus = Chip.new(large_chip)

fn with_and_without_sleeps(chip_bytes: Size, round: [Step]) -> Load {
  load = Load { chip_bytes, round }
  if each(false, true) { load } else { load.without_sleeps() }
}

test "a request goes to the lowest zone that has room" {
  var heap = FarHeap(0, small_chip)
  blocks = List.filled_by(64, _ => heap.allocate(small_zone)).sorted()
  for n in [40, 7, 23] { heap.free(blocks[n]) }
  heap.flush()
  if each(false, true) { sleep(edit heap, small_chip) }
  expect fill(edit heap, small_zone) == [blocks[7], blocks[23], blocks[40]]
}

test "after a shrink, the next two captures are kept apart if there are 16 zones or more" {
  (zones, third_at) = each((16, 58_112), (15, 4128))
  sleeps = each(false, true)
  var heap = FarHeap(0, small_chip, zones: zones)
  first = heap.allocate(4000)
  heap.shrink(first, 100)
  for offset in [128, third_at] {
    if sleeps { sleep(edit heap, small_chip, zones) }
    expect heap.allocate(4000) == first + offset
  }
}

test "captures pack tightly if a reading is stored during each" {
  set_time_limit(120s)
  (chip_bytes, most, rounds) = each((large_chip, 64_000, 3000), (small_chip, 8000, 400))
  load =
    with_and_without_sleeps(chip_bytes, [:open(:a, most), :keep(96), :shrink(:a, 1000), :sleep])
  expect load.run(rounds) succeeds
}

test "a large and a small capture that are open at once pack tightly" {
  set_time_limit(120s)
  load = with_and_without_sleeps(large_chip, [
    :open(:a, 4000),
    :open(:b, 64_000),
    :shrink(:b, 32),
    :shrink(:a, 100),
    :sleep,
  ])
  expect load.empty_zones(1000) >= 56
  expect load.run(15_000) succeeds
}

test "large and small captures that take turns pack tightly" {
  load = with_and_without_sleeps(small_chip, [
    :open(:a, 8000),
    :shrink(:a, 100),
    :open(:b, 64),
    :shrink(:b, 32),
    :sleep,
  ])
  expect load.empty_zones(100) >= 57
}

test "small blocks stay together if a whole zone is used briefly between them" {
  var round: List<Step> = [:open(:a, 64), :shrink(:a, 32)]
  if each(false, true) { round = [:keep(96)] }
  load = with_and_without_sleeps(small_chip, round + [:brief(small_zone), :sleep])
  expect load.empty_zones(100) >= 60
}

test "readings and the latest batches stay together, even with a sleep after each step" {
  set_time_limit(120s)
  load = with_and_without_sleeps(large_chip, [
    :brief(8000),
    :sleep,
    :batch(4000),
    :sleep,
    :keep(100),
    :sleep,
  ])
  expect load.empty_zones(1500) >= 40
  expect load.run(40_000) succeeds
}

test "batches stay together if over half a zone is used briefly between them" {
  set_time_limit(120s)
  load = with_and_without_sleeps(large_chip, [:keep(100), :batch(2000), :brief(64_000), :sleep])
  expect load.empty_zones(5000) >= 38
  expect load.run(18_000) succeeds
}

test "the lane goes on filling its zone after a sleep" {
  set_time_limit(120s)
  load = with_and_without_sleeps(small_chip, [:keep(85), :sleep, :brief(74), :sleep])
  expect load.empty_zones_at_an_eighth() >= 55
}

test "two captures of one size that are open at once pack tightly" {
  set_time_limit(120s)
  load = with_and_without_sleeps(large_chip, [
    :open(:a, 4000),
    :open(:b, 4000),
    :shrink(:b, 100),
    :shrink(:a, 100),
    :sleep,
  ])
  expect load.empty_zones(1000) >= 56
  expect load.run(25_000) succeeds
}

test "two open captures that span pages pack tightly" with Bus = Chip.new(paged_chip) {
  set_time_limit(120s)
  load = with_and_without_sleeps(paged_chip, [
    :open(:a, 70_000),
    :open(:b, 70_000),
    :shrink(:a, 1000),
    :shrink(:b, 1000),
    :sleep,
  ])
  expect load.empty_zones(500) >= 56
}

test "a capture that spans pages is followed by the next, with no search"
    with Bus = Chip.new(paged_chip) {
  var heap = FarHeap(0, paged_chip)
  first = heap.allocate(70_000)
  heap.shrink(first, 1000)
  expect heap.allocate(70_000) == first + 1024 and heap.last_cost() == Cost {}
}

test "a heap of few zones doesn't spend them on keeping captures apart" {
  var heap = FarHeap(0, small_chip, zones: 4)
  heap.shrink(heap.allocate(1000), 100)
  for _ in 0..3 { _ = heap.allocate(2000) }
  expect fill(edit heap, heap.largest_block()).size == 3
}

// A chip, and the size of its zones.
fn any_chip(edit rng: random.Rng) -> (Size, Size) {
  if rng.chance(0.8) { (small_chip, small_zone) } else { (large_chip, large_zone) }
}

test "captures pack tightly, whatever their size and whenever a reading is stored" (seed: u32) {
  set_time_limit(120s)
  var rng = random.new(seed)
  (chip_bytes, zone) = any_chip(edit rng)
  most = any_size(edit rng, 64, zone * 3 / 4)
  var round: List<Step> = [:open(:a, most), :shrink(:a, any_size(edit rng, 20, most / 2))]
  round.insert(rng.below(3), :keep(any_size(edit rng, 20, zone / 8)))
  expect Load { chip_bytes, round }.with_any_sleeps(edit rng).empty_zones_at_an_eighth() >= 52
}

test "two captures that are open at once pack tightly, whatever their sizes" (seed: u32) {
  set_time_limit(120s)
  var rng = random.new(seed)
  (chip_bytes, zone) = any_chip(edit rng)
  a = any_size(edit rng, 64, zone * 3 / 4)
  b = if rng.chance(0.5) { a - 32 + rng.below(65) } else { any_size(edit rng, 64, zone * 3 / 4) }
  var round: List<Step> = [:open(:a, a), :open(:b, b), :shrink(:a, any_size(edit rng, 16, a / 2))]
  round.insert(2 + rng.below(2), :shrink(:b, any_size(edit rng, 16, b / 2)))

  // With a reading too, one of the three may be shut in, but zones still end up half full.
  has_reading = rng.chance(0.3)
  if has_reading {
    round.insert(rng.below(5), :keep(any_size(edit rng, 20, zone / 8)))
  }

  load = Load { chip_bytes, round }.with_any_sleeps(edit rng)
  expect load.empty_zones_at_an_eighth() >= if has_reading { 44 } else { 52 }
}

test "large blocks that come and go don't scatter the ones that are kept" (seed: u32) {
  set_time_limit(120s)
  var rng = random.new(seed)
  (chip_bytes, zone) = any_chip(edit rng)
  var round: List<Step> = [
    :keep(any_size(edit rng, 20, 1000)),
    :batch(any_size(edit rng, 100, zone / 20)),
    :brief(any_size(edit rng, 2049, zone * 3 / 4)),
  ]
  rng.shuffle(edit round)
  expect Load { chip_bytes, round }.with_any_sleeps(edit rng).empty_zones_at_an_eighth() >= 32
}

test "a run of captures packs tightly, and its shrinks are cheap" {
  var heap = FarHeap(0, small_chip), captures = List<Address>(), total = Cost {}
  loop {
    address = heap.allocate(4000) catch :no_room { break }
    heap.shrink(address, 1000)
    total.add(heap.last_cost())
    captures.push(address)
  }

  expect captures.size == 704 and total.transfers() <= 10 * 704
  for zone in captures.sorted().chunks(11) { expect zone[10] == zone[0] + 10 * 1024 }

  heap = FarHeap(0, small_chip)
  expect fill(edit heap, 4000).size == 192
}

test "a run of captures isn't scattered over the zones, even if they start out in slabs" {
  set_time_limit(120s)
  (most, kept) = each((64, 32), (96, 32), (96, 64), (4000, 1024))
  var round: List<Step> = [:open(:a, most), :shrink(:a, kept)]
  if each(none, some(32), some(64), some(96)) is some(reading) { round.push(:keep(reading)) }
  load = with_and_without_sleeps(small_chip, round + [Step.sleep])
  expect load.empty_zones(4 * small_zone / load.kept_bytes()) >= 56
}

// Runs the steps on the large chip until what they keep would fill 8 zones. Returns how many zones
// are then empty, with no sleeps and with one after each step.
fn empty_zones_awake_and_asleep(round: [Step]) -> (Int, Int) {
  load = Load { chip_bytes: large_chip, round }
  rounds = (8 * large_zone).ceil_div(load.kept_bytes())
  (load.empty_zones(rounds), load.with_sleeps().empty_zones(rounds))
}

test "sleeping doesn't scatter blocks of one size" {
  set_time_limit(120s)
  (awake, asleep) = empty_zones_awake_and_asleep([:keep(each(32, 100, 1000, 10_000, 35_000))])
  expect asleep >= awake
}

test "sleeping doesn't scatter small blocks that come between large ones" {
  set_time_limit(120s)
  var round = List.filled(each(1, 9, 49), Step.keep(3000))
  large = each(20_000, 70_000, large_zone)
  round.push(each(Step.keep(large), Step.brief(large)))
  (awake, asleep) = empty_zones_awake_and_asleep(round)
  expect asleep >= awake > 50
}
