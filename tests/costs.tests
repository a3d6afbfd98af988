// What waking and shrinking cost on the wire, and what shrinks cost the calls after them.

import farheap { FarHeap }
import random
import farheap/bus { Address, Bus, Cost }
import farheap/chip { Chip }
import ./helpers/blocks { Clutter, clutter, fill }
import ./helpers/chips { large_chip, large_zone, reopened, sleep }

with Bus = Chip.new(large_chip)

test "a sensor that sleeps after each block wakes cheaply, and keeps its zones" {
  set_time_limit(120s)
  var first = FarHeap(0, large_chip), blocks = List<Address>(), total = Cost {}
  first.save(0)
  for round in 0..10_000 {
    var heap = reopened(large_chip, bookmark: u64(round))
    expect heap.last_cost().transfers() <= 4
    total.add(heap.last_cost())
    blocks.push(heap.allocate(40))
    total.add(heap.last_cost())
    heap.save(u64(round + 1))
    total.add(heap.last_cost())
  }

  blocks.sort()
  for n in 1..blocks.size { expect blocks[n - 1] + 40 <= blocks[n] }
  expect total.transfers() <= 20 * 10_000 and total.bytes <= 5000 * 10_000
  var heap = reopened(large_chip, bookmark: 10_000)
  expect fill(edit heap, large_zone).size == 58
}

test "waking is cheap on a chip that's up to 85% full" {
  set_time_limit(120s)
  var heap = FarHeap(0, large_chip), total = Cost {}
  clutter(edit heap, each(Clutter.all))
  heap.save(0)
  for _ in 0..64 {
    heap = reopened(large_chip)
    expect heap.last_cost().transfers() <= 4
    total.add(heap.last_cost())
    _ = heap.allocate(40)
    total.add(heap.last_cost())
    heap.save(0)
    total.add(heap.last_cost())
  }

  expect total.transfers() <= 20 * 64 and total.bytes <= 5000 * 64
}

// Each shrink here has waiting changes to send, a backup to make, and a record of unknown size.
test "shrinks are cheap on a cluttered chip, even straight after waking" {
  set_time_limit(120s)
  var heap = FarHeap(0, large_chip)
  clutter(edit heap, each(Clutter.all))
  for _ in 0..64 {
    sleep(edit heap, large_chip)
    address = heap.allocate(40)
    heap.shrink(address, 20)
    expect heap.last_cost().transfers() <= 10
  }
}

test "shrinks are cheap among frees and saves, in any order" {
  set_time_limit(120s)
  var heap = FarHeap(0, large_chip), rng = random.new(1)
  size = each(64, 96, 1000)
  var blocks = fill(edit heap, size)
  rng.shuffle(edit blocks)
  for n in 0..500 {
    if n % 20 == 0 { sleep(edit heap, large_chip) } else if n % 10 == 0 { heap.save(0) }
    for address in blocks[n * 10 + 1..n * 10 + 10] { heap.free(address) }
    heap.shrink(blocks[n * 10], rng.below(size))
    expect heap.last_cost().transfers() <= 10
  }
}

data Record { address: Address, units: Int }

// Returns how many requests were refused. Every 10,000th record of two units ends up with one.
fn run_sensor(seed: u64, shrinks: Bool) -> Int {
  var heap = FarHeap(0, large_chip), rng = random.new(seed), records = Deque<Record>()
  var used = 0, twos = 0, refused = 0
  for _ in 0..300_000 {
    while used >= 186_414 {
      var record = records.pop_front() else panic("some are in use")
      if rng.below(5) == 0 {
        record = replace(edit records[rng.below(records.size)], record)
      }

      heap.free(record.address)
      used -= record.units
    }

    bytes = match rng.below(200) {
      0 => 4000 + rng.below(12_001)
      1..=19 => 200 + rng.below(1801)
      else => 12 + rng.below(53)
    }

    address = heap.allocate(bytes) catch :no_room {
      refused += 1
      continue
    }

    var record = Record { address, units: bytes.ceil_div(32) }
    twos += Int(record.units == 2)
    if record.units == 2 and twos % 10_000 == 0 {
      record = Record { address: keep_20_bytes(edit heap, address, shrinks), units: 1 }
    }

    records.push_back(record)
    used += record.units
  }

  refused
}

// Returns where they are afterward.
fn keep_20_bytes(edit heap: FarHeap, address: Address, shrinks: Bool) -> Address {
  if shrinks {
    heap.shrink(address, 20)
    return address
  }

  copied = heap.allocate(20)
  heap.free(address)
  copied
}

// The traffic and the refusals, over four seeds.
fn four_runs(shrinks: Bool) -> (Cost, Int) {
  with Bus = Chip.new(large_chip) {
    var refused = 0
    for seed in 1..=4 { refused += run_sensor(u64(seed), shrinks) }
    (copy Bus.traffic, refused)
  }
}

test "shrinking a few of a sensor's records costs about as much as copying them" {
  set_time_limit(120s)
  (shrunk, refused_if_shrunk) = four_runs(shrinks: true)
  (copied, refused_if_copied) = four_runs(shrinks: false)
  expect shrunk.transfers() * 100 <= copied.transfers() * 125
  expect shrunk.bytes * 100 <= copied.bytes * 125
  expect refused_if_shrunk <= refused_if_copied + 60
}

type Pause = no_pause | flush | sleep

// Shrinks or copies a few of many small records, and returns the transfers that it then takes to
// replace records at random.
fn transfers_afterward(seed: u32, shrinks: Bool) -> Int {
  var heap = FarHeap(0, large_chip), rng = random.new(seed)
  var records = List.filled_by(2000 + rng.below(8000), _ => heap.allocate(64))
  pause = Pause.all[rng.below(3)]
  rng.shuffle(edit records)
  for edit address in records[..1 + rng.below(4)] {
    address = keep_20_bytes(edit heap, address, shrinks)
  }

  // A busy heap has no empty zones.
  _ = fill(edit heap, heap.largest_block())

  before = Bus.traffic.transfers()
  for round in 0..10_000 {
    edit address = records[rng.below(records.size)]
    heap.free(address)
    address = heap.allocate(64)
    if round % 2000 != 0 { continue }
    match pause {
      :no_pause => {}
      :flush => heap.flush()
      :sleep => sleep(edit heap, large_chip)
    }
  }

  Int(Bus.traffic.transfers() - before)
}

test "shrinking any few small records doesn't make later calls dearer" (seed: u32) {
  set_time_limit(120s)
  copied = transfers_afterward(seed, shrinks: false)

  // The free of a shrunk record may cost a few dozen transfers, once.
  expect transfers_afterward(seed, shrinks: true) <= copied * 5 / 4 + 120
}
