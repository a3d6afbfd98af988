// What a few shrinks of small records cost a busy heap afterward.

import farheap { FarHeap }
import random
import farheap/bus { Address, Bus, Cost }
import farheap/chip { Chip }
import ./helpers/blocks { fill }
import ./helpers/chips { large_chip, sleep }

with Bus = Chip.new(large_chip)

data Record { address: Address, units: Int }

// Returns how many requests were refused. Every 10,000th record of two units ends up with one.
fn run_sensor(seed: u64, shrinks: Bool) -> Int {
  var heap = FarHeap(0, large_chip), rng = random.new(seed), records = Deque<Record>()
  var used = 0, twos = 0, refused = 0
  for _ in 0..300_000 {
    while used >= 186_414 {
      var record = records.pop_front() else panic("some are in use")
      if rng.below(5) == 0 {
        record = replace(edit records[rng.below(records.size)], record)
      }

      heap.free(record.address)
      used -= record.units
    }

    bytes = match rng.below(200) {
      0 => 4000 + rng.below(12_001)
      1..=19 => 200 + rng.below(1801)
      else => 12 + rng.below(53)
    }

    address = heap.allocate(bytes) catch :no_room {
      refused += 1
      continue
    }

    var record = Record { address, units: bytes.ceil_div(32) }
    twos += Int(record.units == 2)
    if record.units == 2 and twos % 10_000 == 0 {
      record = Record { address: keep_20_bytes(edit heap, address, shrinks), units: 1 }
    }

    records.push_back(record)
    used += record.units
  }

  refused
}

// Returns where they are afterward.
fn keep_20_bytes(edit heap: FarHeap, address: Address, shrinks: Bool) -> Address {
  if shrinks {
    heap.shrink(address, 20)
    return address
  }

  copied = heap.allocate(20)
  heap.free(address)
  copied
}

// The traffic and the refusals, over four seeds.
fn four_runs(shrinks: Bool) -> (Cost, Int) {
  with Bus = Chip.new(large_chip) {
    var refused = 0
    for seed in 1..=4 { refused += run_sensor(u64(seed), shrinks) }
    (copy Bus.traffic, refused)
  }
}

// This is case 5 of the ticket "Stop refusing captures on a nearly empty chip".
test "shrinking a few of a sensor's records costs about as much as copying them" {
  set_time_limit(120s)
  (shrunk, refused_if_shrunk) = four_runs(shrinks: true)
  (copied, refused_if_copied) = four_runs(shrinks: false)
  expect shrunk.transfers() * 100 <= copied.transfers() * 125
  expect shrunk.bytes * 100 <= copied.bytes * 125
  expect refused_if_shrunk <= refused_if_copied + 60
}

type Pause = no_pause | flush | sleep

// Shrinks or copies a few of many small records, and returns the transfers that it then takes to
// replace records at random.
fn transfers_afterward(seed: u32, shrinks: Bool) -> Int {
  var heap = FarHeap(0, large_chip), rng = random.new(seed)
  var records = List.filled_by(2000 + rng.below(8000), _ => heap.allocate(64))
  pause = Pause.all[rng.below(3)]
  rng.shuffle(edit records)
  for edit address in records[..1 + rng.below(4)] {
    address = keep_20_bytes(edit heap, address, shrinks)
  }

  // A busy heap has no empty zones.
  _ = fill(edit heap, heap.largest_block())

  before = Bus.traffic.transfers()
  for round in 0..10_000 {
    edit address = records[rng.below(records.size)]
    heap.free(address)
    address = heap.allocate(64)
    if round % 2000 != 0 { continue }
    match pause {
      :no_pause => {}
      :flush => heap.flush()
      :sleep => sleep(edit heap, large_chip)
    }
  }

  Int(Bus.traffic.transfers() - before)
}

test "shrinking any few small records doesn't make later calls dearer" (seed: u32) {
  set_time_limit(120s)
  copied = transfers_afterward(seed, shrinks: false)

  // The free of a shrunk record may cost a few dozen transfers, once.
  expect transfers_afterward(seed, shrinks: true) <= copied * 5 / 4 + 120
}
