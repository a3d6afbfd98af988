// Keeps an 8 MiB chip busy in a few ways, and prints what an average call costs.

import farheap { FarHeap }
import random
import farheap/bus { Address, Bus, Cost }
import farheap/chip { Chip }

const chip_bytes = 8 << 20
const rounds = 1_000_000

// Starting a transfer takes as long as moving this many bytes.
const setup = 32

table Workload | largest: Int | frees_oldest: Bool | zones: Int {
  small_log    | 64           | true               | 64
  mixed_log    | 2000         | true               | 64
  small_random | 64           | false              | 64
  mixed_random | 2000         | false              | 64
  few_zones    | 64           | false              | 4
}

fn main() {
  Console.print("workload       blocks  transfers  bytes  byte times   ns  refused")
  for workload in Workload.all {
    with Bus = Chip.new(chip_bytes) { measure(workload) }
  }
}

// Fills the heap, frees a tenth of it, and then frees and allocates in turn.
fn measure(workload: Workload) {
  var heap = FarHeap(0, chip_bytes, zones: workload.zones)
  var rng = random.new(1)
  var blocks = Deque<Address>()
  loop {
    blocks.push_back(heap.allocate(request(edit rng, workload)) catch :no_room { break })
  }

  for _ in 0..blocks.size / 10 { heap.free(pick(edit blocks, edit rng, workload)) }

  var total = Cost {}, refused = 0
  start = Clock.monotonic()
  for _ in 0..rounds {
    heap.free(pick(edit blocks, edit rng, workload))
    total.add(heap.last_cost())
    address = some(heap.allocate(request(edit rng, workload))) catch :no_room { none }
    total.add(heap.last_cost())
    if address is some(given) { blocks.push_back(given) } else { refused += 1 }
  }

  nanos = (Clock.monotonic() - start).micros() * 1000
  Console.print(
    workload.name.pad_end(13)
      + "{blocks.size}".pad_start(8)
      + per_call(total.transfers(), 2, 11)
      + per_call(total.bytes, 0, 7)
      + per_call(total.byte_times(setup), 0, 12)
      + per_call(nanos, 0, 5)
      + "{refused}".pad_start(9)
  )
}

// Small requests are more common than large ones.
fn request(edit rng: random.Rng, workload: Workload) -> Size {
  1 + rng.below(1 + rng.below(workload.largest))
}

fn pick(edit blocks: Deque<Address>, edit rng: random.Rng, workload: Workload) -> Address {
  oldest = blocks.pop_front() else panic("the heap is never emptied")
  if workload.frees_oldest { return oldest }
  at = rng.below(blocks.size)
  replace(edit blocks[at], oldest)
}

fn per_call(total: i128, places: Int, width: Int) -> Text {
  (F64(total) / F64(2 * rounds)).to_fixed(places).pad_start(width)
}
