// Times a sensor's records on a chip that's kept about 85% full. A run's time is the processor's
// plus the wire's. With no arguments this runs the standard load, whose speed README.md gives.
// With `all`, or their names, it runs variations on it.

import farheap { FarHeap }
import random
import farheap/bus { Address, Bus, Cost }
import farheap/chip { Chip }

const setup_nanos = 3200
const byte_nanos = 100

// How the load differs from the standard one:
// - by_bytes frees whenever the heap is over its limit, so frees and allocations come in bursts.
// - stragglers puts the oldest record in the place of one that's freed at random, so it lives on.
table Load   | chip_bytes: Int | zones: Int | percent: Int | rounds: Int | flush_every: Int {
  standard   | 8 << 20         | 64         | 85           | 10_000_000  | 10_000
  by_bytes   | 8 << 20         | 64         | 85           | 1_000_000   | 10_000
  stragglers | 8 << 20         | 64         | 85           | 1_000_000   | 10_000
  emptier    | 8 << 20         | 64         | 80           | 1_000_000   | 10_000
  fuller     | 8 << 20         | 64         | 92           | 1_000_000   | 10_000
  flushing   | 8 << 20         | 64         | 85           | 1_000_000   | 2
  large_chip | 128 << 20       | 64         | 85           | 2_000_000   | 10_000
  one_zone   | 1 << 20         | 1          | 85           | 1_000_000   | 10_000
  tiny       | 8 << 20         | 64         | 0            | 10          | 10_000
}

fn main() -> u8 {
  var loads = List<Load>()
  for name in Env.args() {
    if name == "all" {
      loads.extend(Load.all)
    } else if Load.all.first_where(load => name == load.name) is some(load) {
      loads.push(load)
    } else {
      Log.line("usage: sensor [all | LOAD ...]")
      return 2
    }
  }

  if loads.is_empty() { loads.push(:standard) }
  Console.print("load        blocks  refused  transfers       bytes   wire ms   cpu ms  total ms")
  for load in loads {
    with Bus = Chip.new(load.chip_bytes) { measure(load) }
  }

  0
}

// One that was freed out of turn stays in the queue, with no size, until it reaches the front.
type Record { address: u32, size: u16 }

type Sensor {
  load: Load,
  heap: FarHeap,
  rng: random.Rng,
  cost: Cost,
  until_flush: Int,
  records: Deque<Record> = Deque(),
  blocks: Int = 0,
  used: Int = 0,
  refused: Int = 0,
}

fn measure(load: Load) {
  start = Clock.monotonic()
  heap = FarHeap(0, load.chip_bytes, zones: load.zones)
  limit = heap.largest_block() * load.zones * load.percent / 100
  cost = heap.last_cost()
  var sensor = Sensor { load, heap, rng: random.new(1), cost, until_flush: load.flush_every }
  while sensor.used < limit { sensor.store() }

  blocks = sensor.blocks
  for _ in 0..load.rounds {
    sensor.store()
    if load == :by_bytes {
      while sensor.used > limit { sensor.discard() }
    } else if sensor.blocks > blocks {
      sensor.discard()
    }
  }

  cpu = F64((Clock.monotonic() - start).micros()) / 1e3
  wire = F64(sensor.cost.transfers() * setup_nanos + sensor.cost.bytes * byte_nanos) / 1e6
  Console.print(
    load.name.pad_end(10)
      + "{blocks}".pad_start(8)
      + "{sensor.refused}".pad_start(9)
      + "{sensor.cost.transfers()}".pad_start(11)
      + "{sensor.cost.bytes}".pad_start(12)
      + wire.to_fixed(2).pad_start(10)
      + cpu.to_fixed(2).pad_start(9)
      + (wire + cpu).to_fixed(2).pad_start(10)
  )
}

fn Sensor.store(edit self) {
  size = @record_size()
  address = some(@heap.allocate(size)) catch :no_room { none }
  @after_call()
  if address is some(given) {
    @records.push_back(Record { address: u32(given), size: u16(size).round_up(32) })
    @blocks += 1
    @used += size.round_up(32)
  } else {
    @refused += 1
  }
}

// Nine in ten are readings, one in 200 is a sonar sweep, and the rest are batches.
fn Sensor.record_size(edit self) -> Size {
  kind = @rng.below(200)
  if kind < 180 {
    12 + @rng.below(53)
  } else if kind == 180 {
    4000 + @rng.below(12_001)
  } else {
    200 + @rng.below(1801)
  }
}

fn Sensor.discard(edit self) {
  record = if @rng.below(5) > 0 { @take_oldest() } else { @take_any() }
  @heap.free(record.address)
  @after_call()
  @blocks -= 1
  @used -= record.size
}

fn Sensor.take_oldest(edit self) -> Record {
  loop {
    record = @records.pop_front() else panic("there's always a record to free")
    if record.size > 0 { return record }
  }
}

fn Sensor.take_any(edit self) -> Record {
  var filler = Record { address: 0, size: 0 }
  if @load == :stragglers { filler = @take_oldest() }
  loop {
    at = @rng.below(@records.size)
    if @records[at].size > 0 { return replace(edit @records[at], filler) }
  }
}

fn Sensor.after_call(edit self) {
  @cost.add(@heap.last_cost())
  @until_flush -= 1
  if @until_flush == 0 {
    @heap.flush()
    @cost.add(@heap.last_cost())
    @until_flush = @load.flush_every
  }
}
