// Compares the heap with the plain model in model.tests. The helpers come first, and the tests of
// the heap's parts, such as frees.tests, share them.

import random
import ./bus { Bus }
import ./chip { Chip }
import ./model { Block, Model }
import ./recorder { Recorder }

with Bus = Chip.new(1 << 16)

// Heaps to start from.

// Four zones of 110 units.
fn small_heap() -> FarHeap { FarHeap(0, 1 << 14, zones: 4) }

fn FarHeap.empty_model(self) -> Model {
  Model {
    first_address: @layout.blocks_start,
    unit: @layout.unit,
    zone_units: @layout.zone_units,
    is_used: List.filled(Int(@layout.zones) * @layout.zone_units, false),
  }
}

// Fills the first slab of a heap whose zones have five pages, and starts on the second.
fn FarHeap.fill_large_slab(edit self, edit model: Model, stride: Int) {
  for _ in 0..(model.zone_units + 1500) / stride {
    expect model.add(Block { address: @allocate(stride), units: stride })
  }

  expect @layout.pages() == 5 and @slabs.stride(0) == stride
}

// Calls that are checked against the model and the wire.

// Checks that the last call kept to the tables, and counted exactly these transfers.
fn FarHeap.check_transfers(self, recorder: Recorder) {
  expect recorder.is_within(@layout.tables_start, @layout.blocks_start)
  expect @last_cost() == recorder.cost()
}

fn FarHeap.has_pending(self, zone: ZoneNumber) -> Bool {
  @pending.last_in(@layout, zone) is not none or @slabs.with_frees.has(zone)
}

fn FarHeap.checked_allocate(edit self, edit model: Model, size: Size) {
  units = max((size + model.unit - 1) / model.unit, 1)
  is_ruled_out =
    List.filled_by(@layout.zones, zone => @bounds[zone] < units and not @has_pending(zone))

  var recorder = Recorder {}
  address = with Bus = edit recorder {
    some(@allocate(size)) catch :no_room { none }
  }

  @check_transfers(recorder)
  for transfer in recorder.reads {
    expect not is_ruled_out[(transfer.address - @layout.table_start(0)) / @layout.table_bytes()]
  }

  if address is some(given) {
    expect model.add(Block { address: given, units })
  } else {
    expect not List.filled_by(@layout.zones, zone => @has_pending(zone)).has(true)
    for zone in 0..@layout.zones { expect model.largest_hole(zone) <= @bounds[zone] < units }
  }
}

fn FarHeap.checked_free(edit self, edit model: Model, pick: Size) {
  if model.blocks.is_empty() { return }
  var recorder = Recorder {}
  with Bus = edit recorder { @free(model.remove(pick % model.blocks.size).address) }
  @check_transfers(recorder)
}

// Tries any address, with any size.
fn FarHeap.checked_shrink(edit self, edit model: Model, address: Address, size: Size) {
  units = max((size + model.unit - 1) / model.unit, 1)
  var recorder = Recorder {}, refusal: ShrinkError? = none
  with Bus = edit recorder {
    @shrink(address, size) catch ShrinkError(e) { refusal = e }
  }

  @check_transfers(recorder)
  index = model.blocks.find_where(block => block.address == address) else {
    expect refusal == :not_a_block
    return
  }

  if units > model.blocks[index].units {
    expect refusal == :too_large
  } else {
    expect refusal is none
    model.shrink(index, units)
  }
}

// After a flush, the chip has to say where every block and hole is, in each zone that has a block.
fn FarHeap.checked_flush(edit self, model: Model) {
  var recorder = Recorder {}
  with Bus = edit recorder { @flush() }
  @check_transfers(recorder)
  @flush()
  expect @last_cost() == Cost {}
  for zone in 0..@layout.zones {
    table = Bus.memory[@layout.table_start(zone)..]
    listed = if @blank.has(zone) {
      [(0, model.zone_units)].list()
    } else {
      model.listed_holes(zone, table)
    }

    expect listed == model.holes(zone)
    expect @bounds[zone] >= model.largest_hole(zone)
  }
}

fn FarHeap.checked_save(edit self, bookmark: u64) {
  var recorder = Recorder {}
  with Bus = edit recorder { @save(bookmark) }
  @check_transfers(recorder)
}

// Histories of such calls.

// This is mostly of the start of a block, with a size that's at most a unit too large for it.
fn FarHeap.checked_random_shrink(edit self, edit model: Model, edit rng: random.Rng) {
  block = rng.choice(model.blocks) else Block { address: model.first_address, units: 1 }
  offset = if rng.chance(0.85) { 0 } else { rng.below(block.units + 2) }
  units = if rng.chance(0.3) { block.units + rng.below(3) - 1 } else { rng.below(block.units) }
  (address, size) =
    (block.address + offset * model.unit, max(units * model.unit - rng.below(model.unit), 0))
  @checked_shrink(edit model, address, size)
}

type Step = allocate(u8) | free(u8) | shrink(u32) | flush

fn FarHeap.checked_step(edit self, edit model: Model, step: Step) {
  match step {
    :allocate(size) => @checked_allocate(edit model, size)
    :free(pick) => @checked_free(edit model, pick)
    :shrink(seed) => {
      var rng = random.new(seed)
      @checked_random_shrink(edit model, edit rng)
    }

    :flush => @checked_flush(model)
  }
}

// How the size of a request is drawn, in bytes.
type Sizes = exactly(Size) | below(Size) | mostly_small(Size)

fn Sizes.draw(self, edit rng: random.Rng) -> Size {
  match self {
    :exactly(size) => size
    :below(limit) => rng.below(limit)
    :mostly_small(largest) => rng.below(rng.below(largest) + 2)
  }
}

// A random call may be a shrink. If not, it may be a free, and otherwise it's a request.
data Mix { sizes: Sizes, free_chance: F64, shrink_chance: F64 = 0.0 }

fn FarHeap.checked_calls(edit self, edit model: Model, edit rng: random.Rng, calls: Int, mix: Mix) {
  for _ in 0..calls {
    if rng.chance(mix.shrink_chance) {
      @checked_random_shrink(edit model, edit rng)
    } else if rng.chance(mix.free_chance) {
      @checked_free(edit model, rng.below(1 << 20))
    } else {
      @checked_allocate(edit model, mix.sizes.draw(edit rng))
    }
  }
}

// Makes so many calls in each of four phases, on a new heap. It then frees every block, and expects
// every zone to be whole.
fn FarHeap.fill_and_empty(
  edit self,
  edit rng: random.Rng,
  calls: Int,
  sizes: Sizes,
  shrink_chance: F64 = 0.0,
) {
  var model = @empty_model()
  for free_chance in [0.1, 0.5, 0.9, 0.3] {
    @checked_calls(edit model, edit rng, calls, Mix { sizes, free_chance, shrink_chance })
    if rng.chance(0.5) { @checked_flush(model) }
  }

  while not model.blocks.is_empty() { @checked_free(edit model, rng.below(1 << 20)) }
  for _ in 0..@layout.zones { expect @allocate(@largest_block()) succeeds }
}

// Makes a random call on a heap whose tables may hold junk. Any report will do, since there's no
// right answer any more, but its transfers and its blocks have to stay where they belong.
fn FarHeap.call_despite_junk(
  edit self,
  edit blocks: List<Address>,
  edit rng: random.Rng,
  region: Size,
  mix: Mix,
  flush_chance: F64 = 0.0,
  save_chance: F64 = 0.0,
) {
  var recorder = Recorder {}
  with Bus = edit recorder {
    {
      if rng.chance(flush_chance) {
        @flush()
      } else if rng.chance(save_chance) {
        @save(0)
      } else if rng.chance(mix.shrink_chance) and rng.choice(blocks) is some(address) {
        @shrink(address, mix.sizes.draw(edit rng))
      } else if not blocks.is_empty() and rng.chance(mix.free_chance) {
        @free(blocks.swap_remove(rng.below(blocks.size)))
      } else {
        size = mix.sizes.draw(edit rng)
        address = @allocate(size)
        expect @layout.blocks_start <= address and address + size <= region
        blocks.push(address)
      }
    } catch _ {}
  }

  @check_transfers(recorder)
}

// The tests.

test "it agrees with a plain model in a few tiny zones" (steps: List<Step>) {
  var heap = FarHeap(5, 1400, unit: 12, zones: 3), model = heap.empty_model()
  for step in steps { heap.checked_step(edit model, step) }
  heap.checked_flush(model)
}

// Generated lists of steps are too short to fill the queue or the lane.
test "it agrees with a plain model as the chip fills and empties" (seed: u32) {
  set_time_limit(120s)
  var rng = random.new(seed)

  // The last two have zones of several pages.
  (size, unit, zones) = [
    (24_000, 4, 1),
    (24_000, 4, 2),
    (24_000, 4, 7),
    (24_000, 4, 16),
    (24_000, 4, 64),
    (45_000, 1, 1),
    (65_000, 1, 3),
  ][rng.below(7)]
  largest_request = [2 * unit, 4 * unit, 40, 400, 20_000][rng.below(5)]
  sizes: Sizes = if rng.chance(0.15) {
    :exactly(rng.below(40))
  } else {
    :mostly_small(largest_request)
  }

  var heap = FarHeap(rng.below(100), size, unit, zones)
  heap.fill_and_empty(edit rng, calls: 500, sizes)
}

test "it agrees with a plain model as small blocks come and go in bursts" (seed: u32)
    with Bus = Chip.new(340_000) {
  set_time_limit(120s)
  var rng = random.new(seed)

  // The second has zones of several pages, and only the first few are used.
  (size, blocks) = [(12_000, 1000), (340_000, 6000)][rng.below(2)]
  var heap = FarHeap(0, size, unit: 1, zones: 16), model = heap.empty_model()
  for _ in 0..blocks { heap.checked_allocate(edit model, 1 + Int(rng.chance(0.8))) }
  for _ in 0..6 {
    for _ in 0..rng.below(400) { heap.checked_free(edit model, rng.below(1 << 20)) }
    if rng.chance(0.3) { heap.checked_flush(model) }
    for _ in 0..rng.below(400) { heap.checked_allocate(edit model, 1 + rng.below(201) / 100) }
  }

  heap.checked_flush(model)
}

test "it agrees with a plain model as blocks are shrunk" (seed: u32) with Bus = Chip.new(341_000) {
  set_time_limit(120s)
  var rng = random.new(seed)

  // Those with 16 zones or more have slabs, and the last three have zones of several pages.
  (size, unit, zones) = [
    (24_000, 4, 1),
    (24_000, 4, 16),
    (24_000, 4, 64),
    (45_000, 1, 1),
    (65_000, 1, 3),
    (340_000, 1, 16),
  ][rng.below(6)]
  largest_request = [2 * unit, 4 * unit, 40, 400, 6000][rng.below(5)]
  shrink_chance = [0.01, 0.1, 0.5][rng.below(3)]
  var heap = FarHeap(rng.below(100), size, unit, zones)
  heap.fill_and_empty(edit rng, calls: 300, sizes: :below(largest_request + 1), shrink_chance)
}

test "it agrees with a plain model on a sensor's records, and they're cheap"
    with Bus = Chip.new(8 << 20) {
  set_time_limit(120s)
  var heap = FarHeap(0, 8 << 20), model = heap.empty_model(), rng = random.new(1)
  var oldest = 0, total = Cost {}
  for round in 0..30_000 + 45_000 {
    kind = rng.below(200)
    (low, high) = if kind < 180 {
      (12, 64)
    } else if kind == 180 {
      (4000, 16_000)
    } else {
      (200, 2000)
    }

    heap.checked_allocate(edit model, low + rng.below(high - low + 1))
    total.add(heap.last_cost())
    if round < 30_000 { continue }

    // The model moves its newest block into the gap, so `oldest` goes round it like a ring.
    is_in_turn = rng.chance(0.8)
    heap.checked_free(edit model, if is_in_turn { oldest % 30_000 } else { rng.below(30_000) })
    total.add(heap.last_cost())
    oldest += Int(is_in_turn)
    if round % 15_000 == 14_999 { heap.checked_flush(model) }
  }

  expect model.blocks.size == 30_000 and total.transfers() < 2000
}

test "errors say what went wrong" {
  expect "{HeapError.bad_free(4096)}" == "0x00001000 was freed, but wasn't a block in use"
  expect "{LayoutError.zones_too_large}".starts_with("a zone has over 65517 units")
}
