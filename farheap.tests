import bytes
import random
import sim
import ./bus { Bus }
import ./chip { Chip }
import ./model { Block, Model, listed_holes }

with Bus = Chip.new(1 << 16)

// Four zones of 110 units.
fn small_heap() -> FarHeap { FarHeap(0, 1 << 14, zones: 4) }

test "freed memory is used again" {
  var heap = small_heap()
  blocks = List.filled_by(4, _ => heap.allocate(heap.largest_block()))
  expect heap.allocate(1) fails :no_room
  heap.free(blocks[2])
  expect heap.allocate(heap.largest_block()) == blocks[2]
}

test "a request that every summary rules out costs nothing" {
  var heap = small_heap()
  for _ in 0..4 { _ = heap.allocate(heap.largest_block() - 64) }
  expect heap.allocate(each(65, 1 << 20, 1 << 56)) fails :no_room
  expect heap.last_cost() == Cost {}
}

test "a search that finds nothing isn't repeated" {
  var heap = FarHeap(0, 1 << 16, zones: 16)
  for _ in 0..16 { _ = heap.allocate(heap.largest_block() - 9 * 32) }

  // Each bound is now 15 units, since that's all that the list of a 9-unit hole says.
  expect heap.allocate(10 * 32) fails :no_room
  expect heap.last_cost().reads > 0
  expect heap.allocate(10 * 32) fails :no_room
  expect heap.last_cost() == Cost {}
}

test "a run of small blocks shares its transfers" {
  var heap = FarHeap(0, 1 << 16, zones: 1), total = Cost {}
  for _ in 0..1600 {
    _ = heap.allocate(32)
    total.add(heap.last_cost())
  }

  // Sixteen headers share a line, which is read once and written once.
  expect total.reads <= 101 and total.writes <= 101
}

test "empty blocks have different addresses" {
  var heap = small_heap()
  expect heap.allocate(0) != heap.allocate(0)
}

test "the heap stays within its local budget" {
  // Room for one heap in a list is its exact size, where `bytes.memory_size` only estimates.
  var heaps = List<FarHeap>()
  expect sim.bytes_allocated(() => heaps.reserve(100)) <= 100 * local_budget

  var heap = FarHeap(0, 1 << 16, unit: 4)
  empty = bytes.memory_size(heap) else panic("a heap can be measured")
  blocks = List.filled_by(5000, _ => heap.allocate(4))
  for at in 0..blocks.size by 2 { heap.free(blocks[at]) }
  expect bytes.memory_size(heap) == empty
}

test "frees cost nothing until the queue fills, and then only the fullest zone is visited" {
  var heap = small_heap()
  blocks = List.filled_by(440, _ => heap.allocate(32))
  heap.flush()
  for address in blocks[..30] + blocks[110..128] {
    heap.free(address)
    expect heap.last_cost() == Cost {}
  }

  heap.free(blocks[128])
  expect heap.pending.size == 19 and heap.bounds[..4] == [30, 0, 0, 0]
  expect heap.last_cost().transfers() <= 4
}

test "pending frees that only fit a request together are applied before it's refused" {
  var heap = small_heap()
  blocks = List.filled_by(440, _ => heap.allocate(32))
  for at in [0, 2, 4, 6, 200, 202, 201, 400] { heap.free(blocks[at]) }
  expect heap.allocate(96) == blocks[202]
  expect heap.allocate(each(64, 1 << 20)) fails :no_room
  expect heap.pending.size == 0
}

test "an address that can't start a block is reported at once" {
  var heap = small_heap()
  address = each(0, heap.allocate(64) + 1, 1 << 14, (1 << 32) - 1)
  expect heap.free(address) fails :bad_free(address)
}

test "a double free is reported, and doesn't take the block from its next owner" {
  var heap = small_heap()
  address = heap.allocate(64)
  heap.free(address)
  expect heap.free(address) fails :bad_free(address)

  heap.flush()
  heap.free(address)
  expect heap.allocate(64) fails :bad_free(address)
  expect heap.allocate(64) == address
  heap.flush()
  expect heap.allocate(64) == address - 64
}

test "a bad free in a full queue doesn't lose the others" {
  var heap = small_heap()
  blocks = List.filled_by(48, _ => heap.allocate(64))
  inside = blocks[20] + 32
  heap.free(inside)
  for address in blocks[1..] { heap.free(address) }
  expect heap.free(blocks[0]) fails :bad_free(inside)
  heap.free(blocks[0])
  expect heap.allocate(heap.largest_block()) succeeds
  heap.flush()
  expect heap.bounds[0] == 110
}

// A chip that lists its transfers, so that a test can see where they went.
type Tapped { transfers: List<Transfer> = [] }
data Transfer { is_read: Bool, address: Int, size: Int }

Tapped is Bus {
  fn read(edit self, address: Address, edit into: [u8]) {
    @transfers.push(Transfer { is_read: true, address, size: into.size })
    Bus.read(address, edit into)
  }

  fn write(edit self, address: Address, data: [u8]) {
    @transfers.push(Transfer { is_read: false, address, size: data.size })
    Bus.write(address, data)
  }
}

// Checks that the last call kept to the header tables, and counted exactly these transfers.
fn FarHeap.check_transfers(self, transfers: [Transfer]) {
  for transfer in transfers {
    expect @layout.tables_start <= transfer.address
    expect transfer.address + transfer.size <= @layout.blocks_start
  }

  reads = transfers.count(transfer => transfer.is_read)
  moved = transfers.sum(transfer => transfer.size)
  expect @last_cost() == Cost { reads, writes: transfers.size - reads, bytes: moved }
}

fn FarHeap.has_pending(self, zone: ZoneNumber) -> Bool {
  var queue = copy @pending
  queue.take_from(zone) is not none
}

fn FarHeap.empty_model(self) -> Model {
  Model {
    first_address: @layout.blocks_start,
    unit: @layout.unit,
    zone_units: @layout.zone_units,
    is_used: List.filled(@layout.zones * @layout.zone_units, false),
  }
}

fn FarHeap.checked_allocate(edit self, edit model: Model, size: Size) {
  units = max((size + model.unit - 1) / model.unit, 1)
  is_ruled_out =
    List.filled_by(@layout.zones, zone => @bounds[zone] < units and not @has_pending(zone))

  var tap = Tapped {}
  address = with Bus = edit tap {
    some(@allocate(size)) catch :no_room { none }
  }

  @check_transfers(tap.transfers)
  for transfer in tap.transfers.filter(transfer => transfer.is_read) {
    expect not is_ruled_out[(transfer.address - @layout.tables_start) / @layout.table_bytes]
  }

  if address is some(given) {
    expect model.add(Block { address: given, units })
  } else {
    expect @pending.size == 0
    for zone in 0..@layout.zones { expect model.largest_hole(zone) <= @bounds[zone] < units }
  }
}

fn FarHeap.checked_free(edit self, edit model: Model, pick: Size) {
  if model.blocks.is_empty() { return }
  var tap = Tapped {}
  with Bus = edit tap { @free(model.remove(pick % model.blocks.size).address) }
  @check_transfers(tap.transfers)
}

// After a flush, the chip alone has to say where every hole is.
fn FarHeap.checked_flush(edit self, model: Model) {
  var tap = Tapped {}
  with Bus = edit tap { @flush() }
  @check_transfers(tap.transfers)
  for zone in 0..@layout.zones {
    table = @layout.table(zone)
    expect listed_holes(Bus.memory[table.start..table.start + table.end * 4]) == model.holes(zone)
    expect @bounds[zone] >= model.largest_hole(zone)
  }
}

type Step = allocate(u8) | free(u8) | flush

fn FarHeap.checked_step(edit self, edit model: Model, step: Step) {
  match step {
    :allocate(size) => @checked_allocate(edit model, size)
    :free(pick) => @checked_free(edit model, pick)
    :flush => @checked_flush(model)
  }
}

test "it agrees with a plain model in a few tiny zones" (steps: List<Step>) {
  var heap = FarHeap(5, 1400, unit: 12, zones: 3), model = heap.empty_model()
  for step in steps { heap.checked_step(edit model, step) }
  heap.checked_flush(model)
}

// Generated lists of steps are too short to fill the queue or overflow the cache.
test "it agrees with a plain model as the chip fills and empties" (seed: u32) {
  set_time_limit(120s)
  var rng = random.new(seed)
  zones = [1, 2, 7, 64][rng.below(4)]
  largest_request = [4, 40, 400, 20_000][rng.below(4)]
  var heap = FarHeap(rng.below(100), 24_000, unit: 4, zones), model = heap.empty_model()
  for free_chance in [0.1, 0.5, 0.9, 0.3] {
    for _ in 0..250 {
      if rng.chance(free_chance) {
        heap.checked_free(edit model, rng.below(1 << 20))
      } else {
        heap.checked_allocate(edit model, rng.below(rng.below(largest_request) + 2))
      }
    }

    if rng.chance(0.5) { heap.checked_flush(model) }
  }

  while not model.blocks.is_empty() { heap.checked_free(edit model, rng.below(1 << 20)) }
  for _ in 0..zones { expect heap.allocate(heap.largest_block()) succeeds }
}

test "an overwritten table is reported, and the heap isn't used again" {
  var heap = FarHeap(0, 1 << 16, zones: 16)
  address = heap.allocate(heap.largest_block() - 32)  // Freeing this moves a hole to another list.
  for _ in 0..15 { _ = heap.allocate(heap.largest_block()) }
  heap.flush()
  Bus.write(0, [u8(0xff); 64])  // The first zone's list heads, which have left the cache by now.

  if each(true, false) {
    expect heap.allocate(32) fails :damaged
  } else {
    heap.free(address)
    expect heap.flush() fails :damaged
  }

  expect heap.allocate(32) fails :damaged
  expect heap.free(address) fails :damaged
  expect heap.flush() fails :damaged
  expect heap.last_cost() == Cost {}
}

test "junk in the tables never causes a panic, a hang or a transfer outside them" (seed: u32) {
  var rng = random.new(seed), heap = FarHeap(0, 4000, unit: 4, zones: 4), blocks = List<Address>()
  for step in 0..400 {
    if step >= 100 {
      // Small numbers and tags pass for real headers, so they get further than random bytes do.
      junk = if rng.chance(0.7) { rng.below(140) } else { 0xfffd + rng.below(3) }
      Bus.write(2 * rng.below(heap.layout.blocks_start / 2), u16(junk).le_bytes())
    }

    var tap = Tapped {}
    with Bus = edit tap {
      {
        if blocks.is_empty() or rng.chance(0.55) {
          size = rng.below(48)
          address = heap.allocate(size)
          expect heap.layout.blocks_start <= address and address + size <= 4000
          blocks.push(address)
        } else {
          heap.free(blocks.swap_remove(rng.below(blocks.size)))
        }
      } catch _ {}  // Any report will do, since there's no right answer any more.
    }

    heap.check_transfers(tap.transfers)
  }
}

test "errors say what went wrong" {
  expect "{HeapError.bad_free(4096)}" == "0x00001000 was freed, but wasn't a block in use"
  expect "{LayoutError.zones_too_large}".starts_with("a zone has over 65517 units")
}

test "after any history, only the start of a block in use can be freed" (steps: List<Step>) {
  var heap = FarHeap(5, 1400, unit: 12, zones: 3), model = heap.empty_model()
  for step in steps { heap.checked_step(edit model, step) }
  heap.flush()

  for index in 0..model.is_used.size {
    address = model.first_address + index * model.unit
    if model.blocks.any(block => block.address == address) { continue }
    heap.free(address)
    expect heap.flush() fails :bad_free(address)
  }

  heap.checked_flush(model)
}
