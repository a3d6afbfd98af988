// The queue of frees, and the reports of bad ones.

import random
import ./chip { Chip }
import ./model { Block, Model }
import ./tests/helpers/blocks { free_now }

with Bus = Chip.new(1 << 16)

// A caller who frees some addresses that aren't blocks, and expects one report of each. Its heap's
// unit is one byte.
type Caller {
  heap: FarHeap,
  model: Model,
  unreported: List<Int> = [],
  late_reports: Int = 0,
  refusals: Int = 0,
}

fn Caller.new(take heap: FarHeap) -> Caller {
  model = heap.empty_model()
  Caller { heap, model }
}

// Does nothing if a block starts there, or if that address is still to be reported.
fn Caller.free_wrongly(edit self, address: Address) {
  if @unreported.has(address) or @model.has_block_at(address) { return }
  @unreported.push(address)
  @free(address)
  @late_reports += Int(@unreported.has(address))
}

fn Caller.free_or_allocate(edit self, edit rng: random.Rng, free_chance: F64, units: Size) {
  if not @model.blocks.is_empty() and rng.chance(free_chance) {
    block = @model.remove(rng.below(@model.blocks.size))
    return @free(block.address)
  }

  address = @heap.allocate(units) catch e {
    if e == :no_room { @refusals += 1 } else { @cross_off(e) }
    return
  }

  expect @model.add(Block { address, units })
}

// Makes the call again after each report of an earlier free.
fn Caller.free(edit self, address: Address) {
  loop {
    @heap.free(address) catch e {
      @cross_off(e)
      if e != :bad_free(address) { continue }
    }

    return
  }
}

fn Caller.cross_off(edit self, report: HeapError) {
  :bad_free(address) = report else panic("the chip is sound")
  _ = @unreported.swap_remove(@unreported.find(address) else panic("a good free was reported"))
}

// Flushes until each has been reported, and then checks that no block was taken away.
fn Caller.expect_all_reported(edit self) {
  while @unreported.size > 0 {
    var report: HeapError? = none
    @heap.flush() catch e { report = e }
    @cross_off(report else panic("a bad free wasn't reported"))
  }

  @heap.checked_flush(@model)
}

test "frees cost nothing until the queue fills, and then only the fullest zone is visited" {
  var heap = FarHeap(0, 1 << 16, unit: 4, zones: 4)
  blocks = List.filled_by(4 * 677, _ => heap.allocate(12))
  heap.flush()
  for address in blocks.sorted()[677 - 150..] {
    is_full = not heap.pending.has_room()
    heap.free(address)
    if is_full { break }
    expect heap.last_cost() == Cost {}
  }

  expect heap.bounds[..4] == [451, 1, 1, 1]
  expect not heap.pending.zones.has(0) and heap.pending.zones.has(1)
  expect heap.last_cost().transfers() == 2
}

test "an address that can't start a block is reported at once" {
  var heap = small_heap()
  address = each(0, heap.allocate(64) + 1, 1 << 14, (1 << 32) - 1)
  expect heap.free(address) fails :bad_free(address)
}

test "a double free is reported, and doesn't take the block from its next owner" {
  var heap = small_heap()
  blocks = List.filled_by(4, _ => heap.allocate(heap.largest_block()))
  address = blocks[0]
  heap.free(address)
  expect heap.free(address) fails :bad_free(address)

  heap.flush()
  heap.free(address)
  expect heap.allocate(96) fails :bad_free(address)
  expect heap.allocate(96) == address
  heap.flush()
  expect heap.allocate(96) == address + 96
}

test "a free of memory that's about to be handed out is reported at once" {
  var heap = FarHeap(0, 1 << 16, zones: each(4, 16))
  size = each(32, 64, 96)
  next = heap.allocate(size) + size
  expect heap.free(next) fails :bad_free(next)
  expect heap.allocate(size) == next
}

test "a bad free in a full queue doesn't lose the others" {
  var heap = FarHeap(0, 1 << 16, unit: 4, zones: 1)
  var blocks = List.filled_by(400, _ => heap.allocate(12))
  inside = blocks[300] + 4
  heap.free(inside)
  while heap.pending.has_room() { heap.free(blocks.pop() else panic("the queue is shorter")) }
  while not heap.pending.has_room() { expect heap.free(blocks[0]) fails :bad_free(inside) }
  for address in blocks { heap.free(address) }
  expect heap.allocate(heap.largest_block()) succeeds
}

test "after any history, only the start of a block in use can be freed" (steps: List<Step>) {
  var heap = FarHeap(5, 1400, unit: 12, zones: 3), model = heap.empty_model()
  for step in steps { heap.checked_step(edit model, step) }
  heap.flush()

  for index in 0..model.is_used.size {
    address = model.first_address + index * model.unit
    if model.has_block_at(address) { continue }
    expect free_now(edit heap, address) fails :bad_free(address)
  }

  heap.checked_flush(model)
}

test "each bad free among good ones is reported once, and takes no block away" (seed: u32) {
  set_time_limit(120s)
  var rng = random.new(seed)
  (size, zones) = [(4000, 1), (20_000, 16), (45_000, 1)][rng.below(3)]
  largest_request = [3, 6, 200][rng.below(3)]
  var caller = Caller(FarHeap(0, size, unit: 1, zones))
  for step in 0..1200 {
    if rng.chance(0.1) {
      // This is often just past a block, and so next in line to be handed out.
      near = rng.choice(caller.model.blocks)?.address else caller.model.first_address
      caller.free_wrongly(near + rng.below(2 * largest_request))
    } else {
      free_chance = if step < 600 { 0.2 } else { 0.7 }
      units = 1 + rng.below(largest_request)
      caller.free_or_allocate(edit rng, free_chance, units)
    }
  }

  caller.expect_all_reported()
}

test "in a slab of several pages, each bad free is reported once, and takes no block away" (
  seed: u32,
) with Bus = Chip.new(341_000) {
  set_time_limit(120s)
  var rng = random.new(seed)

  // A zone has an even number of units in one of these, and an odd number in the other.
  var caller = Caller(FarHeap(0, 340_000 + 80 * rng.below(2), unit: 1, zones: 16))
  stride = 1 + rng.below(2)
  caller.heap.fill_large_slab(edit caller.model, stride)

  // A burst of frees overflows the spares and lowers the mark, so that later ones have to wait.
  for step in 0..3000 {
    if rng.chance(0.3) {
      caller.free_wrongly(caller.model.first_address + rng.below(2 * caller.model.zone_units))
    } else {
      free_chance = if step % 1000 < 600 { 0.95 } else { 0.05 }
      caller.free_or_allocate(edit rng, free_chance, units: stride)
    }
  }

  expect caller.late_reports > 0 and caller.refusals == 0
  caller.expect_all_reported()
}
