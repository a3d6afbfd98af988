// Visits to records that have been overwritten.

import random
import ./chip { Chip }

with Bus = Chip.new(1 << 16)

// One changed bit often passes for a real record, so it gets further than random bytes do.
fn flip_bits(edit rng: random.Rng, site: Site) {
  at = site.address + rng.below(24)
  junk = if rng.chance(0.9) { 1 << rng.below(8) } else { rng.below(256) }
  Bus.write(at, [Bus.memory[at] ^ u8(junk)])
}

// Writes a record that's well formed, so that it's believed, but whose extents are made up.
fn forge_record(edit rng: random.Rng, site: Site) {
  var page = Page.empty(site), wire = Wire()
  chance = [0.01, 0.3, 1.0][rng.below(3)]
  for at in 0..site.units {
    if not rng.chance(chance) { continue }
    if rng.chance(0.2) { page.start_hole(at) } else { page.start_block(at) }
  }

  _ = page.write(edit wire)
}

test "an overwritten table is reported, and the heap isn't used again" {
  var heap = FarHeap(0, 1 << 16, zones: 16)
  address = heap.allocate(heap.largest_block() - 32)
  for _ in 0..15 { _ = heap.allocate(heap.largest_block()) }
  heap.flush()
  Bus.write(heap.layout.table_start(0), [each(u8(0), 0xff); 64])

  match each(0, 1, 2) {
    0 => expect heap.allocate(32) fails :damaged
    1 => expect heap.shrink(address, 32) fails :damaged
    else => {
      heap.free(address)
      expect heap.flush() fails :damaged
    }
  }

  expect heap.allocate(32) fails :damaged
  expect heap.shrink(address, 32) fails :damaged
  expect heap.free(address) fails :damaged
  expect heap.flush() fails :damaged
  expect heap.last_cost() == Cost {}
  expect heap.save(1) fails :damaged
  expect heap.last_cost() == Cost {}
}

test "junk in the tables never causes a panic, a hang or a transfer outside them" (seed: u32) {
  var rng = random.new(seed)
  (region, zones, largest) = [(4000, 4, 48), (8000, 16, 12), (40_000, 1, 400)][rng.below(3)]
  var heap = FarHeap(0, region, unit: 4, zones), blocks = List<Address>()
  mix = Mix { sizes: :below(largest), free_chance: 0.4, shrink_chance: each(0.0, 0.2) }
  for step in 0..400 {
    if step >= 100 and rng.chance(0.2) {
      site = heap.layout.site(rng.below(min(zones, 4)), rng.below(heap.layout.pages()))
      flip_bits(edit rng, site)
    }

    heap.call_despite_junk(edit blocks, edit rng, region, mix, flush_chance: 0.2)
  }
}

test "junk in a slab of several pages never causes a panic, a hang or a stray transfer" (seed: u32)
    with Bus = Chip.new(341_000) {
  set_time_limit(120s)
  var rng = random.new(seed)
  region = 340_000 + 80 * rng.below(2)
  var heap = FarHeap(0, region, unit: 1, zones: 16), model = heap.empty_model()
  stride = 1 + rng.below(2)
  heap.fill_large_slab(edit model, stride)

  var blocks = model.blocks.map(block => Address(block.address))
  for step in 0..4000 {
    if step >= 300 and rng.chance(0.02) {
      site = heap.layout.site(rng.below(2), rng.below(5))
      if rng.chance(0.03) { flip_bits(edit rng, site) } else { forge_record(edit rng, site) }
    }

    free_chance = if step % 1000 < 450 { 0.95 } else { 0.05 }
    mix = Mix { sizes: :exactly(stride), free_chance }
    heap.call_despite_junk(edit blocks, edit rng, region, mix, flush_chance: 0.01)
  }
}
