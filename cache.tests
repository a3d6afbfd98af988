import ./chip { Chip }
import ./header { Links }

with Bus = Chip.new(2048)

const sample_table = Table { start: 100, end: 300 }

test "nearby changes go out in one burst" {
  var cache = Cache()
  for slot in [21, 18, 20] { cache.set(sample_table, slot, :block(7)) }
  expect cache.cost == Cost { reads: 1, bytes: 64 }

  cache.flush()
  cache.flush()
  expect cache.cost == Cost { reads: 1, writes: 1, bytes: 64 + 16 }
  expect Bus.write.calls[0].args.address == 100 + 18 * 4
}

test "the line that was used longest ago makes room" {
  var cache = Cache()
  for line in [0, 1, 2, 3, 4, 5, 6, 7, 0, 8, 0, 2] { _ = cache.get(sample_table, line * 16) }
  expect cache.cost.reads == 9
  _ = cache.get(sample_table, 16)
  expect cache.cost == Cost { reads: 10, bytes: 640 }
}

type SampleSlot = Int where 0 <= it < 300

test "it behaves like a plain array of headers" (changes: List<(SampleSlot, Header)>) {
  var cache = Cache(), model = List.filled(300, Header.blank)
  cache.erase(sample_table)
  for (slot, value) in changes {
    cache.set(sample_table, slot, value)
    model[slot] = value
  }

  for slot, value in model { expect cache.get(sample_table, slot) == value }
  cache.flush()
  for slot, value in model {
    expect header.decode(Bus.memory.load_le32(100 + slot * 4)) == value
  }

  expect cache.cost == Bus.traffic
}

test "a link in a line that isn't here is sent without a read" {
  var cache = Cache()
  cache.set(sample_table, 40, :links(Links { next: 1, previous: 2 }))
  cache.set_link(sample_table, 40, :next, 3)
  expect cache.cost == Cost { reads: 1, bytes: 64 }
  cache.flush()

  var cold = Cache()
  cold.set_link(sample_table, 40, :previous, 4)
  expect cold.cost == Cost { writes: 1, bytes: 2 }
  expect cold.get(sample_table, 40) == :links(Links { next: 3, previous: 4 })
}
