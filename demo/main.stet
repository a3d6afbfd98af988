// A salmon pen's sensor keeps its readings on the external chip until a boat collects them. It has
// no room to remember where they all are, so each reading holds the address of the one before it.

import farheap { FarHeap }
import farheap/bus { Address, Bus, Cost }
import farheap/chip { Chip }

const chip_bytes = 1 << 20

// A reading starts with a four-byte link. No block is at address 0, so that ends the chain.
const end_of_chain = 0

fn main() {
  with Bus = Chip.new(chip_bytes) {
    var heap = FarHeap(0, chip_bytes)
    report("set up", 1, heap.last_cost())
    for _ in 0..2 {
      newest = record_until_full(edit heap)
      collect(edit heap, newest)
    }
  }
}

fn record_until_full(edit heap: FarHeap) -> Address {
  var newest: Address = end_of_chain, count = 0, cost = Cost {}
  loop {
    // Most readings are a few numbers. Every fiftieth is a sonar sweep.
    size = if count % 50 == 49 { 900 } else { 24 }
    address = heap.allocate(size) catch :no_room { break }
    cost.add(heap.last_cost())
    Bus.write(address, u32(newest).le_bytes())
    newest = address
    count += 1
  }

  report("stored", count, cost)
  report("refused", 1, heap.last_cost())
  newest
}

fn collect(edit heap: FarHeap, newest: Address) {
  var address = newest, count = 0, cost = Cost {}, link = [u8(0); 4]
  while address != end_of_chain {
    Bus.read(address, edit link)
    heap.free(address)
    cost.add(heap.last_cost())
    address = link.load_le32(0)
    count += 1
  }

  report("freed", count, cost)
}

fn report(what: Str, calls: Int, cost: Cost) {
  Console.print(
    "{what}: {calls.with_noun("call", "calls")}, {cost.transfers()} transfers, {cost.bytes} bytes"
  )
}
