// Fills the largest heap that there can be, 4 GiB, with four million blocks, and saves it. It frees
// some and reopens it, which undoes that. Then it frees them all in a random order, and checks that
// every zone is whole again. Last, it shrinks a block of a whole zone in each, and fills the rest.

import farheap { FarHeap }
import random
import farheap/bus { Address, Bus }
import farheap/chip { Chip }

const region = 1 << 32
const unit = 1024

fn main() {
  // The heap only touches its tables, so the rest of the chip needn't exist.
  with Bus = Chip.new(16 << 20) {
    var heap = FarHeap(0, region, unit), blocks = List<Address>()
    var is_taken = List.filled(region / unit, false)
    loop {
      address = heap.allocate(unit) catch :no_room { break }
      if replace(edit is_taken[address / unit], true) { panic("a block was handed out twice") }
      blocks.push(address)
    }

    if blocks.size * unit != 64 * heap.largest_block() { panic("refused while there was room") }

    var rng = random.new(1)
    rng.shuffle(edit blocks)
    heap.save(7)
    for address in blocks[..100_000] { heap.free(address) }
    (reopened, bookmark) = FarHeap.reopen(0, region, unit)
    heap = reopened
    Console.print("reopening at {bookmark} took {heap.last_cost().transfers()} transfers")

    for address in blocks { heap.free(address) }
    wholes = List.filled_by(64, _ => heap.allocate(heap.largest_block()))
    Console.print("{blocks.size} blocks were allocated and freed")

    kept = heap.largest_block() - 100 * unit
    for address in wholes { heap.shrink(address, kept) }
    Console.print("the last shrink took {heap.last_cost().transfers()} transfers")
    for _ in wholes {
      address = heap.allocate(100 * unit)
      if not wholes.any(whole => whole + kept == address) { panic("a block isn't at a freed end") }
    }
  }
}
