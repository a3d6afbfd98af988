# farheap

An allocator for a large memory chip on a slow wire, where every transfer pays a setup cost. Block
headers and free lists live on the chip. Locally it keeps 1,024 bytes, however many blocks there
are: a bound on each zone's largest hole, a queue of frees, and a few lines of headers.

## Using it
Add the package with `stet add DIR pen/farheap`, where DIR is this folder.

```stet
import pen/farheap { FarHeap }
import pen/farheap/bus { Bus }
import pen/farheap/chip { Chip }

fn main() {
  with Bus = Chip.new(1 << 20) {
    var heap = FarHeap(start: 0, size: 1 << 20)
    address = heap.allocate(5)
    Console.print("got {address} for {heap.last_cost().transfers()} transfers")
    Bus.write(address, "8.5 C")
    heap.free(address)
  }
}
```

`Chip` is a simulation. For a real chip, provide the port `Bus`, which has just `read` and `write`.
demo/main.stet is a longer example.

| Call | What it does |
|-|-|
| `FarHeap(start, size, unit: 32, zones: 64)` | Makes an empty heap in a region of the chip. |
| `allocate(bytes)` | Returns a block's address, or fails with `:no_room`. |
| `free(address)` | Queues a block to be freed. |
| `flush()` | Does the waiting work now, say while the sensor is idle. It's never required. |
| `last_cost()` | The reads, writes and bytes of the latest call, even if it failed. |
| `largest_block()` | The size of a zone, which no block can exceed. |

Blocks are rounded up and aligned to `unit` bytes, and each unit costs four more bytes for headers.
There are at most 64 zones, of at most 65,517 units each, so a chip over about 140 MiB needs a
larger unit. Addresses have 32 bits.

Frees are applied later, so a free of something that isn't a block may be reported by a later call,
as `:bad_free(address)`. The heap is unharmed, and that call can be made again. If the heap notices
that its headers have been overwritten, that call and all later ones fail with `:damaged`.

## How it works
- Each zone has a table of four-byte headers, apart from its blocks, and sixteen free lists by size.
- A request only visits zones whose bound allows it, and then those with frees pending. A search
  that finds nothing lowers the bound, so it isn't repeated.
- Up to 48 frees wait in order of zone and address. When there's no room for another, the zone with
  the most has them applied in one sweep.
- Headers are read 64 bytes at a time, into a cache of eight lines. A line's changes go back in one
  burst.

These are the average costs of a call on a nearly full 8 MiB chip, from bench/main.stet:

| Blocks | Freed | Blocks in use | Transfers | Bytes |
|-|-|-:|-:|-:|
| Up to 64 bytes | Oldest first | 181,030 | 0.20 | 11 |
| Up to 2,000 bytes | Oldest first | 12,920 | 1.72 | 68 |
| Up to 64 bytes | At random | 181,030 | 3.17 | 90 |
| Up to 2,000 bytes | At random | 12,243 | 6.02 | 186 |

## What's proved
These hold whatever the chip contains, as long as your `Bus` returns.
- `allocate` never reads a zone that its summary rules out. A zone is ruled out if its bound is too
  small and it has no frees pending.
- A request is refused only when the queue of frees is empty and every zone's bound is too small.
- The reads and writes in `last_cost()` are exactly those that the call made.
- No call allocates local memory. This is checked with `Chip` as the bus.
- A block lies after the header tables, and before the end of the last zone.
- `allocate`, `free` and `flush` always end, and no index or sum in the heap can fail. It panics
  only if a count in a `Cost` passes 2^56.

## What's only tested
The tests compare each call with a plain model, and watch the wire.
- Blocks never overlap, and the heap's transfers never leave the header tables.
- Each free that leaves the queue is applied, and a bound is never below its zone's largest hole.
  So "a refusal means that no hole fits" is proved only in part.
- A heap takes at most 1,024 bytes. That leaves out the stack during a call.
- The count of bytes in `last_cost()`, the bursts, and the reports of bad frees and damage.
