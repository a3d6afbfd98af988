# farheap

An allocator for a large memory chip on a slow wire, where every transfer pays a setup cost. Block
headers and free lists live on the chip. Locally it keeps 1,024 bytes, however many blocks there
are: a bound on each zone's largest hole, a queue of frees, and a few holes that are ready to use.
A call that visits the chip also needs up to 5,120 bytes of stack on x86-64, plus your bus driver's.

## Using it
Add the package with `stet add DIR pen/farheap`, where DIR is this folder.

```stet
import pen/farheap { FarHeap }
import pen/farheap/bus { Bus }
import pen/farheap/chip { Chip }

fn main() {
  with Bus = Chip.new(1 << 20) {
    var heap = FarHeap(start: 0, size: 1 << 20)
    address = heap.allocate(5)
    Console.print("got {address} for {heap.last_cost().transfers()} transfers")
    Bus.write(address, "8.5 C")
    heap.free(address)
  }
}
```

`Chip` is a simulation. For a real chip, provide the port `Bus`, which has just `read` and `write`.
demo/main.stet is a longer example.

| Call | What it does |
|-|-|
| `FarHeap(start, size, unit: 32, zones: 64)` | Makes an empty heap in a region of the chip. |
| `allocate(bytes)` | Returns a block's address, or fails with `:no_room`. |
| `free(address)` | Queues a block to be freed. |
| `flush()` | Does the waiting work now, say while the sensor is idle. It's never required. |
| `last_cost()` | The reads, writes and bytes of the latest call, even if it failed. |
| `largest_block()` | The size of a zone, which no block can exceed. |

Blocks are rounded up and aligned to `unit` bytes, and each unit costs four more bytes for headers.
There are at most 64 zones, of at most 65,517 units each, so a chip over about 140 MiB needs a
larger unit. Addresses have 32 bits.

Frees are applied later, so a free of something that isn't a block may be reported by a later call,
as `:bad_free(address)`. The heap is unharmed, and that call can be made again. If the heap notices
that its headers have been overwritten, that call and all later ones fail with `:damaged`.

## How it works
- Each zone has a record on the chip, apart from its blocks. It holds their headers, in about seven
  bits each or less, and the free list (marks.stet, page.stet). A zone of over 4,096 units has a
  record for each page of 1,024.
- A sweep reads a record in one transfer, makes all the changes that are waiting, and sends them
  back in one burst. It also finds the zone's exact bound (sweep.stet).
- A request only visits zones whose bound allows it, and then those with frees pending
  (search.stet). Blocks are then carved from that zone's largest holes, with no transfers, and their
  headers wait for its next sweep (lane.stet).
- Frees wait in order of address, in a byte or two each. When there's no room for another, the zone
  with the most has them applied (pending.stet).
- In a heap of 16 zones or more, blocks of one and two units get zones of their own, called slabs.
  Most frees there are checked locally, and used again before the chip hears of them (slabs.stet).

## Speed
bench/sensor.stet keeps an 8 MiB chip 85% full of a sensor's records, through ten million
allocations and as many frees. At 3.2 µs for a transfer and 0.1 µs for a byte, that takes 2.3 s on
the wire. The processor takes 1 to 1.7 s more, including the benchmark's own work.

These are the average costs of a call on a nearly full 8 MiB chip, from bench/main.stet:

| Blocks | Freed | Zones | Blocks in use | Transfers | Bytes |
|-|-|-:|-:|-:|-:|
| Up to 64 bytes | Oldest first | 64 | 181,030 | under 0.01 | under 1 |
| Up to 2,000 bytes | Oldest first | 64 | 12,892 | 0.02 | 2 |
| Up to 64 bytes | At random | 64 | 181,030 | 0.05 | 7 |
| Up to 2,000 bytes | At random | 64 | 11,814 | 0.52 | 82 |
| Up to 64 bytes | At random | 4 | 181,212 | 1.09 | 159 |

## What's proved
These hold for every call that ends without a panic, whatever the chip contains.
- A request is refused only when the summary rules out every zone: its bound is too small, and it
  isn't marked as having frees pending.
- The reads and writes in `last_cost()` are exactly those that the call made.
- No call allocates local memory. This is checked with `Chip` as the bus.

## What's only tested
The tests compare each call with a plain model, watch the wire, and read the chip's records with a
plain decoder of their own.
- `allocate` never reads a zone that its summary rules out.
- Blocks lie clear of the tables and never overlap, and the heap's transfers never leave the tables.
- A zone is marked as having frees pending until they're all applied, and a bound is never below its
  zone's largest hole. So "a refusal means that no hole fits" is proved only in part.
- Every call ends, and none panics, even with junk in the tables.
- A heap takes at most 1,024 bytes. test/stack.sh checks the stack, by the compiler's count.
- The count of bytes in `last_cost()`, the bursts, and the reports of bad frees and damage.
