# farheap

farheap is a memory allocator for a device, such as a salmon pen's sensor, that has very little fast
memory and a large memory chip at the end of a slow wire. You ask it for a block of some size, and
it gives you an address on the chip. Every transfer over the wire pays a setup cost, so the heap
makes as few as it can, and tells you what each call cost. A heap that has been saved can be
reopened after sleep, a reset or a power cut.

The heap keeps most of its bookkeeping on the chip. It takes 1,024 bytes of local memory, however
many blocks there are. A call also needs up to 5,120 bytes of stack on x86-64, plus whatever your
driver for the wire needs.

## Running the example
Make a program and add the package to it, where DIR is this folder:

```sh
stet new sensor tool empty
cd sensor
stet add DIR pen/farheap
```

Put this in src/main.stet. It stores two readings on a simulated chip, and saves the heap after
each, as a sensor would before it sleeps. A save includes a bookmark, which is any number that you
want back when you wake.

```stet
import pen/farheap { FarHeap, ReopenError }
import pen/farheap/bus { Bus }
import pen/farheap/chip { Chip }

const chip_bytes = 1 << 20

// Each reading begins with the address of the one before it, and the bookmark is the newest.
fn wake_and_store(reading: Str) {
  (woken, newest) = FarHeap.reopen(start: 0, size: chip_bytes) catch ReopenError.no_saved_heap {
    (FarHeap(start: 0, size: chip_bytes), u64(0))
  }

  var heap = woken
  address = heap.allocate(8 + reading.size)
  Bus.write(address, concat([newest.le_bytes(), reading]))
  heap.save(bookmark: u64(address))
  Console.print("stored {address} after {newest}")
}

fn main() {
  with Bus = Chip.new(chip_bytes) {
    wake_and_store("8.5 C")
    wake_and_store("8.6 C")
  }
}
```

`stet run` then prints the address of each reading, and of the one before it:

```text
stored 122880 after 0
stored 122912 after 122880
```

`Chip` is a simulation. For a real chip, provide the port `Bus`, which has just `read` and `write`.
demo/main.stet is a longer example, and test/firmware.c provides the bus from C. Your first
`stet release` takes a few minutes, since it checks the package's proofs again.

## How the heap divides the chip
- A **unit** is the smallest amount that the heap hands out, which is 32 bytes by default. Every
  block is a whole number of units, and its address is a multiple of the unit.
- A **zone** is one of the equal parts that the heap's memory is divided into. There are 64 by
  default. A block lies in one zone, so fewer zones allow larger blocks.
- A **hole** is a run of free units in one zone.
- The **tables** are the start of the heap's region, which it keeps for itself. They hold its saves,
  a **header** that says where each block or hole starts, and a **free list** of the holes.
- The **summary** is what the heap knows locally about each zone. It has a **bound** on the size of
  the zone's largest hole, so a request needn't read a zone that's too full for it.

## The calls
| Call | What it does |
|-|-|
| `FarHeap(start, size, unit: 32, zones: 64)` | Makes an empty heap in a region of the chip, and cancels any save with that start. |
| `allocate(bytes)` | Returns a block's address, or fails with `:no_room`. |
| `free(address)` | Queues a block to be freed. |
| `shrink(address, bytes)` | Keeps a block's first `bytes` where they are, and frees the rest. It fails with `:too_large` or `:not_a_block`. |
| `flush()` | Does the waiting work now, say while the sensor is idle. It's never required. |
| `save(bookmark)` | Flushes, and records which blocks are in use, with any 64-bit number. |
| `FarHeap.reopen(start, size, unit: 32, zones: 64)` | Returns the heap and the bookmark of the latest save, or fails with `:no_saved_heap`. |
| `last_cost()` | Returns the reads, writes and bytes of the latest call, even if it failed. |
| `largest_block()` | Returns the size of a zone, which no block can exceed. |

Each unit costs four more bytes in the tables. There are at most 64 zones, of at most 65,517 units
each, so a chip over about 140 MiB needs a larger unit. Addresses have 32 bits.

Frees are applied later, so a free of something that isn't a block may be reported by a later call,
as `:bad_free(address)`. The heap is unharmed, but that call hasn't done its own job, so make it
again, unless it was the free of that very address. A second free of an address that has since been
handed out again can't be noticed, and frees the new block.

If you don't know how much you'll need, allocate the most, and `shrink` the block afterward. Such a
block is called a **capture**, and it's **open** until you shrink it. The new size is rounded up as
a request is, so 0 keeps one unit. The block's present size changes nothing, and a larger one fails
with `ShrinkError.too_large`. An address that isn't the start of a block in use fails with
`ShrinkError.not_a_block`, in that same call. Like any call, a shrink may report an earlier bad free
or damage instead, as a `HeapError`.

If the heap notices that its headers have been overwritten, that call and all later ones fail with
`:damaged`. But they have no checksum, so a flipped bit usually goes unnoticed, and the heap may
then hand out memory that's in use.

### Where blocks go
**The rule is first fit: a request goes to the lowest zone that has room for it.** So the blocks
that you keep gather at the low end, and the other zones stay whole for large requests. The rule has
two exceptions:
- **Runs of small requests.** To save transfers, the heap keeps a few of one zone's holes ready, and
  uses those first. Requests of up to 64 units fill that zone before they move on, and then pass
  over any that's half full. Larger ones don't draw them into a new zone while they have room lower
  down. Blocks of one or two units mostly get zones of their own.
- **Keeping captures apart.** A block right after an open capture would shut in the end that it
  gives back. So once you've shrunk a block, the next ones are kept apart, in different holes or
  zones. Captures then pack tightly, even if you store a reading or open one other capture before
  the shrink. That needs 16 zones or more.

**The limit is that the heap can't know how long a block will live.** Small blocks that you keep can
end up between short-lived ones, and break their room into pieces. A third open capture isn't kept
apart either. These loads repeat one round until a request is refused, with no saves:

| Chip | Round | Rounds | Then in use | Rounds with a second heap |
|-|-|-:|-:|-:|
| 1 MiB | Use 1,280 bytes briefly, keep the latest 50 blocks of 512, and keep 96 | 1,408 | 17% | 9,024 |
| 1 MiB | Use 500 bytes briefly, and keep 600 | 832 | 55% | 1,408 |
| 8 MiB | Open three captures of 4,000 bytes, and shrink each to 100 | 2,732 | 14% | 17,000 |

To avoid that, give those blocks a second heap, in another part of the chip. Here the short-lived
ones have the last 64 KiB, as one zone, and the third capture has the last 3 MiB. Each heap has its
own 1,024 bytes and its own save.

Sleeping applies the frees that were waiting, so it can change where blocks go. That may cost a few
empty zones, on a chip of any size.

### Sleep and power cuts
Reopening gives exactly the blocks that were in use at the latest save, and undoes the allocations,
shrinks and frees since. If the power fails in a save, it gives either that save or the one before.
A save that reports a bad free or damage has saved nothing. Reopen with the settings that made the
heap, since any others give `:no_saved_heap`. Don't go on using an earlier `FarHeap` for the same
region.

**Reopening doesn't undo what you wrote in blocks.** A block that you've freed since the save may be
handed out again. If you write to it and the power then fails, the old block comes back with the new
bytes in it. So if its old contents would matter, save after the free and before you write to any
new block. That goes for the end of a block that you've shrunk, too. In the same way, write a block
before you save the bookmark that leads to it.

**A heap that's made over a saved one, with another start, overwrites it.** It doesn't cancel that
save, and the harm may go unnoticed: reopening with the old settings may succeed, and then hand out
memory that's in use. So before you move a heap, cancel its save by making a heap at the old start.

`reopen` fails with `:damaged` if there is a save, but its summary has been overwritten with
something that makes no sense. A reopening that fails has written nothing.

**Damage to a save can go unreported,** even if its summary is wiped to zeros, since saves have no
checksum. Reopening may then give `:no_saved_heap`, an earlier save or a wrong bookmark, or the heap
may hand out memory that's in use.

**One damaged zone may stop all saving.** `reopen` and `allocate` may then succeed at each waking,
and `save` fail with `:damaged`. There's no repair, but the heap hasn't touched what's in your
blocks. To recover, reopen for the bookmark, and without allocating, read the blocks that you need
and send or copy them elsewhere. Then make a new heap with the same start. You lose the save and
every block, in all of the zones, so anything that you didn't copy is gone.

## How it works
- Each zone has a **record** in the tables. It holds the zone's headers, in about seven bits each or
  less, and its free list (page.stet, positions.stet). A zone of over 4,096 units is divided into
  **pages** of 1,024, with a record for each.
- A **sweep** reads a record in one transfer, makes all the changes that are waiting, and sends them
  back in one burst. It also finds the zone's exact bound (sweep.stet, visit.stet).
- A request only visits zones whose bound allows it, and then those with frees pending (search.stet,
  placement.stet). A few of that zone's largest holes are then kept locally, as the **lane**. Blocks
  are carved from them with no transfers, and their headers wait for the next sweep (lane.stet).
- Frees wait in a queue, in order of address, and take a byte or two each. When there's no room for
  another, the zone with the most has them applied (pending.stet, frees.stet).
- In a heap of 16 zones or more, blocks of one and two units get zones of their own, called
  **slabs**. Each has a **mark**, below which all of its holes are known locally. So most frees
  there are checked locally, and used again before the chip hears of them (slabs.stet). A new slab
  isn't started above three zones that are over half free.
- A shrink sends its zone's waiting changes, starts a hole at the block's new end, and sweeps the
  zone (shrink.stet). Slabs can keep track of four shrunk blocks between them (tails.stet). One that
  meets another becomes an ordinary zone.
- A save writes the summary to the spare one of two slots, and then one byte to choose that slot
  (directory.stet, snapshot.stet). The records stay where they are. Before a zone's are next
  changed, they're copied to the spare half of its table, and reopening copies them back
  (backup.stet).

## Speed
bench/sensor.stet keeps an 8 MiB chip 85% full of a sensor's records, through ten million
allocations and as many frees. At 3.2 µs for a transfer and 0.1 µs for a byte, that takes 2.4 s on
the wire. The processor takes 0.7 to 1.7 s more, including the benchmark's own work.

These are the average costs of a call on a nearly full 8 MiB chip, from bench/main.stet:

| Blocks | Freed | Zones | Blocks in use | Transfers | Bytes |
|-|-|-:|-:|-:|-:|
| Up to 64 bytes | Oldest first | 64 | 181,030 | under 0.01 | under 1 |
| Up to 2,000 bytes | Oldest first | 64 | 12,884 | 0.02 | 2 |
| Up to 64 bytes | At random | 64 | 181,030 | 0.05 | 8 |
| Up to 2,000 bytes | At random | 64 | 11,783 | 0.53 | 84 |
| Up to 64 bytes | At random | 4 | 181,212 | 1.10 | 162 |

Those chips are about 90% full. On a completely full one, where each request needs the block that
was just freed, a request may read every record of that block's zone. With 100-byte blocks, a free
and a request together then take about 4 transfers with 64 zones, 34 with 16, and 104 with 4.

With default settings on a chip of up to 8 MiB, a shrink takes 3 to 5 transfers, and a few more if
it's the zone's first change since a save or a reopening. A request that's placed on its own,
because it's large or kept apart, takes about 3. Both read all of their zone's records, so in large
zones they take more: about 61 with 4 zones on 8 MiB, or with 64 on 128 MiB.

Making a heap takes 2 or 3 transfers. Reopening takes 2 if no record has changed since the save, and
otherwise also copies back the records of each zone that has. These are the averages for reopening,
allocating 40 bytes and saving:

| Chip | Zones | What it holds | Transfers | Bytes |
|-|-:|-|-:|-:|
| 8 MiB | 64 | Nothing, at first | 10 | 659 |
| 8 MiB | 64 | A full load of a sensor's records, with 17% then freed | 11 | 1,188 |
| 8 MiB | 64 | Blocks arranged to make the zones' records long | 11 | 4,240 |
| 8 MiB | 4 | Nothing, at first | 121 | 1,853 |
| 128 MiB | 64 | Nothing, at first | 290 | 4,212 |

The last two have large zones, whose records are all backed up together. Backups also slow a busy
heap: with a save every 10,000 calls, bench/sensor.stet's load takes 4.0 s on the wire.

## What's proved
**Whatever the chip contains, even junk,** these hold for a new heap and a reopened one alike:
- Every call ends, if your bus driver's calls do. The heap's code only panics if a single call moves
  4 GiB. That leaves out running out of stack, and a panic in your driver.
- A request never reads a zone that its summary rules out. It's refused only when no frees are
  waiting and the summary rules out every zone.
- A block is aligned to `unit`, inside the region and clear of the tables. The heap only reads and
  writes the tables, so it never touches what you keep in a block.
- Only `allocate` can fail with `:no_room`.
- The queue of frees only holds places in the heap, and the summary knows which zones they're in.
- The reads, writes and bytes in `last_cost()` are exactly those that the call made.
- A reopening that fails writes nothing, and making a heap takes at most 3 transfers.
- No call allocates local memory. That's proved with `Chip` as the bus, and not with your driver.

**As long as the chip keeps what the heap writes to the tables,** these hold after any series of
calls, including bad frees:
- A new block overlaps no block that's in use.
- A free that succeeds takes away the block that starts at its address, if there is one. Nothing
  else takes a block away, and a call that fails changes no block.
- A shrink that succeeds leaves the block at its address, with exactly the new size. The rest of its
  units are free, and no other block changes.
- A shrink fails with `:not_a_block` only if no block in use starts at the address, and with
  `:too_large` only if the block is smaller than the new size. Its only other failure is a
  `:bad_free` for an earlier free.
- A request is refused only if no zone has a hole that fits. That doesn't mean that the chip is
  nearly full, since nothing is proved about how well blocks are packed.
- A zone's bound is never below its largest hole, unless it has frees waiting.
- The heap's headers read back as they were written, and only `reopen` might fail with `:damaged`.
- A `flush` that succeeds leaves nothing waiting.
- A `:bad_free` never names a block that you still have. It's either about that call's own free, or
  about an earlier one, which then isn't reported again. That the earlier free really was bad is
  only tested.
- A save changes no block. If it succeeds, the chip holds that save, and otherwise the one before.
- Once there's a save, a power cut in `allocate`, `free`, `shrink`, `flush`, `save` or `reopen`
  leaves the chip holding that save or the one under way, whatever junk the cut write leaves.
- If reopening succeeds, it gives exactly the bookmark of the save that the chip holds, and its
  blocks' addresses and sizes. This whole list then holds for the reopened heap too. That reopening
  finds the save and succeeds is only tested.

Once a read of the tables returns anything but what the heap last wrote or read there, only the
first list holds. The proofs call that condition `is_intact`, in wire.stet.

Most of the claims are on the seven calls in farheap.stet. The rule on cuts is a condition of
`Wire.write`. The claims on what reopening gives are on `wake` in saves.stet, which does all of
`reopen`'s work, and they suppose that the chip holds a save as proofs/cuts.stet defines it.
proofs/soundness.stet says what each call keeps true. To read a file without its proofs, run
`stet doc FILE --code`.

## What's only tested
The tests compare each call with a plain model, watch the wire, and read the chip's records with a
plain decoder of their own. They check these things, which aren't proved:
- Each bad free is reported once, at the latest by a `flush`, and no good free is reported.
- `FarHeap` accepts the regions that it should, and its zones use nearly all of the region.
- A heap takes at most 1,024 bytes. test/stack.sh checks the limit on the stack against the
  compiler's count of the deepest call.
- Calls take few transfers, and nearby changes go out in one burst. test/sensor.sh holds the
  benchmark to its limits on the wire, and its processor time is measured by hand.
- Blocks go where the rule says, and pack well, on fixed loads and on loads drawn at random.
- A few shrinks of small records cost a busy heap about as much as copying them.
- A wiped record is reported as `:damaged`, and you can recover from it as above.
- Reopening finds a save if its settings are the same, and otherwise fails with `:no_saved_heap`.
  Junk would have to match 17 bytes to pass for one.
- A new heap cancels a save. If that's cut, or the first save is, there's a whole save or none. The
  tests cut every write of those, with six kinds of junk, and cut the other calls too.
- Waking is cheap, and a save made by an earlier version reopens.
- The package can be released with a driver of your own, in C (test/firmware.sh) or in Stet
  (slow/importer.sh). The second takes minutes, so run it by hand after changing a proof.

## Running the checks
`stet prove` checks the proofs, which takes a few minutes the first time. `stet test` runs the tests
beside the code and in tests/, and `stet test --scripts` also runs the scripts in test/, which check
what's built. AGENTS.md says where a new test belongs.
