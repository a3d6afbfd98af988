# Reviews

## 2027-01-09, at d5a025d
There are three bugs, all in where blocks are put. I found none that overlaps blocks or loses a save.

### Bugs, worst first
Each begins with `FarHeap(0, size)` on a `Chip`, with default settings, and repeats one round. To
sleep is to `save` and then `reopen`. Empty zones are counted by how many requests for
`largest_block()` then succeed.

**1. Captures are refused on a chip that's 1% full, if a reading is stored during each.** On 8 MiB,
with no saves:

    a = heap.allocate(64_000)
    _ = heap.allocate(96)
    heap.shrink(a, 1000)

- Right: about 3,000 rounds. NOTES.md says that a run of captures packs tightly, and README.md that
  it isn't scattered over the zones. The same rounds give 3,317 with the last two lines swapped, and
  3,203 with a sleep after each.
- Seen: round 65 fails with `:no_room`, with 71,680 bytes in use of 7,448,576. It's the same on
  1 MiB with captures of 8,000 bytes, where swapping the lines gives 444 rounds.

**2. Sleeping scatters shrunk blocks over the zones.** On 1 MiB, 100 times:

    heap.shrink(heap.allocate(8000), 100)
    heap.shrink(heap.allocate(64), 32)
    // Sleep here.

- Right: about 60 empty zones, as there are without the sleeps, since 16,000 bytes are kept.
  NOTES.md says that sleeping doesn't scatter blocks, and that shrinking blocks of two units
  doesn't, "even with sleeps in between".
- Seen: 3 empty zones.

It doesn't need blocks of two units. On 8 MiB, with two captures open at once:

    a = heap.allocate(4000)
    heap.shrink(heap.allocate(64_000), 32)
    heap.shrink(a, 100)
    // Sleep here.

- Right: about 17,070 rounds, as there are without the sleeps, and 59 empty zones after 1,000.
- Seen: 47 empty zones after 1,000. Round 2,799 fails with `:no_room`, with the chip 6% full.

**3. Shrinking blocks of two units scatters them, if a whole zone is used briefly in between.** On
1 MiB, with no saves:

    heap.shrink(heap.allocate(64), 32)
    heap.free(heap.allocate(14_432))

- Right: 100 rounds succeed, and leave about 63 empty zones, as they do without the shrink. NOTES.md
  says that shrinking blocks of two units doesn't scatter them.
- Seen: round 64 fails with `:no_room`, with 2,048 bytes in use. With `heap.allocate(96)` as the
  first line it fails there too, though no rule covers that.

### For the owner to decide
I tried each of these. The first two aren't spelled out in README.md or NOTES.md.
- **Should a summary of zeros count as damage?** Allocate 1,000 bytes on 1 MiB, save with 77, and
  zero bytes 18 to 6,911. Reopening succeeds with the bookmark 0, and a request for 1 byte is
  refused. Filled with 0xFF instead, it's reported as damage.
- **Should a save's first 18 bytes be protected?** One flipped bit in byte 0 gives "no saved heap",
  on which README.md's example makes a new heap over the records. One in byte 17 silently gives the
  save before, and a block of the latest save is handed out again.
- **Should headers still have no checksum?** With one bit flipped in the first 16 bytes of a zone's
  record, memory in use was handed out with no report in 379 of 1,000 trials.
- **Are README.md's warnings enough for these?** Each happens as it says, with no report. A second
  free takes away the block that now has that address. A shrunk block's end is handed out before the
  next save, so reopening can bring the block back with other bytes. A save still reopens after a
  heap with another start has been made over its blocks.

### A gap in the proofs
No claim says that a good free is never reported as `:bad_free` once it has been queued.
`has_dropped` asks that the address wasn't in use, but no queued address counts as in use. In a copy,
I made `flush` report good frees of a zone's first block. `stet prove` passed, and 19 tests failed.
The program as committed made no such report.

### What I tried, and found right
- A model of my own, in C, agreed on 176 million calls in 8,837 heaps. They had units of 1 to 4,096
  bytes, 1 to 64 zones, page edges and the top address. The calls included shrinks, bad frees and
  saves, with 59,000 power cuts, and more cuts in the reopenings. Every reported cost was exact.
- On 200 cluttered chips, no shrink took over 9 transfers. Waking averaged at most 11 transfers and
  2,889 bytes.
- Ten million random calls with no shrinks gave the same addresses and transfers as before there
  were shrinks.
- Thousands of short repeating loads, against plain first fit and against not sleeping, found the
  bugs above. In those with no shrinks, sleeping never cost more than 3 zones.
- slow/importer.sh passes. The stack is within its limit on x86-64 and on 64-bit ARM.

## 2027-01-09, at d0316a7
This looks where the review above didn't. The code hasn't changed since, so that review's bugs
stand. There are two more, and neither has a shrink in it. I found none that overlaps blocks or
loses a save.

### Bugs, worst first
They're set up and counted as above, and each was seen from both Stet and C. Both break the rule in
NOTES.md that "sleeping between allocations doesn't scatter blocks over zones that would otherwise
stay empty". README.md only admits that for shrunk blocks.

**1. A sensor that sleeps, and keeps just its latest batches, is refused on a chip that's 6% full.**
On 8 MiB, where `recent` is a `Deque<Address>` that starts empty:

    heap.free(heap.allocate(8000))
    // Sleep here.
    recent.push_back(heap.allocate(4000))
    if recent.size > 50 { heap.free(recent.pop_front() else never) }
    // Sleep here.
    _ = heap.allocate(100)
    // Sleep here.

- Right: about 46 empty zones after 1,500 rounds, and about 47,000 rounds in all. That's what the
  same calls give without the sleeps.
- Seen: 10 empty zones after 1,500 rounds. In round 1,792 the request for 8,000 bytes fails with
  `:no_room`, with 429,248 bytes in use of 7,448,576. It's the same with saves and no reopenings.

One sleep in each round can be enough:

    _ = heap.allocate(100)
    recent.push_back(heap.allocate(2000))
    if recent.size > 50 { heap.free(recent.pop_front() else never) }
    heap.free(heap.allocate(64_000))
    // Sleep here.

- Right: about 44 empty zones after 5,000 rounds, and about 20,000 rounds in all, as without sleeps.
- Seen: 3 empty zones after 5,000. Round 5,191 fails with `:no_room`, with the chip 10% full.

Nor does it need a block that's freed at once. If each round allocates 2,000 bytes, keeps the latest
500 of those, allocates 200 bytes and sleeps, 5,000 rounds leave 25 empty zones, and not 40.

**2. On a small chip, sleeping scatters blocks even if none is freed.** On 64 KiB:

    _ = heap.allocate(736)
    _ = heap.allocate(192)
    // Sleep here.

- Right: 30 empty zones after 26 rounds, and 50 rounds in all, as there are without the sleeps.
- Seen: 24 empty zones, and 42 rounds. Other such loads lost 5 to 7 zones on 64, 128 and 256 KiB.

The ticket for saves asked for this rule on 8 MiB, but NOTES.md and README.md give it for any chip.
So it may be the words that should change here.

### For the owner to decide
README.md warns of the first two in general. Each begins on 1 MiB, by allocating 1,000 bytes and
saving.
- **Should an earlier `FarHeap` be stopped, once its region has another?** Allocate B, of 1,000
  bytes, flush, and call `reopen` just to read the bookmark. The earlier heap then hands B out
  again, with no report. And once a new heap has been made there, the earlier one's `save` succeeds,
  but reopening gives "no saved heap".
- **Should the rest of a save be protected too?** Allocate B, of 1,000 bytes, save again, and flip
  the low bit of byte 3,698. Reopening gives the second bookmark with the first save's blocks, and B
  is handed out again, with no report. If byte 0 is hit while the heap is in use, the next save
  succeeds, but reopening gives "no saved heap".
- **Should one damaged zone stop all saving?** Zero bytes 6,912 to 6,975, which hold one zone's
  record. At each waking, `reopen` and `allocate(1000)` then succeed, and `save` fails, though 63
  zones are empty. README.md doesn't say how to recover.

### What I tried, and found right
- Four heaps on one chip, two side by side and two nested in a block of another, at unaligned starts
  and near the top address. In 24 million calls, with shrinks and sleeps, no block lost a byte, and
  every zone came back.
- A 4 GiB chip, filled with 4,177,920 blocks and emptied at random, with sleeps. It took 7 seconds.
- A heap that's never saved, against the commit before saves. Each load of bench/sensor.stet takes
  2 more transfers in all, and the four that I counted take under 2% more instructions.
- The stack, measured as a released C library ran, reached 4,696 bytes. The compiler's count is
  within the limit for musl, macOS and Windows too, though Windows has just 32 bytes to spare.
- README.md's table from bench/main.stet, and its costs for a completely full chip, are right.
- A load like bench/sensor.stet's, from 10% to 85% full, loses no empty zones by sleeping after
  every allocation. Waking, storing, freeing and saving average 12 transfers and under 1,000 bytes.
- Thousands of repeating loads whose blocks have different lifetimes, on 64 KiB to 8 MiB, found the
  bugs above. With no frees, sleeping never cost more than 2 zones on 1 MiB or 8 MiB.
