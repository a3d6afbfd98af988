# Reviews

## 2027-01-09, at d5a025d
There are three bugs, all in where blocks are put. I found none that overlaps blocks or loses a save.

### Bugs, worst first
Each begins with `FarHeap(0, size)` on a `Chip`, with default settings, and repeats one round. To
sleep is to `save` and then `reopen`. Empty zones are counted by how many requests for
`largest_block()` then succeed.

**1. Captures are refused on a chip that's 1% full, if a reading is stored during each.** On 8 MiB,
with no saves:

    a = heap.allocate(64_000)
    _ = heap.allocate(96)
    heap.shrink(a, 1000)

- Right: about 3,000 rounds. NOTES.md says that a run of captures packs tightly, and README.md that
  it isn't scattered over the zones. The same rounds give 3,317 with the last two lines swapped, and
  3,203 with a sleep after each.
- Seen: round 65 fails with `:no_room`, with 71,680 bytes in use of 7,448,576. It's the same on
  1 MiB with captures of 8,000 bytes, where swapping the lines gives 444 rounds.

**2. Sleeping scatters shrunk blocks over the zones.** On 1 MiB, 100 times:

    heap.shrink(heap.allocate(8000), 100)
    heap.shrink(heap.allocate(64), 32)
    // Sleep here.

- Right: about 60 empty zones, as there are without the sleeps, since 16,000 bytes are kept.
  NOTES.md says that sleeping doesn't scatter blocks, and that shrinking blocks of two units
  doesn't, "even with sleeps in between".
- Seen: 3 empty zones.

It doesn't need blocks of two units. On 8 MiB, with two captures open at once:

    a = heap.allocate(4000)
    heap.shrink(heap.allocate(64_000), 32)
    heap.shrink(a, 100)
    // Sleep here.

- Right: about 17,070 rounds, as there are without the sleeps, and 59 empty zones after 1,000.
- Seen: 47 empty zones after 1,000. Round 2,799 fails with `:no_room`, with the chip 6% full.

**3. Shrinking blocks of two units scatters them, if a whole zone is used briefly in between.** On
1 MiB, with no saves:

    heap.shrink(heap.allocate(64), 32)
    heap.free(heap.allocate(14_432))

- Right: 100 rounds succeed, and leave about 63 empty zones, as they do without the shrink. NOTES.md
  says that shrinking blocks of two units doesn't scatter them.
- Seen: round 64 fails with `:no_room`, with 2,048 bytes in use. With `heap.allocate(96)` as the
  first line it fails there too, though no rule covers that.

### For the owner to decide
I tried each of these. The first two aren't spelled out in README.md or NOTES.md.
- **Should a summary of zeros count as damage?** Allocate 1,000 bytes on 1 MiB, save with 77, and
  zero bytes 18 to 6,911. Reopening succeeds with the bookmark 0, and a request for 1 byte is
  refused. Filled with 0xFF instead, it's reported as damage.
- **Should a save's first 18 bytes be protected?** One flipped bit in byte 0 gives "no saved heap",
  on which README.md's example makes a new heap over the records. One in byte 17 silently gives the
  save before, and a block of the latest save is handed out again.
- **Should headers still have no checksum?** With one bit flipped in the first 16 bytes of a zone's
  record, memory in use was handed out with no report in 379 of 1,000 trials.
- **Are README.md's warnings enough for these?** Each happens as it says, with no report. A second
  free takes away the block that now has that address. A shrunk block's end is handed out before the
  next save, so reopening can bring the block back with other bytes. A save still reopens after a
  heap with another start has been made over its blocks.

### A gap in the proofs
No claim says that a good free is never reported as `:bad_free` once it has been queued.
`has_dropped` asks that the address wasn't in use, but no queued address counts as in use. In a copy,
I made `flush` report good frees of a zone's first block. `stet prove` passed, and 19 tests failed.
The program as committed made no such report.

### What I tried, and found right
- A model of my own, in C, agreed on 176 million calls in 8,837 heaps. They had units of 1 to 4,096
  bytes, 1 to 64 zones, page edges and the top address. The calls included shrinks, bad frees and
  saves, with 59,000 power cuts, and more cuts in the reopenings. Every reported cost was exact.
- On 200 cluttered chips, no shrink took over 9 transfers. Waking averaged at most 11 transfers and
  2,889 bytes.
- Ten million random calls with no shrinks gave the same addresses and transfers as before there
  were shrinks.
- Thousands of short repeating loads, against plain first fit and against not sleeping, found the
  bugs above. In those with no shrinks, sleeping never cost more than 3 zones.
- slow/importer.sh passes. The stack is within its limit on x86-64 and on 64-bit ARM.
