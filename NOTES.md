# Notes

## Open questions about the spec
- Should three or more captures that are open at once pack tightly too? I took "open another
  capture" to mean two in all. README.md gives three as a limit, with a way round it.

## Rules that must always hold
Each holds for a reopened heap too.
1. No two blocks in use share a byte, and the heap never reads or writes what I keep in one, even
   to save or reopen.
2. Local bookkeeping takes at most 1,024 bytes between calls, and at most 5,120 bytes of stack
   during any call, however many blocks I have.
3. A zone is never read for a request that its summary rules out.
4. My request isn't refused until all pending frees have been applied and no hole fits.
5. The cost that a call reports is exactly what crossed the wire during it.
6. Freeing an address that isn't a block in use is reported, and takes nobody's block away.
7. Whatever the chip holds, every call ends, and the heap stays inside its region.
8. I can release a program that imports the package, with a bus driver of my own.
9. Wherever the power fails, reopening gives exactly the blocks and bookmark of the latest finished
   save, or of the one under way, and never a mixture. It gives the same each time.
10. A shrink that succeeds leaves my block at its address, with exactly the new size, and with its
    bytes up to there unchanged. One that fails changes no block.
11. With default settings, captures that I shrink pack tightly, with or without sleeps, even if I
    store a reading or open another capture before the shrink.
12. A save that an earlier version made reopens, with the same blocks and bookmark.

## Other rules
Blocks and zones:
- A hole, and therefore a block, lies in one zone. A request larger than a zone is refused like any
  other, after the pending frees are applied.
- A summary doesn't rule out a zone that has frees pending, since they may join into a larger hole.
- A request for 0 bytes gets a block of one unit, so that its address is its own.
- One simple rule chooses where blocks go, and README.md gives it and its limit. Not every load has
  to pack well, and which address a request gets isn't otherwise specified.
- The sensor's benchmark, on 8 MiB kept 85% full, has at most 20 requests refused. It costs at most
  10% more than at 3bd8b4c, on the wire (2,333 ms then) and in the processor.
- A new block holds whatever was there before.
- The tables' spare room doesn't go to blocks. Saves use it, so every heap can be saved.

Shrinking:
- The units past a block's new end join any hole after them.
- On a busy chip, shrinking a few small records takes at most 25% more transfers and bytes than
  copying them, over the whole run.
- A block whose free is still waiting is "not a block". That error comes before "too large".
- With default settings on a chip of up to 8 MiB, shrinks average at most 10 transfers.
- A program that never shrinks builds as it did before there were shrinks. So shrink's own errors
  aren't cases of `HeapError`.

The chip and the wire:
- They keep what's written, and a transfer can't fail. The exception is a write that the power cuts,
  which may leave anything in the bytes that it covers.
- Headers, free lists and saves have no checksum. Damage is only noticed if something that's read
  makes no sense. One damaged zone may stop all saving.
- A call pays for whatever crosses the wire during it, including earlier calls' frees and header
  changes, and the copies that protect the latest save.

Saving and reopening:
- A save that reports a bad free or damage saves nothing, and the previous save stands.
- Reopening undoes the allocations, shrinks and frees since the save, but not what I wrote in
  blocks.
- A save whose summary makes no sense is reported as damage, and not as "no saved heap", so that
  firmware doesn't take it for a first start and make a new heap over the records.
- With no save, or one whose start, size, unit or zones differ, reopening writes nothing and fails
  with "no saved heap". Random junk passes for a save less than once in four billion tries.
- Making a new heap takes at most 4 transfers, and cancels any save with the same start. If that's
  cut, the save stands whole or there is none. If its settings are refused, it changes nothing.
- A heap that's made over a saved one, with another start, counts as overwriting it. That may go
  unnoticed.
- With default settings on an 8 MiB chip that's up to 85% full, reopening takes at most 4 transfers
  if nothing was done after the save. Reopening, allocating 40 bytes and saving together average at
  most 20 transfers and 5,000 bytes.
- Sleeping may change which address a request gets, and may cost a few empty zones.
