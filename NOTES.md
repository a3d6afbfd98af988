# Notes

## Open questions about the spec
None.

## Rules that must always hold
Each holds for a reopened heap too.
1. No two blocks in use share a byte, and the heap never reads or writes what I keep in one, even
   to save or reopen.
2. Local bookkeeping takes at most 1,024 bytes between calls, and at most 5,120 bytes of stack
   during any call, however many blocks I have.
3. A zone is never read for a request that its summary rules out.
4. My request isn't refused until all pending frees have been applied and no hole fits.
5. The cost that a call reports is exactly what crossed the wire during it.
6. Freeing an address that isn't a block in use is reported, and takes nobody's block away.
7. Whatever the chip holds, every call ends, and the heap stays inside its region.
8. I can release a program that imports the package, with a bus driver of my own.
9. Wherever the power fails, reopening gives exactly the blocks and bookmark of the latest finished
   save, or of the one under way, and never a mixture. It gives the same each time.
10. A shrink that succeeds leaves my block at its address, with exactly the new size, and with its
    bytes up to there unchanged. One that fails changes no block.

## Other rules
Blocks and zones:
- A hole, and therefore a block, lies in one zone. A request larger than a zone is refused like any
  other, after the pending frees are applied.
- A summary doesn't rule out a zone that has frees pending, since they may join into a larger hole.
- A request for 0 bytes gets a block of one unit, so that its address is its own.
- Which address a request gets isn't specified. It's mostly whichever saves the most transfers.
- A new block holds whatever was there before.
- The tables' spare room doesn't go to blocks. Saves use it, so every heap can be saved.

Shrinking:
- The units past a block's new end join any hole after them, so a run of captures packs tightly.
- Shrinking blocks of two units doesn't scatter them over zones that would otherwise stay empty,
  even with sleeps in between.
- A block whose free is still waiting is "not a block". That error comes before "too large".
- With default settings on a chip of up to 8 MiB, shrinks average at most 10 transfers.
- A program that never shrinks takes the same transfers as before there were shrinks, and builds
  unchanged. So shrink's own errors aren't cases of `HeapError`.

The chip and the wire:
- They keep what's written, and a transfer can't fail. The exception is a write that the power cuts,
  which may leave anything in the bytes that it covers.
- Headers and free lists need no particular form, and have no checksum. Damage is only noticed if
  something that's read makes no sense.
- A call pays for whatever crosses the wire during it, including earlier calls' frees and header
  changes, and the copies that protect the latest save.

Saving and reopening:
- A save that reports a bad free or damage saves nothing, and the previous save stands.
- Reopening undoes the allocations, shrinks and frees since the save, but not what I wrote in
  blocks.
- A save that's there but makes no sense is reported as damage, and not as "no saved heap", so that
  firmware doesn't take it for a first start and make a new heap over the records.
- With no save, or one whose start, size, unit or zones differ, reopening writes nothing and fails
  with "no saved heap". Random junk passes for a save less than once in four billion tries.
- Making a new heap takes at most 4 transfers, and cancels any save with the same start. If that's
  cut, the save stands whole or there is none. If its settings are refused, it changes nothing.
- A heap that's made over a saved one, with another start, counts as overwriting it. That may go
  unnoticed.
- With default settings on an 8 MiB chip that's up to 85% full, reopening takes at most 4 transfers
  if nothing was done after the save. Reopening, allocating 40 bytes and saving together average at
  most 20 transfers and 5,000 bytes.
- Sleeping between allocations doesn't scatter blocks over zones that would otherwise stay empty.
  So once a heap has been saved, a request may get another address than it would have.
- A heap that's never saved costs at most 5% more, on the wire and in the processor, than it did
  before there were saves.
