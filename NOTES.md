# Notes

## Open questions about the spec
- **What if a save is there, but makes no sense?** That takes a stray write to the tables, which the
  owner has ruled out. Here reopening then fails with `:damaged` and not with "no saved heap", so
  that firmware doesn't take it for a first start and make a new heap over the records.
- **What if a heap with another start is made over a saved one?** Only a heap with the same start
  cancels a save. Here any other counts as overwriting the tables, and may go unnoticed.

## Rules that must always hold
Each holds for a reopened heap too.
1. No two blocks in use share a byte, and the heap never reads or writes what I keep in one, even
   to save or reopen.
2. Local bookkeeping takes at most 1,024 bytes between calls, and at most 5,120 bytes of stack
   during any call, however many blocks I have.
3. A zone is never read for a request that its summary rules out.
4. My request isn't refused until all pending frees have been applied and no hole fits.
5. The cost that a call reports is exactly what crossed the wire during it.
6. Freeing an address that isn't a block in use is reported, and takes nobody's block away.
7. Whatever the chip holds, every call ends, and the heap stays inside its region.
8. I can release a program that imports the package, with a bus driver of my own.
9. Wherever the power fails, reopening gives exactly the blocks and bookmark of the latest finished
   save, or of the one under way, and never a mixture. It gives the same each time.

## Other rules
Blocks and zones:
- A hole, and therefore a block, lies in one zone. A request larger than a zone is refused like any
  other, after the pending frees are applied.
- A summary doesn't rule out a zone that has frees pending, since they may join into a larger hole.
- A request for 0 bytes gets a block of one unit, so that its address is its own.
- Which address a request gets isn't specified. It's mostly whichever saves the most transfers.
- A new block holds whatever was there before.
- The tables' spare room doesn't go to blocks. Saves use it, so every heap can be saved.

The chip and the wire:
- They keep what's written, and a transfer can't fail. The exception is a write that the power cuts,
  which may leave anything in the bytes that it covers.
- Headers and free lists need no particular form, and have no checksum. Damage is only noticed if
  something that's read makes no sense.
- A call pays for whatever crosses the wire during it, including earlier calls' frees and header
  changes, and the copies that protect the latest save.

Saving and reopening:
- A save that reports a bad free or damage saves nothing, and the previous save stands.
- Reopening undoes the allocations and frees since the save, but not what I wrote in blocks.
- With no save, or one whose start, size, unit or zones differ, reopening writes nothing and fails
  with "no saved heap". Random junk passes for a save less than once in four billion tries.
- Making a new heap takes at most 4 transfers, and cancels any save with the same start. If that's
  cut, the save stands whole or there is none. If its settings are refused, it changes nothing.
- With default settings on an 8 MiB chip that's up to 85% full, reopening takes at most 4 transfers
  if nothing was done after the save. Reopening, allocating 40 bytes and saving together average at
  most 20 transfers and 5,000 bytes.
- Sleeping between allocations doesn't scatter blocks over zones that would otherwise stay empty.
  So once a heap has been saved, a request may get another address than it would have.
- A heap that's never saved costs at most 5% more, on the wire and in the processor, than it did
  before there were saves.
