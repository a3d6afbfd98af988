# Notes

## Open questions about the spec
There are none.

## Rules that must always hold
Each holds for a reopened heap too.
1. No two blocks in use share a byte, and the heap never reads or writes what I keep in one, even
   to save or reopen.
2. Local bookkeeping takes at most 1,024 bytes between calls, and at most 5,120 bytes of stack
   during any call, however many blocks I have.
3. A zone is never read for a request that its summary rules out. The summary doesn't rule out a
   zone that has frees pending, since they may join into a larger hole.
4. My request isn't refused until all pending frees have been applied and no hole fits, even if
   it's larger than a zone.
5. The cost that a call reports is exactly what crossed the wire during it, including earlier
   calls' frees and header changes, and the copies that protect the latest save.
6. Freeing an address that isn't a block in use is reported, and takes nobody's block away.
7. Whatever the chip holds, every call ends, and the heap stays inside its region.
8. I can release a program that imports the package, with a bus driver of my own.
9. Wherever the power fails, reopening gives exactly the blocks and bookmark of the latest finished
   save, or of the one under way, and never a mixture. It gives the same each time, and that goes
   for a save that an earlier version made too.
10. A shrink that succeeds leaves my block at its address, with exactly the new size, and with its
    bytes up to there unchanged. One that fails changes no block.
11. With default settings, captures that I shrink pack tightly, with or without sleeps, even if I
    store a reading or open a second capture before the shrink. A third open capture is the limit
    that README.md gives.

## Other rules
Blocks:
- A request for 0 bytes gets a block of one unit, so that its address is its own.
- A new block holds whatever was there before.
- Beyond README.md's rule for where blocks go, which address a request gets isn't specified.
- The units that a shrink gives back join any hole after them.
- To a shrink, a block whose free is still waiting is "not a block". That error comes before "too
  large".

The chip and its saves:
- The chip keeps what's written, and a transfer can't fail. The exception is a write that the power
  cuts, which may leave anything in the bytes that it covers.
- The tables' spare room doesn't go to blocks. Saves use it, so every heap can be saved.
- A new heap whose settings are refused changes nothing, and so cancels no save.

Limits on cost, with default settings:
- The sensor's benchmark has at most 20 requests refused, and takes at most 2,566 ms on the wire.
  In the processor, it takes at most 10% more than it did at commit 3bd8b4c.
- On a chip of up to 8 MiB, shrinks average at most 10 transfers.
- On a busy chip, shrinking a few small records takes at most 25% more transfers and bytes than
  copying them, over the whole run.
- On an 8 MiB chip that's up to 85% full, reopening takes at most 4 transfers if nothing was done
  after the save. Reopening, allocating 40 bytes and saving together average at most 20 transfers
  and 5,000 bytes.
