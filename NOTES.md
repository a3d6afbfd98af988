# Notes

## Open questions about the spec
- **Can the chip or the wire flip a bit?** The spec doesn't say so, and here records have no
  checksum. With one bit of a record flipped, the heap went on to hand out memory that was in use,
  with no report, in 1,340 of 2,000 trials. A checksum would catch that, at the cost of a few more
  bytes in each transfer, and longer bursts.
- **May a block span zones?** The spec speaks of "each zone's largest hole", so here a hole, and
  therefore a block, lies in one zone. A request larger than a zone is refused even on an empty
  chip. By default that's anything over 14,432 bytes on a 1 MiB chip. A caller that needs larger
  blocks asks for fewer zones, which makes a full chip much slower (README.md, Speed).
- **Does a summary rule out a zone that has frees pending?** Here it doesn't, since those frees may
  join into a larger hole. Otherwise rules 3 and 4 would contradict each other: applying a free
  means reading its zone.
- **How large is the budget?** The spec gives no number. Here it's 1,024 bytes. That's what's kept
  between calls. A call that visits the chip unpacks one record on the stack, which takes up to
  4,608 bytes more, however many blocks there are. If the budget was meant to cover the stack, the
  heap is well over it.
- **Does it matter which hole a request gets?** The spec doesn't say, so here it's whichever saves
  the most transfers. On a nearly full chip, that decides which requests find no hole.
- **Do headers and free lists need a particular form?** The spec only says that they're on the chip.
  Here they're packed lists, with no links. An empty zone has none, as the summary says it all.
- **May the spare room in the tables go to blocks?** Each unit still sets aside four bytes, and the
  records use at most about a quarter of one. Handing that over would add about 11% at the default
  unit, but would change `largest_block()`, so it hasn't been done.
- **Can a transfer fail?** The spec doesn't say so, and here it can't. A driver for a wire that
  loses transfers has to retry them itself.

## Rules that must always hold
1. No two blocks in use share a byte, and the heap never reads or writes what I keep in one.
2. Local bookkeeping stays within its fixed budget, however many blocks I have.
3. A zone is never read for a request that its summary rules out.
4. My request isn't refused until all pending frees have been applied and no hole fits.
5. The cost that a call reports is exactly what crossed the wire during it.
6. Freeing an address that isn't a block in use is reported, and takes nobody's block away.
7. Whatever the chip holds, every call ends, and the heap stays inside its region.
8. I can release a program that imports the package, with a bus driver of my own.

## Other rules
- A request for 0 bytes gets a block of one unit, so that its address is its own.
- Which address a request gets isn't specified.
- A new block holds whatever was there before.
- A request larger than a zone is refused like any other, after the pending frees are applied.
- A call pays for whatever crosses the wire during it, including earlier calls' frees and header
  changes.
- Damage is only noticed if a record that's read makes no sense.
- A heap can't be reopened from the chip. Making a new one takes no transfers, and forgets every
  block in its region.
