# Notes

## Open questions about the spec
- **May a block span zones?** The spec speaks of "each zone's largest hole", so here a hole, and
  therefore a block, lies in one zone. A request larger than a zone is refused even on an empty
  chip. A caller that needs larger blocks asks for fewer zones.
- **Does a summary rule out a zone that has frees pending?** Here it doesn't, since those frees may
  join into a larger hole. Otherwise rules 3 and 4 would contradict each other: applying a free
  means reading its zone.
- **How large is the budget?** The spec gives no number. Here it's 1,024 bytes.
- **Can a transfer fail?** The spec doesn't say so, and here it can't. A driver for a wire that
  loses transfers has to retry them itself.

## Rules that must always hold
1. No two blocks in use share a byte, and the heap never reads or writes what I keep in one.
2. Local bookkeeping stays within its fixed budget, however many blocks I have.
3. A zone is never read for a request that its summary rules out.
4. My request isn't refused until all pending frees have been applied and no hole fits.
5. The cost that a call reports is exactly what crossed the wire during it.
6. Freeing an address that isn't a block in use is reported, and takes nobody's block away.
