# Notes

## Open questions
None.

## Rules that must always hold
1. A block that I freed is never handed out again while an aligned word in a live block or in my roots points inside it.
2. A block that I never freed stays mine, and its contents change only when I write to it.
3. My request is refused only after a sweep has been tried, and only if no free stretch is then large enough.
4. What I freed can't be read again, through a stale reference or by the block's next owner.
5. A sweep releases every quarantined block that nothing points at.
6. The report names every word that still points at a quarantined block, and no other.
7. A sweep runs at close to plain reading speed, even if I've freed a block that everything points at. However many words point into one freed block, or a few, a sweep of 256 MiB on four cores takes at most one and a half plain reads.
8. My heap doesn't wear out. If what I keep in it is a steady mix of sizes, and fills at most two thirds of it, it doesn't need more and more room.

## Other rules
The owner has decided these:
- A stale read gives zeros. A stale write or a second free is refused.
- By default, a sweep is due after 20% of what it may have to read has been freed, and at least 64 KiB.
- A pointer just past a block's end doesn't hold that block. It holds the next one, if that's quarantined.
- A scan may use several cores, so long as every answer is the same on any number.
- Twice a plain read is close enough for the catalog on one core. README.md's figures for tiny heaps, and for heaps of nothing but scattered pointers, are accepted too, and it has to keep giving them.
- Where each stale word holds a different block, a sweep needn't reach reading speed. For bench/stale.stet's indexes on four cores, the limits are 27 ms with records of 128 bytes and 83 ms with records of 16, where a plain read takes 22 ms.
- A report's memory, the default base that two heaps share, and the end of the program when a capacity can't be reserved all stay as documented.

These are the programmer's choices:
- A request for 0 bytes gets a block of 16, with an address of its own.
- A block's padding is part of it: it can be written, and a pointer to it holds the block.
- A heap's capacity is rounded down to a multiple of 16. If the machine can't reserve that much, making the heap ends the program.
- Blocks never move, so a request can be refused when enough bytes are free but not in one stretch.
- Freeing address 0 is refused, like any other address that isn't the start of a live block.
- Reading or writing no bytes succeeds at any address, so an empty field can be at a block's very end.
- A sweep with nothing in quarantine reads nothing, and still counts as a sweep.
- A report describes the heap as it is now, and releases nothing. It lists blocks by address, and each block's references by the address that they point at.
