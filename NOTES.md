# Notes

## Open questions
- **What should old code get when it uses a stale reference?** The spec only says that freed blocks are cleared. Here a read of a quarantined block returns zeros, and a write or a second free is refused. A write could otherwise hide a reference where no sweep looks.
- **How much is "enough to justify a sweep"?** Here it's a fifth of what a sweep may have to read, and at least 64 KiB. Both are options.
- **Does a pointer just past a block's end hold it?** The spec says "inside it", so it doesn't. It holds the next block, if that one is quarantined.
- **How full does a heap have to be able to get?** The spec doesn't say, and blocks never move. Here a steady mix of small and large records can fill about two thirds. bench/catalog.stet fills 72%, and its blocks then span up to 1,018 of its 1,024 MiB. At 76%, some requests of tens of KiB are refused. Separate areas for small and large blocks might allow more.
- **Which heaps have to sweep at close to reading speed?** The spec makes no exception. On four cores, ordinary contents do from 4 MiB up. A heap of 1 MiB or less takes about five times as long as a read from the cache, which is still under 0.1 ms. Scattered pointers on one core don't, and a server's request has only one. Nor do gigabytes of nothing but such pointers. README.md has the figures.
- **Does a sweep have to stay that fast when many references are stale?** The spec says that old code "sometimes" keeps one, so here they're taken to be rare. But if every record points at one freed block, a sweep takes two to twelve times a plain read until that's mended. Skipping the blocks that are already held should cure that case, at the cost of another bitmap of 0.8% of the heap. It wouldn't help where each stale word holds a different block.
- **May a scan "in order" use several cores?** Here it does. Each core reads a part of the heap from start to end, and what they find is taken in order of address, and then the roots. So every answer is the same on any number of cores.

## Rules that must always hold
1. A block that I freed is never handed out again while an aligned word in a live block or in my roots points inside it.
2. A block that I never freed stays mine, and its contents change only when I write to it.
3. My request is refused only after a sweep has been tried, and only if no free stretch is then large enough.
4. What I freed can't be read again, through a stale reference or by the block's next owner.
5. A sweep releases every quarantined block that nothing points at.
6. The report names every word that still points at a quarantined block, and no other.
7. A sweep runs at close to plain reading speed.
8. My heap doesn't wear out. If what I keep in it stays the same size, it doesn't need more and more room.

## Other rules
- A request for 0 bytes gets a block of 16, with an address of its own.
- A block's padding is part of it: it can be written, and a pointer to it holds the block.
- A heap's capacity is rounded down to a multiple of 16. If the machine can't reserve that much, making the heap ends the program.
- Blocks never move, so a request can be refused when enough bytes are free but not in one stretch.
- Freeing address 0 is refused, like any other address that isn't the start of a live block.
- Reading or writing no bytes succeeds at any address, so an empty field can be at a block's very end.
- A sweep with nothing in quarantine reads nothing, and still counts as a sweep.
- A report describes the heap as it is now, and releases nothing. It lists blocks by address, and each block's references by the address that they point at.
