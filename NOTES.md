# Notes

Where this says README.md, that includes the pages in docs/ that it links to.

## Rules that must always hold
Here, what I trim off a block counts as a block that I freed.

1. A block that I freed is never handed out again while an aligned word in a live block or in my roots points inside it, whatever I do between a sweep's steps.
2. A block that I never freed stays mine and never moves. Apart from what I trim off it, its contents change only when I write to it. A trim changes no other block, and one that's refused changes nothing.
3. My request is refused only if a whole sweep, just then, leaves no free stretch that's large enough.
4. What I freed can't be read again, through a stale reference or by the block's next owner.
5. A whole sweep releases every quarantined block that nothing points at. A stepped sweep releases each block that was in quarantine when it began, and that nothing pointed at from its first step to its last. It releases none that was freed later.
6. The report names every word that still points at a quarantined block, and no other.
7. A sweep runs at close to plain reading speed, even if I've freed a block that everything points at. However many words point into up to 2,000 freed blocks, in turn or at random, a sweep of 256 MiB on four cores takes at most one and a half plain reads. If one column of my roots points at a huge freed block, any column takes at most twice what the first does.
8. My heap doesn't wear out, and to keep it so it may sweep sooner than my options say. README.md has to say exactly when. A heap that I never trim, and whose blocks have never reached past half its capacity, sweeps just when they say.
   - If what I keep in it is a steady mix of sizes, and fills at most two thirds of it, it doesn't need more and more room. That goes for requests that take steps too, and whatever my batch options, roots and capacity. Blocks that stay held count as filling the heap. Records as large as 1/64 of it may need more spare room, and so may any pattern of trims but the next.
   - If I ask for a buffer and trim it before my next request, again and again, requests succeed until two thirds of the heap is live, without a sweep for each record. That's where every buffer has the same size, at most 1/64 of the capacity, nothing points at what's cut off, and I free nothing.
9. A stepped sweep always finishes, within 3 × N / budget + 4 steps if the heap reached N bytes when it began. No step does a whole heap's work, and steps never grow past my size. Each reads at most its budget of the heap, plus my roots. Releasing is spread over the steps too, though one block may be released in one step, however large it is.

## Other rules
The owner has decided these:
- A pointer just past a block's end doesn't hold that block. It holds the next one, if that's quarantined.
- A pointer into what's trimmed off doesn't hold the record. A reference that was stored there holds nothing, and the report doesn't name it.
- Every answer is the same on any number of cores.
- A sweep that falls due during a stepped one waits its turn, if requests take steps.
- Twice a plain read is close enough for the catalog on one core. Where each stale word holds a different block, a sweep needn't reach reading speed. For bench/stale.stet's indexes on four cores, the limits are 27 ms with records of 128 bytes and 83 ms with records of 16, where a plain read takes 22 ms.
- With steps of 1 MiB on one quiet core, the catalog's longest step takes under 2 ms, at 1 GiB and at 4 GiB. A sweep's steps together take at most one and a half whole sweeps on one core, and may use another 2% of the heap's size in memory.
- The other measured limits are accepted, and README.md has to keep giving them. They're those for tiny heaps, heaps of nothing but scattered pointers, words that point at free space, steps, a report's memory and its printing, and loading records while others are freed.

These are the programmer's choices:
- A request for 0 bytes gets a block of 16, with an address of its own.
- A block's padding is part of it: it can be written, and a pointer to it holds the block.
- A heap's capacity is rounded down to a multiple of 16.
- A sweep with nothing in quarantine reads nothing, and still counts as a sweep. If it's a step, it changes nothing else, not even where the next blocks go. Any other stepped sweep takes at least three steps, even with a budget larger than the heap.
- A request takes its step before it looks for room. If that step finishes a sweep and there's still no room, the whole sweep that follows is counted too.
- Until a stepped sweep finishes, a request may use new space at the heap's end although a step has released some lower down. It's never refused, and never sweeps, for lack of that space.
- A report describes the heap as it is now, and releases nothing. It lists each block's references by the address that they point at.
