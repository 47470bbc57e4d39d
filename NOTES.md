# Notes

## Open questions
1. **May a small report take a few MiB more than its 56 bytes a word and 128 a block?** It never asks for more than that, and from half a million words up the program's peak is within it too. Below that, Stet's allocator keeps working lists that the report has finished with, and the peak was up to 5 MiB over. README.md says so.

## Rules that must always hold
1. A block that I freed is never handed out again while an aligned word in a live block or in my roots points inside it, whatever I do between a sweep's steps. Here and below, what I trim off a block counts as a block that I freed.
2. A block that I never freed stays mine, apart from what I trim off it, and its contents change only when I write to it.
3. My request is refused only if a whole sweep, just then, leaves no free stretch that's large enough.
4. What I freed can't be read again, through a stale reference or by the block's next owner.
5. A whole sweep releases every quarantined block that nothing points at. A stepped sweep releases each block that was in quarantine when it began, and that nothing pointed at from its first step to its last. It releases none that was freed later.
6. The report names every word that still points at a quarantined block, and no other.
7. A sweep runs at close to plain reading speed, even if I've freed a block that everything points at. However many words point into up to 2,000 freed blocks, in turn or at random, a sweep of 256 MiB on four cores takes at most one and a half plain reads. If one column of my roots points at a huge freed block, any column takes at most twice what the first does.
8. My heap doesn't wear out. If what I keep in it is a steady mix of sizes, and fills at most two thirds of it, it doesn't need more and more room. That goes for requests that take steps too, and whatever my batch options, roots and capacity. Blocks that stay held count as filling the heap. Records as large as 1/64 of it may need more spare room, and so may any pattern of trims but rule 12's.
9. A stepped sweep always finishes, within 3 × N / budget + 4 steps if the heap reached N bytes when it began. No step does a whole heap's work: it reads at most its budget of the heap, plus my roots, and releasing is spread over the steps too, though one block may be released in one step, however large it is.
10. Trimming never moves a block, or changes the bytes that I keep or any other block.
11. A trim that's refused changes nothing.
12. If I ask for a buffer and trim it before my next request, again and again, requests succeed until two thirds of the heap is live, without a sweep for each record. That's where every buffer has the same size, at most 1/64 of the capacity, nothing points at what's cut off, and I free nothing.

## Other rules
The owner has decided these:
- A stale read gives zeros. A stale write or a second free is refused.
- By default, a sweep is due after 20% of what it may have to read has been freed, and at least 64 KiB.
- So as not to wear out, a heap may sweep or begin a stepped sweep sooner than my options say, and README.md has to say exactly when. One that I never trim, and whose blocks have never reached past half its capacity, sweeps just when they say.
- A pointer just past a block's end doesn't hold that block. It holds the next one, if that's quarantined.
- A scan may use several cores, so long as every answer is the same on any number.
- Twice a plain read is close enough for the catalog on one core. README.md's figures for tiny heaps, and for heaps of nothing but scattered pointers, are accepted too, and it has to keep giving them.
- Where each stale word holds a different block, a sweep needn't reach reading speed. For bench/stale.stet's indexes on four cores, the limits are 27 ms with records of 128 bytes and 83 ms with records of 16, where a plain read takes 22 ms.
- At its peak a report takes at most 56 bytes for each stale word and 128 for each block that it names, beyond what a sweep takes.
- The default base that two heaps share, and the end of the program when a capacity can't be reserved, stay as documented.
- A budget under 4 KiB counts as 4 KiB. With nothing in quarantine, a sweep's first step finishes it.
- A stepped sweep is counted when it finishes. A whole sweep ends one that's under way, which then isn't counted.
- Blocks that are freed during a stepped sweep count toward the next one's being due.
- Requests take steps only if I give them a step size. Then a due sweep is a stepped one, each request takes one step of any that's under way, and one that falls due meanwhile waits its turn. Without a step size, a due sweep is a whole one.
- With steps of 1 MiB on one quiet core, the catalog's longest step takes under 2 ms, at 1 GiB and at 4 GiB. A sweep's steps together take at most one and a half whole sweeps on one core, and may use another 2% of the heap's size in memory.
- A request may do a whole sweep once its steps have fallen behind, which includes a buffer's finding no lane, and steps never grow past my size.
- The other measured limits of steps are accepted, and README.md has to keep giving them.
- A trim's size is rounded as a request's is. If that's the block's own size, the trim changes nothing, and if it's larger, the trim is refused with a reason that says so.
- An address that I couldn't free can't be trimmed, for the same reason, whatever the size.
- What's trimmed off goes through quarantine as a block of its own. A pointer to the record's new end holds it, even one in the record itself. A pointer to the record's start doesn't, and one into what's trimmed off doesn't hold the record.
- A printed report names every word, however much memory that takes. Many words that point at free space may slow a sweep. README.md has to keep giving both figures, and the limits for loading records while others are freed.
- A reference that was stored in the part that's trimmed off holds nothing, and the report doesn't name it.
- I can trim at any time, also between steps. A trim never sweeps or takes a step, and takes about as long as freeing the block would.

These are the programmer's choices:
- A request for 0 bytes gets a block of 16, with an address of its own.
- A block's padding is part of it: it can be written, and a pointer to it holds the block.
- A heap's capacity is rounded down to a multiple of 16. If the machine can't reserve that much, making the heap ends the program.
- Blocks never move, so a request can be refused when enough bytes are free but not in one stretch.
- Freeing address 0 is refused, like any other address that isn't the start of a live block.
- Reading or writing no bytes succeeds at any address, so an empty field can be at a block's very end.
- A sweep with nothing in quarantine reads nothing, and still counts as a sweep.
- A report describes the heap as it is now, and releases nothing. It lists blocks by address, and each block's references by the address that they point at.
- A request takes its step before it looks for room. If that step finishes a sweep and there's still no room, the whole sweep that follows is counted too.
- Until a stepped sweep finishes, a request may use new space at the heap's end although a step has released some lower down. It's never refused, and never sweeps, for lack of that space.
- Even with a budget larger than the heap, a sweep takes three steps, unless nothing is in quarantine.
