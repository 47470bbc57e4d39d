# Trimming a block

When a record gets shorter, `trim` gives back its spare room without moving it, so no link needs mending.

```stet
record = heap.allocate(1024, roots)
heap.trim(record, 100)  // It's now a block of 112 bytes, and the other 912 are in quarantine.
```

- The size is rounded as a request's is. If that's the block's own size, nothing changes. If it's larger, the call fails with `BadAddress`, and the reason is `would_grow`. An address that you couldn't free fails as it does in `free`, whatever the size.
- **What's cut off is freed as a block of its own,** since old code may still point into it. It's cleared, it counts toward the next sweep, and requests get it once a sweep finds nothing pointing inside it. A pointer to the record's new end is inside it, and so holds it, even one in the record itself. A pointer to the record's start doesn't.
- You can trim between steps. A trim never sweeps or takes a step. It takes about as long as freeing a large block, or less if it cuts off little. A small block's takes 10 to 50 ns more than a free.
- **A heap with many trims needs more spare room,** because the stretch after a trimmed record is often too short for a request. With one trim for every ten requests, each to a random size, a third was still enough. With one for each request, most heaps that were two thirds full refused some large requests. None did when it was 60% full, or had `batch_percent` at 10.

## Loading records of unknown length

You can ask for a buffer, read a record into it, and trim it before your next request. **Requests succeed until two thirds of the heap is live** if every buffer has the same size, at most 1/64 of the capacity, nothing points at what's cut off, and you free nothing. With 1,024 bytes trimmed to 100, filling two thirds of 64 MiB takes about 380 sweeps for 400,000 records.

The heap does that by giving each buffer a *lane*, with room behind it for three more. After a sweep, the next buffer goes right behind the record that's there. So the blocks reach up to about twice as far as what's live, or further with a large batch, small steps, cut-off parts that stay held or only a few dozen buffers' worth.

- **Lanes begin** once some requests in a row, all of one rounded size, have lost more than a quarter of their bytes plus two buffers. Only a trim that comes before the next request counts. A request of another size ends them.
- **While they're in use, a sweep is also due** once at least eight buffers have been trimmed since the last one ended, and either twice their bytes would be a batch, or four times their bytes would reach from the latest buffer's start to the end of the capacity.
- **A request that finds no lane does a whole sweep,** even with `step_bytes` set. If there's still none, buffers go wherever they fit until the next sweep, and don't count toward those eight.

**If you also free records at random, much less may be usable,** since the records that are left break up the room. These shares could stay live while the records were replaced 30 times over, in heaps of 4 MiB and, except for the last figure, 32 MiB. Well below them it takes three or four times as many sweeps as the options ask for, and near them it can take over twenty times as many.

| Buffer | Records of any length up to that | Records of 500 bytes | Records of 100 bytes |
|-|-|-|-|
| 1,024 bytes | 60% | 60% | 25% |
| 4,096 bytes | 60% | not measured | 15% |
| 65,536 bytes | 50% | not measured | 7% |

Other patterns need more spare room too. With a small request after every 100 buffers of 1,024 bytes, each trimmed to 100, a heap was refused at 60% live. It was 33% with one after every ten, and 14% with one after each. Requests of the catalog's many sizes that were each trimmed at once, with records freed at random, lasted at 50% and not at 60%.
