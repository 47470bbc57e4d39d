# Speed and memory

Sweeps and reports share their scan of the heap among the idle cores, and `STET_CORES` limits how many. Inside a server's request they use only one, as they always do for the roots. These times are from a shared four-core Xeon with AVX-512, where runs vary by a fifth or more. A plain read is a loop on one core that adds up as many bytes, at about 14 GB/s.

Allocating or freeing a small block takes about 30 ns, and a tiny heap's sweep about 200 ns. To time your own machine, run `stet build bench/catalog.stet -o tmp/catalog && tmp/catalog`, or `stet build bench/main.stet -o tmp/bench && tmp/bench 256`.

## Sweeps

bench/catalog.stet keeps four million linked records in a heap of 1 GiB, and replaces ten million. It takes about 19 s, and peaks at 1,014 MiB, of which the blocks span 982.

| Part of the run | Time |
|-|-|
| Filling the heap | 3.3 s |
| Replacing records, which mostly waits for cache misses as it follows links | 15 s |
| Each of nine sweeps | 47 ms, or 0.7 of a plain read. On one core it's 2 to 2.6 times a plain read. |
| Each of ten reports | 45 ms |

bench/main.stet gives a sweep's time over a plain read's for other contents. A random fifth of the heap is in quarantine, and "nearby" is within about a megabyte.

| Words in live blocks | 64 MiB | 256 MiB | 1 GiB | 5,000 MiB | 1 GiB, AVX2 only | 1 GiB, one core |
|-|-|-|-|-|-|-|
| No pointers | 0.5 | 0.4 | 0.4 | 0.4 | 0.6 | 1.3 |
| A quarter are pointers, nearby | 0.5 | 0.4 | 0.4 | 0.4 | 0.6 | 1.4 |
| All are pointers, nearby | 0.7 | 0.6 | 0.6 | 0.6 | 0.9 | 1.7 |
| A quarter are pointers, to anywhere | 0.5 | 0.5 | 0.5 | 0.7 | 0.9 | 2.0 |
| All are pointers, to anywhere | 0.7 | 0.8 | 1.5 | 2.2 | 1.5 | 4.5 |

Each pointer is looked up in a bitmap of 1/128 the heap's size, so a sweep slows down when that outgrows the cache and the pointers are scattered. A quarantine that's spread over more than 64 GiB takes a scan for each 64 GiB. A heap of 1 MiB or less takes about five times as long as a read from the cache, which is still under 0.1 ms.

**Stale words don't slow a sweep if they point into a few blocks.** Once it has seen that such a block is held, it skips the other words that point there. bench/stale.stet gives a sweep's time over a plain read's, for 256 MiB.

| Stale words | Four cores | One core |
|-|-|-|
| One word in 16 points at the same freed block | 0.4 | 1.2 |
| One in 4 does | 0.5 | 1.4 |
| All do | 0.7 | 2.0 |
| All point into one of eight freed blocks | 0.7 | 2.1 |
| All point into one freed block of 64 MiB | 0.6 | 1.8 |
| All point into up to 2,000 freed blocks, in turn or at random | 0.8 | 2.4 |
| An index still points at the fifth of its records that were freed, each of 128 bytes | 0.9 | 2.2 |
| The same, with records of 16 bytes | 2.3 | 5.3 |

Each held block still has to be marked, on one core, so a great many of them do slow a sweep. The last row has 2.2 million. If every word is stale and they point into 30,000 blocks, a sweep on four cores takes about 1.3 plain reads, and with 400,000 it takes 10 to 20. Four million roots that each hold a block take about 70 ms, even if any one column of them points at a freed block of 2 GiB.

**Many words that point at free space can slow a sweep,** if that's between quarantined blocks. A pointer to a live record's end can be one. If all the words in 256 MiB are, a sweep on four cores takes up to 2.6 plain reads, and if a quarter are, up to 0.9.

## Steps

Steps always use one core. bench/steps.stet runs the catalog with `step_bytes` at 1 MiB, and times each request that takes a step. None is refused, and none needs a whole sweep. The table has typical figures, and the slowest such request in those runs took 1.8 ms. When the machine was slower, and a plain read of 256 MiB took 30 ms, it was up to 3.2 ms at 4 GiB.

| Catalog | Steps in a sweep | First | Last | Longest | Together, over a whole sweep on one core |
|-|-|-|-|-|-|
| 1 GiB | 1,200 | 0.1 ms | 0.2 ms | 0.6 ms | 1.0 |
| 4 GiB | 4,800 | 0.1 ms | 0.7 ms | 1.0 ms | 1.0 |

In bench/step_heaps.stet's heaps, which include those with stale words, the steps together take at most 1.2 whole sweeps. These cases miss the catalog's figures:
- Without `step_bytes`, a heap's first stepped sweep has to touch new memory, once for each 256 MiB of heap. On this virtual machine a new huge page can take 2 ms, so those steps took up to 2.6 ms. With `step_bytes`, that memory is touched as the heap grows.
- A block is released whole, and clearing its bits takes about 0.7 ms for each GiB of it, whatever the budget.
- If every word holds a different block, a step of 1 MiB takes up to 2.5 ms.
- The last step drops the list of free stretches, which took 2 ms with 32 million of them.
- If nearly everything has been freed there's little to read, and the steps take about twice a whole sweep, or 4 ms for 256 MiB.

A program that takes no steps pays for a check in each write, free and request that grows the heap, which is under 1 ns.

## Memory

The heap's bitmaps take another 1.6% of the part that has been used, or up to 2.4% once blocks of 16 bytes are freed. Its list of free stretches grows with their number, and a sweep's marks with the blocks that it holds. If many words are stale, a sweep takes up to about 2% while it runs. Steps take another 0.8%, which is kept for the next sweep, and briefly up to twice that.

**At its peak, a report takes at most 56 bytes for each stale word and 128 for each block that it names,** beyond what a sweep takes. Stet's allocator can keep a few more MiB of working lists, which put reports of under half a million words up to 5 MiB over that.

**Printing a report takes far more,** since the text names every word. Making and printing one peaks at about 280 bytes for each word and 200 for each block. That's 2.2 GiB for a table of 64 MiB whose words are all stale, or 35 times its size. For a large report, read its fields instead.
