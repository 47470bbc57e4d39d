# quarantine

A heap for code that sometimes keeps a reference after freeing its block. A freed block is cleared and held in quarantine. Once enough have piled up, a sweep reads the live blocks and your roots, and releases the freed blocks that nothing points inside. A report names whoever still points at the rest.

Add it to a program with `stet add PATH/TO/THIS/FOLDER local/quarantine`.

```stet
import local/quarantine { Heap }

fn main() {
  var heap = Heap.new(1 << 20)
  shelf = heap.allocate(64, [])
  record = heap.allocate(48, [shelf])  // The roots are the addresses that you keep outside the heap.
  heap.write_bytes(record, "Harbor maps, 1890")
  heap.store(shelf + 8, record)

  heap.free(record)  // The shelf still points at it.
  Console.print("{heap.sweep([shelf]).held_bytes} bytes held")
  Console.print("{heap.report([shelf])}")

  heap.store(shelf + 8, 0)
  Console.print("{heap.sweep([shelf]).released_bytes} bytes released")
}
```
```text
48 bytes held
freed block 0xf9a7000000000040 (48 bytes) is held by
  byte 8 of block 0xf9a7000000000000, which points at 0xf9a7000000000040
48 bytes released
```

demo/main.stet is a longer example. Build it with `stet build demo/main.stet -o tmp/demo`.

## Trimming a block

When a record gets shorter, `trim` gives back its spare room without moving it, so no link needs mending.

```stet
record = heap.allocate(1024, roots)
heap.trim(record, 100)  // It's now a block of 112 bytes, and the other 912 are in quarantine.
```

- The size is rounded as a request's is. If that's the block's own size, nothing changes. If it's larger, the call fails with `BadAddress`, and the reason is `would_grow`. An address that you couldn't free fails as it does in `free`, whatever the size.
- **What's cut off is freed as a block of its own,** since old code may still point into it. It's cleared, it counts toward the next sweep, and requests get it once a sweep finds nothing pointing inside it. A pointer to the record's new end is inside it, and so holds it, even one in the record itself. A pointer to the record's start doesn't.
- You can trim between steps. A trim never sweeps or takes a step. It takes about as long as freeing a large block, or less if it cuts off little. A small block's takes 10 to 50 ns more than a free.
- **A heap with many trims needs more spare room,** because the stretch after a trimmed record is often too short for a request. With one trim for every ten requests, each to a random size, a third was still enough. With one for each request, most heaps that were two thirds full refused some large requests. None did when it was 60% full, or had `batch_percent` at 10.

### Loading records of unknown length

You can ask for a buffer, read a record into it, and trim it before your next request. **Requests succeed until two thirds of the heap is live** if every buffer has the same size, at most 1/64 of the capacity, nothing points at what's cut off, and you free nothing. With 1,024 bytes trimmed to 100, filling two thirds of 64 MiB takes about 380 sweeps for 400,000 records.

The heap does that by giving each buffer a *lane*, with room behind it for three more. After a sweep, the next buffer goes right behind the record that's there. So the blocks reach up to about twice as far as what's live, or further with a large batch, small steps, cut-off parts that stay held or only a few dozen buffers' worth.

- **Lanes begin** once some requests in a row, all of one rounded size, have lost more than a quarter of their bytes plus two buffers. Only a trim that comes before the next request counts. A request of another size ends them.
- **While they're in use, a sweep is also due** once at least eight buffers have been trimmed since the last one ended, and either twice their bytes would be a batch, or four times their bytes would reach from the latest buffer's start to the end of the capacity.
- **A request that finds no lane does a whole sweep,** even with `step_bytes` set. If there's still none, buffers go wherever they fit until the next sweep, and don't count toward those eight.

**If you also free records at random, much less may be usable,** since the records that are left break up the room. These shares could stay live while the records were replaced 30 times over, in heaps of 4 MiB and, except for the last figure, 32 MiB. Well below them it takes three or four times as many sweeps as the options ask for, and near them it can take over twenty times as many.

| Buffer | Records of any length up to that | Records of 500 bytes | Records of 100 bytes |
|-|-|-|-|
| 1,024 bytes | 60% | 60% | 25% |
| 4,096 bytes | 60% | not measured | 15% |
| 65,536 bytes | 50% | not measured | 7% |

Other patterns need more spare room too. With a small request after every 100 buffers of 1,024 bytes, each trimmed to 100, a heap was refused at 60% live. It was 33% with one after every ten, and 14% with one after each. Requests of the catalog's many sizes that were each trimmed at once, with records freed at random, lasted at 50% and not at 60%.

## Sweeping in steps

A whole sweep stops your program for about 130 ms for each GiB on one core. A stepped sweep does the same job a little at a time, and you can use the heap as you like between its steps. The simplest way is to let requests take them:

```stet
var heap = Heap.new(1 << 30, Options { step_bytes: 1 << 20 })
record = heap.allocate(48, roots)  // This takes one step, if a sweep is due or under way.
```

Or take them yourself, such as when the service is idle:

```stet
var heap = Heap.new(1 << 30)

// Call this between jobs. A step begins a sweep if none is under way.
fn tidy(edit heap: Heap, roots: [u64]) {
  if heap.is_sweeping() or heap.quarantined_bytes >= heap.live_bytes / 8 {
    heap.sweep_step(roots, 1 << 20)
  }
}
```

Without `step_bytes`, a request that finds a sweep due still does a whole one. So begin yours sooner, as `tidy` does, and finish it before another batch has been freed. You can also take steps of your own with `step_bytes` set, which is the safest way.

- A stepped sweep deals only with the blocks that were in quarantine when it began. Those that you free later count toward the next one.
- It never releases a block that's pointed at. One that was pointed at for only part of the sweep may stay until the next.
- If the heap reached N bytes when it began, it takes about 1.25 × N / budget steps, and never more than 3 × N / budget + 4.
- A whole sweep ends a stepped one, which then isn't counted in `sweeps`.

**To choose a size,** start from 1 MiB, which takes about 0.1 ms in the catalog, and about 1 ms at the longest. Smaller steps are shorter, but the heap needs room for all that's requested until the sweep ends. So keep `step_bytes` to at least 200 times your average request. Every step that may release something also reads all your roots, so keep it above their size too. Below about 64 KiB, the steps add up to much more than a whole sweep.

**A request can still stall**
- if it finds no room, when it does a whole sweep before it's refused.
- if the steps have fallen behind in a heap that's nearly full, when it does a whole sweep so that the heap doesn't wear out. That's with `step_bytes` set, once the blocks fill over five sixths of the capacity, over a sixth is in quarantine, and they've grown since the sweep began by more than 1/128 of it and more than 64 KiB. A larger step avoids it.
- if it's for a buffer, and the lanes have run out before the steps could finish. A larger step makes that rarer.
- if a sweep is due and `step_bytes` isn't set.
- while it looks for a free stretch, as it always could. After a sweep the search starts again from the bottom, which takes 0.2 ms in the catalog. At worst, passing 32 million holes that were all too small took 0.3 s.
- while the system provides memory that the heap hasn't used before.

## Calls

| Call | What it does |
|-|-|
| `Heap.new(capacity, options)` | Makes a heap of a fixed size. Its bitmaps take another 1.6% of the part that has been used, or up to 2.4% once blocks of 16 bytes are freed. Its list of free stretches grows with their number, and a sweep's marks with the blocks that it holds. If many words are stale, a sweep takes up to about 2% while it runs. Steps take another 0.8%, which is kept for the next sweep, and briefly up to twice that. |
| `allocate(size, roots)` | Returns the address of a zeroed block, aligned to 16 bytes and rounded up to a multiple of them. It sweeps if one is due, or takes a step if `Options.step_bytes` is set. If nothing fits it does a whole sweep, and fails with `OutOfMemory` if nothing fits after that. |
| `free(address)` | Clears a block, and puts it in quarantine. |
| `trim(address, size)` | Shortens a live block where it is. The rest is cleared, and goes into quarantine. |
| `load(address)`, `store(address, word)` | Read and write an aligned 64-bit word. |
| `read_bytes(address, size)`, `write_bytes(address, bytes)` | Read and write bytes within one block. |
| `sweep(roots)` | Sweeps now, and says how many bytes it released and held. |
| `sweep_step(roots, budget)` | Does one step, which reads at most `budget` bytes of the heap, or 4 KiB if that's more. It says how many bytes it released, and whether the sweep has finished. |
| `is_sweeping()` | Says whether a stepped sweep is under way. |
| `report(roots)` | Lists each quarantined block that's still pointed at, with the roots and the words of live blocks that do. You can print it, or read its fields. |
| `block_at(address)` | Returns the block around an address, with its size and state. |
| `live_bytes`, `quarantined_bytes`, `sweeps`, `capacity()` | The heap's totals. |

- **Pass all your roots each time,** to `allocate` too. A sweep can't see an address that you leave out, disguise or store out of alignment, so its block may be reused once it's freed. A live block needs no reference to stay live.
- **Any aligned word that falls inside a freed block holds it,** even if it's only a number that looks like an address. Addresses start at `Options.base`, which by default is far from ordinary numbers and text.
- **Give each heap its own `Options.base`** if you have several. Otherwise they hand out the same addresses, and one can't tell that you've passed it another's.
- **A stale reference reads zeros** while its block is in quarantine. Writing through it or freeing it again fails with `BadAddress`, as does any access that isn't within one block.
- **A sweep is due** once the bytes freed since the last one began reach both `Options.min_batch_bytes` (64 KiB) and `Options.batch_percent` (20) of what it may have to read. That's the roots, and the heap up to its last block.
- **It's due sooner in a well-filled heap,** so that two thirds stays usable. While the last block ends past half the capacity, freeing a fifth of the bytes up to there is enough, whatever the options and roots. Apart from that, a sweep only comes early if there's no room, if steps have fallen behind, or while [records are being loaded](#loading-records-of-unknown-length).
- **Leave a third of the capacity spare** if records of very different sizes come and go. Blocks never move, so a fuller heap may have no stretch for a large request. It's most likely while the first records are being replaced, before the small ones have settled at the bottom. Even with a third spare, about 1 random mix of sizes in 500 had a request refused in simulation, and 1 in 250 with steps.
- **Some heaps need more than a third.** Blocks that stay held count as filling the heap, and [trims](#trimming-a-block) can need more. So can records as large as 1/64 of the capacity: among small ones, up to 3% of those were refused at 66% full, and none at 60%.

## Speed

Sweeps and reports share their scan of the heap among the idle cores, and `STET_CORES` limits how many. Inside a server's request they use only one, as they always do for the roots. These times are from a shared four-core Xeon with AVX-512, where runs vary by a fifth or more. A plain read is a loop on one core that adds up as many bytes, at about 14 GB/s.

bench/catalog.stet keeps four million linked records in a heap of 1 GiB, and replaces ten million. It takes about 19 s, and peaks at 1,014 MiB, of which the blocks span 982.

| Part of the run | Time |
|-|-|
| Filling the heap | 3.3 s |
| Replacing records, which mostly waits for cache misses as it follows links | 15 s |
| Each of nine sweeps | 47 ms, or 0.7 of a plain read. On one core it's 2 to 2.6 times a plain read. |
| Each of ten reports | 45 ms |

bench/main.stet gives a sweep's time over a plain read's for other contents. A random fifth of the heap is in quarantine, and "nearby" is within about a megabyte.

| Words in live blocks | 64 MiB | 256 MiB | 1 GiB | 5,000 MiB | 1 GiB, AVX2 only | 1 GiB, one core |
|-|-|-|-|-|-|-|
| No pointers | 0.5 | 0.4 | 0.4 | 0.4 | 0.6 | 1.3 |
| A quarter are pointers, nearby | 0.5 | 0.4 | 0.4 | 0.4 | 0.6 | 1.4 |
| All are pointers, nearby | 0.7 | 0.6 | 0.6 | 0.6 | 0.9 | 1.7 |
| A quarter are pointers, to anywhere | 0.5 | 0.5 | 0.5 | 0.7 | 0.9 | 2.0 |
| All are pointers, to anywhere | 0.7 | 0.8 | 1.5 | 2.2 | 1.5 | 4.5 |

Each pointer is looked up in a bitmap of 1/128 the heap's size, so a sweep slows down when that outgrows the cache and the pointers are scattered. A quarantine that's spread over more than 64 GiB takes a scan for each 64 GiB. A heap of 1 MiB or less takes about five times as long as a read from the cache, which is still under 0.1 ms.

**Stale words don't slow a sweep if they point into a few blocks.** Once it has seen that such a block is held, it skips the other words that point there. bench/stale.stet gives a sweep's time over a plain read's, for 256 MiB.

| Stale words | Four cores | One core |
|-|-|-|
| One word in 16 points at the same freed block | 0.4 | 1.2 |
| One in 4 does | 0.5 | 1.4 |
| All do | 0.7 | 2.0 |
| All point into one of eight freed blocks | 0.7 | 2.1 |
| All point into one freed block of 64 MiB | 0.6 | 1.8 |
| All point into up to 2,000 freed blocks, in turn or at random | 0.8 | 2.4 |
| An index still points at the fifth of its records that were freed, each of 128 bytes | 0.9 | 2.2 |
| The same, with records of 16 bytes | 2.3 | 5.3 |

Each held block still has to be marked, on one core, so a great many of them do slow a sweep. The last row has 2.2 million. If every word is stale and they point into 30,000 blocks, a sweep on four cores takes about 1.3 plain reads, and with 400,000 it takes 10 to 20. Four million roots that each hold a block take about 70 ms, even if any one column of them points at a freed block of 2 GiB.

**Many words that point at free space can slow a sweep,** if that's between quarantined blocks. A pointer to a live record's end can be one. If all the words in 256 MiB are, a sweep on four cores takes up to 2.6 plain reads, and if a quarter are, up to 0.9.

**Steps** always use one core. bench/steps.stet runs the catalog with `step_bytes` at 1 MiB, and times each request that takes a step. None is refused, and none needs a whole sweep. The table has typical figures, and the slowest such request in those runs took 1.8 ms. When the machine was slower, and a plain read of 256 MiB took 30 ms, it was up to 3.2 ms at 4 GiB.

| Catalog | Steps in a sweep | First | Last | Longest | Together, over a whole sweep on one core |
|-|-|-|-|-|-|
| 1 GiB | 1,200 | 0.1 ms | 0.2 ms | 0.6 ms | 1.0 |
| 4 GiB | 4,800 | 0.1 ms | 0.7 ms | 1.0 ms | 1.0 |

In bench/step_heaps.stet's heaps, which include those with stale words, the steps together take at most 1.2 whole sweeps. These cases miss the catalog's figures:
- Without `step_bytes`, a heap's first stepped sweep has to touch new memory, once for each 256 MiB of heap. On this virtual machine a new huge page can take 2 ms, so those steps took up to 2.6 ms. With `step_bytes`, that memory is touched as the heap grows.
- A block is released whole, and clearing its bits takes about 0.7 ms for each GiB of it, whatever the budget.
- If every word holds a different block, a step of 1 MiB takes up to 2.5 ms.
- The last step drops the list of free stretches, which took 2 ms with 32 million of them.
- If nearly everything has been freed there's little to read, and the steps take about twice a whole sweep, or 4 ms for 256 MiB.

A program that takes no steps pays for a check in each write, free and request that grows the heap, which is under 1 ns.

**At its peak, a report takes at most 56 bytes for each stale word and 128 for each block that it names,** beyond what a sweep takes. Stet's allocator can keep a few more MiB of working lists, which put reports of under half a million words up to 5 MiB over that.

**Printing a report takes far more,** since the text names every word. Making and printing one peaks at about 280 bytes for each word and 200 for each block. That's 2.2 GiB for a table of 64 MiB whose words are all stale, or 35 times its size. For a large report, read its fields instead.

Allocating or freeing a small block takes about 30 ns, and a tiny heap's sweep about 200 ns. To time your own machine, run `stet build bench/catalog.stet -o tmp/catalog && tmp/catalog`, or `stet build bench/main.stet -o tmp/bench && tmp/bench 256`.

## What's proved, and what's tested

These are proved of the code that ships, vector scan included, for any capacity, options and order of calls. A block is *pointed at* if one of the roots that you pass to that call, or an aligned word in a live block, falls inside it. What you trim off counts as a freed block of its own. So a pointer to the record's start doesn't hold it, and old code that still uses the record's old size may reach another block's data.

- **A freed block isn't reused while it's pointed at.** A whole sweep keeps exactly the live blocks and those that are pointed at, and releases all the others. A step keeps them too, whatever you did since the last one. A new block overlaps none of the blocks that a sweep would keep.
- **A block that you never freed is never reclaimed.** Only `free` ends a live block, and only `trim` shortens one. Only those two, `store` and `write_bytes` change a byte. Any method that's added later has to prove both.
- **A stepped sweep releases only blocks that were in quarantine when it began.** By its end, it has released each of those that nothing pointed at in the meantime. It's counted once, when it finishes.
- **A stepped sweep finishes within 3 × N / budget + 4 steps,** if the heap reached N bytes when it began and every step has the same budget. That holds whatever you do between them. With nothing in quarantine, it takes one.
- **A request is refused only after a whole sweep with your roots,** and only if no free stretch is then large enough. That can happen in a nearly empty heap, if its blocks are spread out.
- **A request sweeps only when it should.** Without `step_bytes`, it does one whole sweep if that's due or there's no room, and never takes a step. With `step_bytes`, it takes one step if a sweep is due or under way, and does a whole sweep only if it began with no room. If the steps have fallen behind or a buffer has no lane, it does a whole sweep, and takes no step. Lanes never bring on a sweep in a heap that has never been trimmed. Deciding that steps are behind, and what lanes call for, is only tested.
- **What you freed can't be read again.** Every byte outside a live block is zero. So a new block is all zeros, and a stale reference reads zeros for as long as its block is in quarantine.
- **`free` succeeds just for the start of a live block.** It quarantines and clears exactly that block.
- **`trim` succeeds just for the start of a live block that has at least the rounded size.** The block keeps its address and its bytes up to the new end. The rest becomes a quarantined block of zeros, and no other block or byte changes. If there's no rest, nothing changes. It never sweeps or takes a step.
- **A read succeeds just if it's inside one block, and a write just if it's inside one live block.** A word also has to be aligned, and a read or write of 0 bytes always succeeds. A read returns what's there, and a write changes just the bytes that you name.
- **A `BadAddress` names the address that you passed, and a reason that's true of it.** That call has changed nothing.
- **The report names every root and aligned live word that points at a quarantined block, and no other.** Each is under the block that it points at, and the blocks are in order of address.
- **No two blocks overlap,** `block_at` returns the one around an address, and `live_bytes`, `quarantined_bytes` and the totals of a sweep or a step are right.
- **No call panics,** unless it runs out of memory or a count of sweeps or trims overflows. But passing a size that's negative or over 2^56 panics in your own code, so check one that comes from input. `allocate`, `free`, `trim`, `sweep`, `sweep_step` and `report` always finish.

The claims are in quarantine.stet and report.stet, and terms.stet defines their words. The proofs assume the claims of Stet's standard library, and that a loop on several cores gives a plain loop's result. They can't know whether you passed all your roots.

Only tested:
- Which free stretch a new block goes in, and so how full a heap can get before a request is refused.
- How much work a step does. The part of the heap that it gives the scan is proved to be within its budget.
- The order of a block's references in the report, and that none is listed twice.
- Which reason a `BadAddress` gives if two are true, the size in an `OutOfMemory`, and the printed text of reports and failures.

Addresses and reports are compared with a plain model during random runs, as are the rules above, and failures have examples. The model doesn't predict addresses from when a step releases a block until a sweep next ends by releasing one. Those runs are repeated with a scan that takes a window for each 1 KiB of quarantine, which stands in for a heap of more than 64 GiB. No real heap that large has been tried.

test/large.stet makes three million allocations in a heap of 64 MiB, with and without steps, and compares a scan on several cores with a plain walk. It also trims a block of 256 MiB between steps. test/stale.stet checks the answers on heaps of up to 256 MiB in which many words are stale. test/optimized.sh runs both again on the optimized code, with and without AVX-512, and the second on one core and on four. test/turnover.stet keeps heaps two thirds full while their records are replaced a hundred times over, with nine mixes of sizes, and no request may be refused. test/turnover_steps.sh does the same with steps of 4 KiB and 64 KiB, where the heaps with larger records fall back on whole sweeps. test/turnover_settings.sh does it with larger batches, many roots and small heaps, some of them drawn at random. test/turnover_trims.sh replaces them 25 times over while they're trimmed, at the rates and with the spare room that are given above. test/loading.sh fills 3,000 heaps through buffers, with drawn sizes, lengths and options, and checks the table of limits in 4 MiB.

The speed and memory of sweeps, and a report's memory, are tested and not proved:
- test/work.sh has Stet count a sweep's work, so a busy machine can't fail it. A heap has to be read just once, words and roots that point into a few freed blocks have to cost what live pointers do, and each held block has a fixed allowance. It also limits a sweep's memory to 2% of the heap, for two heaps with many stale words. Steps together have to cost about what a whole sweep does, and the first and the last no more than reading their budget. A trim may cost at most twice what a free does, and a report may ask for no more memory than is given above. It can't see cache misses, lost vectors or idle cores.
- test/work_orders.sh counts in the same way. Words that point into up to 2,000 freed blocks in a regular order have to cost what live pointers do, and a huge block may be paid for only a few times, whichever column of the roots points at it.
- slow/speed.sh can see what those can't. It times the heaps of 256 MiB in both tables against the limits in NOTES.md, the columns of roots in bench/columns.stet, and the steps in the catalog and in bench/step_heaps.stet, and passes or fails by itself. It needs four idle cores, so `stet test` doesn't run it.
- test/report_memory.sh measures the peak memory of an optimized program, for reports of two million words in 45 shapes, and one of eight million.

The speed of reports, requests and frees is only measured, by the benchmarks. A trim's times were measured by hand.
