# quarantine

This is a heap for programs that sometimes keep a reference to a block after freeing it. In an ordinary heap, that reference would soon reach someone else's data. Here a freed block is cleared and held in *quarantine*, and it isn't reused for as long as anything points inside it.

Once enough freed blocks have piled up, the heap does a *sweep*. That reads every live block and your *roots*, which are the addresses that you keep outside the heap. It releases the freed blocks that nothing points at. You can ask for a report of whoever still points at the rest.

## Using it

Make a program and add this package to it.

```sh
stet new archive tool empty
cd archive
stet add PATH/TO/THIS/FOLDER local/quarantine
```

Put this in src/main.stet, and run it with `stet run`. It frees a record that a shelf still points at, so the record is held until that pointer is cleared.

```stet
import local/quarantine { Heap }

fn main() {
  var heap = Heap.new(1 << 20)
  shelf = heap.allocate(64, [])
  record = heap.allocate(48, [shelf])  // The roots are the addresses that you keep outside the heap.
  heap.write_bytes(record, "Harbor maps, 1890")
  heap.store(shelf + 8, record)

  heap.free(record)  // The shelf still points at it.
  Console.print("{heap.sweep([shelf]).held_bytes} bytes held")
  Console.print("{heap.report([shelf])}")

  heap.store(shelf + 8, 0)
  Console.print("{heap.sweep([shelf]).released_bytes} bytes released")
}
```
```text
48 bytes held
freed block 0xf9a7000000000040 (48 bytes) is held by
  byte 8 of block 0xf9a7000000000000, which points at 0xf9a7000000000040
48 bytes released
```

**Pass all your roots each time,** to `allocate` too, since it may sweep. A sweep can't see an address that you leave out, disguise or store out of alignment, so its block may be reused once it's freed. A live block needs no reference to stay live.

demo/main.stet is a longer example, which you can run from this folder with `stet run demo/main.stet`.

## What you can rely on

These rules are proved for any capacity, options and order of calls:
- A freed block is never reused while one of the roots that you pass, or an aligned word in a live block, points inside it.
- A block that you never freed is never reclaimed, and what you did free can't be read again.
- A request is refused only after a whole sweep, and only if no free stretch is then large enough.
- The report names every root and aligned live word that points at a quarantined block, and no other.

Which address a block gets is only tested, and so is how full a heap can get before it refuses a request. Speed and memory use are tested or measured, and not proved. [The full list](#whats-proved-and-whats-tested) is further down.

## Calls

| Call | What it does |
|-|-|
| `Heap.new(capacity, options)` | Makes a heap of a fixed size, whose bookkeeping takes [a few percent more](docs/speed.md#memory). If the machine can't reserve the capacity, the program ends. |
| `allocate(size, roots)` | Returns the address of a zeroed block, aligned to 16 bytes and rounded up to a multiple of them. It sweeps if one is due, or takes a step if `Options.step_bytes` is set. If nothing fits it does a whole sweep, and fails with `OutOfMemory` if nothing fits after that. |
| `free(address)` | Clears a block, and puts it in quarantine. |
| `trim(address, size)` | [Shortens a live block](docs/trimming.md) where it is. The rest is cleared, and goes into quarantine. |
| `load(address)`, `store(address, word)` | Read and write an aligned 64-bit word. |
| `read_bytes(address, size)`, `write_bytes(address, bytes)` | Read and write bytes within one block. |
| `sweep(roots)` | Sweeps now, and says how many bytes it released and held. |
| `sweep_step(roots, budget)` | Does one [step of a sweep](docs/steps.md), which reads at most `budget` bytes of the heap, or 4 KiB if that's more. It says how many bytes it released, and whether the sweep has finished. |
| `is_sweeping()` | Says whether a stepped sweep is under way. |
| `report(roots)` | Lists each quarantined block that's still pointed at, with the roots and the words of live blocks that do. You can print it, or read its fields. |
| `block_at(address)` | Returns the block around an address, with its size and state. |
| `live_bytes`, `quarantined_bytes`, `sweeps`, `capacity()` | The heap's totals. |

- **Any aligned word that falls inside a freed block holds it,** even if it's only a number that looks like an address. Addresses start at `Options.base`, which by default is far from ordinary numbers and text.
- **Give each heap its own `Options.base`** if you have several. Otherwise they hand out the same addresses, and one can't tell that you've passed it another's.
- **A stale reference reads zeros** while its block is in quarantine. Writing through it or freeing it again fails with `BadAddress`, as does any access that isn't within one block.

## When it sweeps, and how much room to leave

- **A sweep is due** once the bytes freed since the last one began reach both `Options.min_batch_bytes` (64 KiB) and `Options.batch_percent` (20) of what it may have to read. That's the roots, and the heap up to its last block.
- **It's due sooner in a well-filled heap,** so that two thirds stays usable. While the last block ends past half the capacity, freeing a fifth of the bytes up to there is enough, whatever the options and roots. Apart from that, a sweep only comes early if there's no room, if [steps have fallen behind](docs/steps.md), or while [records are being loaded](docs/trimming.md#loading-records-of-unknown-length).
- **Leave a third of the capacity spare** if records of very different sizes come and go. Blocks never move, so a fuller heap may have no stretch for a large request. It's most likely while the first records are being replaced, before the small ones have settled at the bottom. Even with a third spare, about 1 random mix of sizes in 500 had a request refused in simulation, and 1 in 250 with steps.
- **Some heaps need more than a third.** Blocks that stay held count as filling the heap, and [trims](docs/trimming.md) can need more. So can records as large as 1/64 of the capacity: among small ones, up to 3% of those were refused at 66% full, and none at 60%.

These pages cover the rest:
- [Trimming a block](docs/trimming.md) says how to shorten a record where it is, and how to load records of unknown length. The heap spaces the buffers for those out in *lanes*.
- [Sweeping in steps](docs/steps.md) says how to avoid long pauses. A whole sweep stops your program for about 130 ms for each GiB on one core.
- [Speed and memory](docs/speed.md) has the measured figures, and the cases that are slow.

## What's proved, and what's tested

These are proved of the code that ships, vector scan included, for any capacity, options and order of calls. A block is *pointed at* if one of the roots that you pass to that call, or an aligned word in a live block, falls inside it. What you trim off counts as a freed block of its own. So a pointer to the record's start doesn't hold it, and old code that still uses the record's old size may reach another block's data.

- **A freed block isn't reused while it's pointed at.** A whole sweep keeps exactly the live blocks and those that are pointed at, and releases all the others. A step keeps them too, whatever you did since the last one. A new block overlaps none of the blocks that a sweep would keep.
- **A block that you never freed is never reclaimed.** Only `free` ends a live block, and only `trim` shortens one. Only those two, `store` and `write_bytes` change a byte. Any method that's added later has to prove both.
- **A stepped sweep releases only blocks that were in quarantine when it began.** By its end, it has released each of those that nothing pointed at in the meantime. It's counted once, when it finishes.
- **A stepped sweep finishes within 3 × N / budget + 4 steps,** if the heap reached N bytes when it began and every step has the same budget. That holds whatever you do between them. With nothing in quarantine, it takes one.
- **A request is refused only after a whole sweep with your roots,** and only if no free stretch is then large enough. That can happen in a nearly empty heap, if its blocks are spread out.
- **A request sweeps only when it should.** Without `step_bytes`, it does one whole sweep if that's due or there's no room, and never takes a step. With `step_bytes`, it takes one step if a sweep is due or under way, and does a whole sweep only if it began with no room. If the steps have fallen behind or a buffer has no lane, it does a whole sweep, and takes no step. Lanes never bring on a sweep in a heap that has never been trimmed. Deciding that steps are behind, and what lanes call for, is only tested.
- **What you freed can't be read again.** Every byte outside a live block is zero. So a new block is all zeros, and a stale reference reads zeros for as long as its block is in quarantine.
- **`free` succeeds just for the start of a live block.** It quarantines and clears exactly that block.
- **`trim` succeeds just for the start of a live block that has at least the rounded size.** The block keeps its address and its bytes up to the new end. The rest becomes a quarantined block of zeros, and no other block or byte changes. If there's no rest, nothing changes. It never sweeps or takes a step.
- **A read succeeds just if it's inside one block, and a write just if it's inside one live block.** A word also has to be aligned, and a read or write of 0 bytes always succeeds. A read returns what's there, and a write changes just the bytes that you name.
- **A `BadAddress` names the address that you passed, and a reason that's true of it.** That call has changed nothing.
- **The report names every root and aligned live word that points at a quarantined block, and no other.** Each is under the block that it points at, and the blocks are in order of address.
- **No two blocks overlap,** `block_at` returns the one around an address, and `live_bytes`, `quarantined_bytes` and the totals of a sweep or a step are right.
- **No call panics,** unless it runs out of memory or a count of sweeps or trims overflows. But passing a size that's negative or over 2^56 panics in your own code, so check one that comes from input. `allocate`, `free`, `trim`, `sweep`, `sweep_step` and `report` always finish.

The claims are in quarantine.stet and report.stet, and terms.stet defines their words. The proofs assume the claims of Stet's standard library, and that a loop on several cores gives a plain loop's result. They can't know whether you passed all your roots.

These are only tested:
- Which free stretch a new block goes in, and so how full a heap can get before a request is refused.
- How much work a step does. The part of the heap that it gives the scan is proved to be within its budget.
- The order of a block's references in the report, and that none is listed twice.
- Which reason a `BadAddress` gives if two are true, the size in an `OutOfMemory`, and the printed text of reports and failures.

`stet test` runs examples of the calls and their failures, and compares addresses, reports and the rules above with a plain model during random runs. The model doesn't predict addresses from when a step releases a block until a sweep next ends by releasing one. Those runs are repeated with a scan that takes a window for each 1 KiB of quarantine, which stands in for a heap of more than 64 GiB. No real heap that large has been tried.

`stet test --scripts` also runs these, from test/.

| Script | What it checks |
|-|-|
| readme.sh | The example above prints what's shown. |
| large.stet | The rules hold through three million allocations in 64 MiB, with and without steps, and while a block of 256 MiB is trimmed between steps. A scan on several cores finds what a plain walk does. |
| stale.stet | Sweeps give the right answers on heaps of up to 256 MiB in which many words are stale. |
| optimized.sh | Those two pass as optimized code, with and without AVX-512, and the second on one core and on four. |
| turnover.stet | No request is refused in heaps that are two thirds full while their records are replaced a hundred times over, with nine mixes of sizes. |
| turnover_jobs.sh | The same holds with steps of 4 KiB and 64 KiB, where the heaps with larger records fall back on whole sweeps. It holds for 20 to 200 turnovers with larger batches, many roots and small heaps, some of them drawn at random. It also checks docs/trimming.md's spare room for trims over 25 turnovers, and its table of limits for buffers in 4 MiB. |
| loading.sh | Two thirds of 3,000 heaps can be filled through buffers, with drawn sizes, lengths and options. |
| work.sh | A sweep reads a heap just once. Words and roots that point into a few freed blocks cost what live pointers do, and each held block has a fixed allowance. Steps together cost about what a whole sweep does, and the first and the last no more than reading their budget. A trim costs at most twice what a free does. A sweep's memory is within 2% of two heaps with many stale words, and a report asks for no more than docs/speed.md gives. |
| work_orders.sh | Words that point into up to 2,000 freed blocks in a regular order cost what live pointers do. A huge block is paid for only a few times, whichever column of the roots points at it. |
| report_memory.sh | An optimized program's peak memory is within the limit, for reports of two million words in 45 shapes, and one of eight million. |

work.sh and work_orders.sh have Stet count the work, so a busy machine can't fail them, but they can't see cache misses, lost vectors or idle cores. slow/speed.sh can. It times the heaps of 256 MiB in docs/speed.md's tables against the limits in NOTES.md, the columns of roots in bench/columns.stet, and the steps in the catalog and in bench/step_heaps.stet. It passes or fails by itself, but it needs four idle cores, so `stet test` doesn't run it.

The speed of reports, requests and frees is only measured, by the benchmarks. A trim's times were measured by hand.
