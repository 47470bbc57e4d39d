# Reviews

## 2027-01-08, at d90c53e

I tried the package from a separate program, as an optimized build on four cores:
- 3,000 random runs of 500 calls against a new model, with trims, steps, writes that make a pointer in two halves, pointers to a block's ends, a base of 16, and the report's order. All agreed.
- README.md's first example, capacities of 0 to 17, sizes of 0 and 2^56, the highest base, and the least and greatest budgets. All were right.
- Steady mixes of sizes at 50% to 66% full, freed at random, oldest first and youngest first, and requests that are trimmed at once.
- The times of sweeps and steps, with stale words that point into small, huge and trimmed-off blocks, from the heap and from the roots.

I found no lost data, no wrong report, and no block that was reused while something pointed inside it.

### Bugs

**1. If each new block is trimmed at once, a nearly empty heap refuses requests.**
- Input: a new heap with the default options and no roots. Repeat `a = heap.allocate(ask, [])` and `heap.trim(a, keep)` until a request is refused. That's how one reads a record of unknown length into a buffer.
- Right answer: requests succeed until the heap is at least two thirds full. That's rule 8 in NOTES.md, and the ticket says that what's cut off "goes back to the heap, for later requests to use". Blocks needn't move for that: the same loop with `heap.sweep([])` after each trim fills over 98% of the heap. So does allocating a small block and freeing the large one, which `trim` was meant to replace.
- What it did:

  | Capacity | `ask` | `keep` | Records before the refusal | Live then | Records with a sweep after each trim |
  |-|-|-|-|-|-|
  | 4 MiB | 1,024 | 100 | 4,112 | 11% | 37,441 |
  | 4 MiB | 4,096 | 100 | 1,059 | 2.8% | 37,413 |
  | 4 MiB | 65,536 | 100 | 648 | 1.7% | 36,865 |
  | 1 GiB | 65,536 | 100 | 16,968 | 0.18% | not run |

  The first row has the sizes of README.md's own example, and `step_bytes` of 1 MiB doesn't help it. README.md and open question 2 warn of this pattern, but put the refusals at "half full". Someone who leaves that much room would still be refused.

**2. A sweep takes 100 times as long if one column of the roots points at a huge freed block.** It needs an unlucky layout, and the answer is still right.
- Input: a heap of 4 GiB with `min_batch_bytes` of 4 GiB. Allocate one block of 2 GiB. Make 2^22 roots, where root `i` is that block if `i % 256 == 127`, and otherwise a new block of 16 bytes. Free all those blocks, and call `sweep(roots)`.
- Right answer: about 0.1 s. It takes 69 ms with `i % 256 == 0`, and 105 ms with the same words in a live block. SPEC.md asks for close to reading speed, and README.md allows only a fixed cost for each held block.
- What it did: it took 6.9 s, where a report on the same heap takes 0.55 s. With 256 MiB and 2^20 roots it takes 223 ms in place of 14, and columns 63 and 255 are as slow.

### For the owner to decide
README.md or NOTES.md names each of these gaps, and each could hurt.

1. **A stale pointer to a trimmed record doesn't protect the record's old fields.** In a heap of 4,096 bytes, allocate A with 1,024, trim it to 96, free it, and sweep with A as a root. A request for 512, with the same root, gets A + 96. Old code that uses the field at A + 200 now reads the new owner's data, and its write there succeeds. Without the trim, rules 1 and 4 would have it read zero and be refused. Should a pointer to a record also hold what was cut off it?
2. **A record that stores its own end never gives back what's trimmed off.** In a heap of 4,096 bytes, let A take all of it, trim A to 96, and store A + 96 in it. A request for 16 bytes is refused, with 2% live. The report does name that word.
3. **Rule 8 can fail without trims, when one record is 1/64 of the heap.** In 64 MiB, ask for 32 to 256 bytes, and for 1 MiB one time in 20,000, and free random records to stay at 66%. With each of three seeds, 4 to 19 of about 700 large requests were refused, some after 20 capacities' worth of requests. None was at 60%, or in a shorter run in 256 MiB. README.md's "1 mix in 500" doesn't say that the largest record's share matters.

### Times that README.md doesn't give
- `block_at` and `trim` take time in proportion to the whole block, which is 0.56 ms a call for 1 GiB.
- If every word points somewhere into a few large freed blocks, a step of 1 MiB takes up to 2.5 ms. With one of 224 MiB and 32 MiB live, the steps together take 1.6 whole sweeps on one core.

## 2027-01-08, at 6512ebc

This is a second review of the same code, so the bugs above still stand. I looked where the first didn't, with optimized builds on four cores:
- Known answers in heaps of 5 and 6 GiB, with bases that straddle 2^32 and 2^63, with and without AVX-512. I checked the report, a whole sweep of a copy of the heap, and steps with references swapped between blocks and roots. Sixteen heaps of 64 MiB did the same in a parallel loop. All were right.
- Rule 8 with other options, real roots, small heaps, blocks that stale roots hold, records of very different lifetimes, buffers that are freed at once, and oversized requests among good ones. Only the first three broke it.
- A report's memory, and sweeps with stale words in a regular order, with end pointers, and with every core busy.
- Adding the package to another program and releasing that, copying between overlapping bytes, the demo, and slow/speed.sh. That script failed on one step of 2.9 ms at 4 GiB. Two more runs of that part passed, so I take it for noise.

Again I found no lost data, no wrong report, and no block that was reused while something pointed inside it. I didn't try a heap of over 64 GiB.

### Bugs

**1. Raising `batch_percent` to 30 or more wears the heap out. So can ordinary roots, or a small heap, with the default options.**
- Input: test/turnover.stet, with `batch_percent: 35` added to the options in `lasts`.
- Right answer: no request is refused, as with the default. Rule 8 makes no exception for options, roots or capacity. README.md says only that the option decides when a sweep is due, and puts refusals with a third spare at 1 mix in 500.
- What it did: all nine mixes had a request refused, and six did at 30. I also counted the refusals in three runs of the catalog's mix, in 32 MiB, with its records replaced 100 times over:

  | `batch_percent` | Live | Refused, of 9,000 to 12,000 large requests | Sweeps |
  |-|-|-|-|
  | 20 | 66% | 0 | about 365 |
  | 30 | 66% | 9 to 23 | about 295 |
  | 35 | 66% | 109 to 215 | 596 to 775 |
  | 50 | 66% | 120 to 253 | 613 to 749 |
  | 50 | 50% | 6 to 33 | 175 to 212 |

  At 35, the refusals go on until the run's end, and someone who wanted fewer sweeps gets about twice as many. It's as bad in 256 MiB, and with a `min_batch_bytes` of half the capacity.
- With the default options, at 66% full, in three runs each:
  - Roots: take the catalog's mix with small records of 16 bytes, and keep each record's address in the roots. That had 0, 1 and 15 of 7,200 large requests refused, and 54 to 122 with two roots for each record, all in the first 18 of 60 turnovers. The same runs without those roots had none. test/turnover.stet always passes `[]`.
  - A small heap: in 128 KiB, ask for 16 to 48 bytes, and for 256 to 512 in 19% of the bytes. That had 10 to 17 of 8,200 large requests refused, spread over 200 turnovers. None was with `min_batch_bytes` at 0, or in 256 KiB with a like mix.

**2. A sweep takes over ten times as long if stale words name their blocks in turn, and not at random.** The answer is still right.
- Input: allocate `k` blocks of 16 bytes, and a live table of 256 MiB whose word `i` points at block `i % k`. That's a table whose rows all link to the same `k` columns. Free the `k` blocks, and call `sweep([])`.
- Right answer: about one plain read, which is 20 ms. SPEC.md asks for close to reading speed, and README.md gives one read for 1,000 blocks and five for 30,000. The owner's exception is for words that each hold a different block, and here each block has 17,000 to 30,000.
- What it did:

  | `k` | In turn | At random |
  |-|-|-|
  | 1,000 | 18 to 21 ms | 16 ms |
  | 1,100 | 236 to 342 ms | 12 to 22 ms |
  | 2,000 | 210 to 347 ms | 15 to 19 ms |

  In heaps of 16 and 64 MiB, 500 blocks of 128 bytes are enough, at 11 to 12 plain reads. Steps on one core do the same sweeps four to six times as fast as the whole sweep does on four.

**3. A report can take nearly ten times the heap's size, where README.md says "at worst six".**
- Input: the table of bug 2, with the sizes below. Call `report([])`, and compare the program's peak memory with and without that call.
- Right answer: about 50 bytes for each stale word, and at most six times the heap. NOTES.md says that the owner accepted a report's memory as documented, and someone who sizes a machine by it could run out.
- What it did:

  | Freed blocks | Words for each | Heap | The report took | For each word | Times the heap |
  |-|-|-|-|-|-|
  | 1 | 2^23 | 64 MiB | 405 MiB | 51 bytes | 6.3 |
  | 1,000,000 | 1 | 23 MiB | 129 MiB | 135 bytes | 5.6 |
  | 400,000 | 80, at random | 250 MiB | 2,155 MiB | 71 bytes | 8.6 |
  | 250,000 | 33 | 67 MiB | 645 MiB | 82 bytes | 9.7 |

### For the owner to decide
1. **Printing a report takes far more memory than making it.** For the first row above, `"{heap.report([])}"` is 670 MB of text, and takes 2.2 GiB, or 35 times the heap. README.md prints one that way, and gives no figure for it. Should the text stop after some number of references to a block?
2. **Words that point at free space between quarantined blocks slow a sweep.** A pointer to a live record's end can be one. If all the words in 256 MiB are, a sweep takes 2.6 plain reads in place of 0.6, and if a quarter are, it takes 0.9. README.md doesn't give this case.
