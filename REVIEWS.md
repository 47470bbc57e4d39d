# Reviews

## 2027-01-08, at d90c53e

I tried the package from a separate program, as an optimized build on four cores:
- 3,000 random runs of 500 calls against a new model, with trims, steps, writes that make a pointer in two halves, pointers to a block's ends, a base of 16, and the report's order. All agreed.
- README.md's first example, capacities of 0 to 17, sizes of 0 and 2^56, the highest base, and the least and greatest budgets. All were right.
- Steady mixes of sizes at 50% to 66% full, freed at random, oldest first and youngest first, and requests that are trimmed at once.
- The times of sweeps and steps, with stale words that point into small, huge and trimmed-off blocks, from the heap and from the roots.

I found no lost data, no wrong report, and no block that was reused while something pointed inside it.

### Bugs

**1. If each new block is trimmed at once, a nearly empty heap refuses requests.**
- Input: a new heap with the default options and no roots. Repeat `a = heap.allocate(ask, [])` and `heap.trim(a, keep)` until a request is refused. That's how one reads a record of unknown length into a buffer.
- Right answer: requests succeed until the heap is at least two thirds full. That's rule 8 in NOTES.md, and the ticket says that what's cut off "goes back to the heap, for later requests to use". Blocks needn't move for that: the same loop with `heap.sweep([])` after each trim fills over 98% of the heap. So does allocating a small block and freeing the large one, which `trim` was meant to replace.
- What it did:

  | Capacity | `ask` | `keep` | Records before the refusal | Live then | Records with a sweep after each trim |
  |-|-|-|-|-|-|
  | 4 MiB | 1,024 | 100 | 4,112 | 11% | 37,441 |
  | 4 MiB | 4,096 | 100 | 1,059 | 2.8% | 37,413 |
  | 4 MiB | 65,536 | 100 | 648 | 1.7% | 36,865 |
  | 1 GiB | 65,536 | 100 | 16,968 | 0.18% | not run |

  The first row has the sizes of README.md's own example, and `step_bytes` of 1 MiB doesn't help it. README.md and open question 2 warn of this pattern, but put the refusals at "half full". Someone who leaves that much room would still be refused.

**2. A sweep takes 100 times as long if one column of the roots points at a huge freed block.** It needs an unlucky layout, and the answer is still right.
- Input: a heap of 4 GiB with `min_batch_bytes` of 4 GiB. Allocate one block of 2 GiB. Make 2^22 roots, where root `i` is that block if `i % 256 == 127`, and otherwise a new block of 16 bytes. Free all those blocks, and call `sweep(roots)`.
- Right answer: about 0.1 s. It takes 69 ms with `i % 256 == 0`, and 105 ms with the same words in a live block. SPEC.md asks for close to reading speed, and README.md allows only a fixed cost for each held block.
- What it did: it took 6.9 s, where a report on the same heap takes 0.55 s. With 256 MiB and 2^20 roots it takes 223 ms in place of 14, and columns 63 and 255 are as slow.

### For the owner to decide
README.md or NOTES.md names each of these gaps, and each could hurt.

1. **A stale pointer to a trimmed record doesn't protect the record's old fields.** In a heap of 4,096 bytes, allocate A with 1,024, trim it to 96, free it, and sweep with A as a root. A request for 512, with the same root, gets A + 96. Old code that uses the field at A + 200 now reads the new owner's data, and its write there succeeds. Without the trim, rules 1 and 4 would have it read zero and be refused. Should a pointer to a record also hold what was cut off it?
2. **A record that stores its own end never gives back what's trimmed off.** In a heap of 4,096 bytes, let A take all of it, trim A to 96, and store A + 96 in it. A request for 16 bytes is refused, with 2% live. The report does name that word.
3. **Rule 8 can fail without trims, when one record is 1/64 of the heap.** In 64 MiB, ask for 32 to 256 bytes, and for 1 MiB one time in 20,000, and free random records to stay at 66%. With each of three seeds, 4 to 19 of about 700 large requests were refused, some after 20 capacities' worth of requests. None was at 60%, or in a shorter run in 256 MiB. README.md's "1 mix in 500" doesn't say that the largest record's share matters.

### Times that README.md doesn't give
- `block_at` and `trim` take time in proportion to the whole block, which is 0.56 ms a call for 1 GiB.
- If every word points somewhere into a few large freed blocks, a step of 1 MiB takes up to 2.5 ms. With one of 224 MiB and 32 MiB live, the steps together take 1.6 whole sweeps on one core.
