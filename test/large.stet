// Checks the heap's rules at sizes that the model is too slow for.

import quarantine { Address, Heap, OutOfMemory }
import random

fn check(holds: Bool, rule: Str) {
  if not holds { panic("broken: {rule}") }
}

// Replaces random records in a nearly full heap. One in a hundred leaves a stale reference behind,
// which stays until another takes its place. Half of those are in a live block, and half are roots.
fn churn() {
  var heap = Heap.new(64 << 20), rng = random.new(1), roots = List.filled(1000, u64(0))
  ledger = heap.allocate(8 * roots.size, roots)

  // The records aren't among the roots, since a live block needs no reference to stay.
  var records = List.filled(300_000, u64(0)), stale = List.filled(2 * roots.size, u64(0))
  for turn in 0..3_000_000 {
    slot = rng.below(records.size)
    if records[slot] != 0 {
      check(heap.load(records[slot] + 8) == u64(slot), "a live block keeps its contents")
      heap.free(records[slot])
      if turn % 100 == 0 {
        at = rng.below(stale.size)
        stale[at] = records[slot] + u64(rng.below(16))
        if at < roots.size {
          roots[at] = stale[at]
        } else {
          heap.store(ledger + u64(8 * (at - roots.size)), stale[at])
        }
      }
    }

    sweeps = heap.sweeps
    records[slot] = heap.allocate(if turn % 500 == 0 { 16 + rng.below(50_000) } else { 100 }, roots)
    check(heap.load(records[slot] + 8) == 0, "a new block is clear")
    heap.store(records[slot] + 8, u64(slot))
    if heap.sweeps > sweeps {
      is_held = stale.all(word => word == 0 or heap.block_at(word)?.state == :quarantined)
      check(is_held, "a block with a stale reference stays in quarantine")
    }
  }

  check(10 <= heap.sweeps <= 100, "sweeps come in batches")
  held = heap.report(roots).held
  check(held.size == stale.count(word => word != 0), "the report has each stale reference")
  check(heap.sweep(roots).held_bytes == held.sum(block => block.size), "the rest is released")
}

// Every word of one huge block points into another, and then both have to make room for one block.
fn huge_blocks() {
  half = 32 << 20
  var heap = Heap.new(2 * half)
  holder = heap.allocate(half, [])
  freed = heap.allocate(half, [])
  for offset in 0..half by 8 {
    heap.store(holder + u64(offset), freed + u64(half - 1 - offset))
  }

  heap.free(freed)
  check(is_refused(edit heap, 1, []), "a held block isn't reused")
  check(heap.report([]).held[0].references.size == half / 8, "the report has every word")

  heap.free(holder)
  check(is_refused(edit heap, half + 1, [freed]), "a root holds a block")
  check(not is_refused(edit heap, 2 * half, []), "released neighbors are joined")
}

fn is_refused(edit heap: Heap, size: Size, roots: [Address]) -> Bool {
  _ = heap.allocate(size, roots) catch OutOfMemory(_) { return true }
  false
}

fn main() {
  churn()
  huge_blocks()
}
