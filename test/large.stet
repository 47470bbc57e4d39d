// Checks the heap's rules at sizes that the model is too slow for.

import quarantine { Address, Heap, Options, OutOfMemory, Reference }
import random

fn check(holds: Bool, rule: Str) {
  if not holds { panic("broken: {rule}") }
}

// Replaces random records in a nearly full heap. One in a hundred leaves a stale reference behind,
// which stays until another takes its place. Half of those are in a live block, and half are roots.
// They keep changing places, to hide from a stepped sweep if they can.
fn churn(step_bytes: Size?) {
  var heap = Heap.new(64 << 20, Options { step_bytes })
  var rng = random.new(1), roots = List.filled(1000, u64(0))
  ledger = heap.allocate(8 * roots.size, roots)

  // The records aren't among the roots, since a live block needs no reference to stay.
  var records = List.filled(300_000, u64(0)), stale = List.filled(2 * roots.size, u64(0))
  for turn in 0..3_000_000 {
    slot = rng.below(records.size)
    if records[slot] != 0 {
      check(heap.load(records[slot] + 8) == u64(slot), "a live block keeps its contents")
      heap.free(records[slot])
      if turn % 100 == 0 {
        at = rng.below(stale.size)
        stale[at] = records[slot] + u64(rng.below(16))
        put(edit heap, edit roots, ledger, at, stale[at])
      }
    }

    if heap.is_sweeping() {
      (a, b) = (rng.below(stale.size), rng.below(stale.size))
      stale.swap(a, b)
      for at in [a, b] { put(edit heap, edit roots, ledger, at, stale[at]) }
    }

    sweeps = heap.sweeps
    records[slot] = heap.allocate(if turn % 500 == 0 { 16 + rng.below(50_000) } else { 100 }, roots)
    check(heap.load(records[slot] + 8) == 0, "a new block is clear")
    heap.store(records[slot] + 8, u64(slot))
    if heap.sweeps > sweeps {
      is_held = stale.all(word => word == 0 or heap.block_at(word)?.state == :quarantined)
      check(is_held, "a block with a stale reference stays in quarantine")
    }
  }

  check(10 <= heap.sweeps <= 100, "sweeps come in batches")
  held = heap.report(roots).held
  check(held.size == stale.count(word => word != 0), "the report has each stale reference")
  check(heap.sweep(roots).held_bytes == held.sum(block => block.size), "the rest is released")
}

fn put(edit heap: Heap, edit roots: List<u64>, ledger: Address, at: Size, word: u64) {
  if at < roots.size {
    roots[at] = word
  } else {
    heap.store(ledger + u64(8 * (at - roots.size)), word)
  }
}

// Every word of one huge block points into another, and then both have to make room for one block.
fn huge_blocks() {
  half = 32 << 20
  var heap = Heap.new(2 * half)
  holder = heap.allocate(half, [])
  freed = heap.allocate(half, [])
  for offset in 0..half by 8 {
    heap.store(holder + u64(offset), freed + u64(half - 1 - offset))
  }

  heap.free(freed)
  check(is_refused(edit heap, 1, []), "a held block isn't reused")
  check(heap.report([]).held[0].references.size == half / 8, "the report has every word")

  heap.free(holder)
  check(is_refused(edit heap, half + 1, [freed]), "a root holds a block")
  check(not is_refused(edit heap, 2 * half, []), "released neighbors are joined")
}

// A block that fills the heap is halved between steps until 16 bytes are left. A word in those
// points into the first part that's cut off.
fn huge_trims() {
  size = 256 << 20
  var heap = Heap.new(size), kept = size
  block = heap.allocate(size, [])
  heap.store(block, block + u64(size - 1))
  while kept > 16 {
    heap.store(block + u64(kept - 8), block + u64(size / 2 - 1))
    kept /= 2
    heap.trim(block, kept)
    heap.sweep_step([], 16 << 20)
  }

  check(heap.live_bytes == 16 and heap.load(block + 8) == 0, "a trim keeps just the front")
  check(heap.sweep([]).held_bytes == size / 2, "only a word that was kept holds what was cut off")
  check(is_refused(edit heap, size / 2, []), "a part that's held isn't reused")
  check(not is_refused(edit heap, size / 2 - 16, []), "the other parts are joined")
}

// The cores share a scan of several rounds, and have to find what a plain walk does.
fn scattered_links() {
  var heap = Heap.new(160 << 20), rng = random.new(2), blocks = List<(Address, Size)>()
  while heap.live_bytes < 140 << 20 {
    size = 16 * rng.between(1, 40)
    blocks.push((heap.allocate(size, []), size))
  }

  for (address, size) in blocks {
    for _ in 0..3 {
      heap.store(address + u64(8 * rng.below(size / 8)), blocks[0].0 + u64(rng.below(150 << 20)))
    }
  }

  for (address, _) in blocks {
    if rng.below(5) == 0 { heap.free(address) }
  }

  var plain = List<Reference>()
  for (address, size) in blocks {
    for offset in 0..size by 8 {
      target = heap.load(address + u64(offset))
      if heap.block_at(target)?.state == :quarantined {
        plain.push(Reference { holder: :block(address, offset), target })
      }
    }
  }

  plain.sort_by(reference => reference.target)
  held = heap.report([]).held
  check(plain.size > 100_000, "many links are stale")
  check(held.flat_map(block => block.references) == plain, "the report has just those, in order")
  check(heap.sweep([]).held_bytes == held.sum(block => block.size), "the rest is released")
  check(heap.report([]).held == held, "the blocks that they point at stay in quarantine")
}

fn is_refused(edit heap: Heap, size: Size, roots: [Address]) -> Bool {
  _ = heap.allocate(size, roots) catch OutOfMemory(_) { return true }
  false
}

fn main() {
  for step_bytes in [none, 16 << 10] { churn(step_bytes) }
  huge_blocks()
  huge_trims()
  scattered_links()
}
