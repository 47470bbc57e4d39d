// Checks what whole and stepped sweeps answer on full-sized heaps in which many words are stale.

import quarantine { Address, Heap, Sweep }
import ../test_programs/heaps

const heap_bytes = 256 << 20

fn check_sweep(edit heap: Heap, released_bytes: Size, held_bytes: Size) {
  var stepped = copy heap, released_in_steps = 0
  loop {
    step = stepped.sweep_step([], 1 << 20)
    released_in_steps += step.released_bytes
    if step.is_finished { break }
  }

  if released_in_steps != released_bytes or stepped.quarantined_bytes != held_bytes {
    panic("steps released {released_in_steps} bytes, and not {released_bytes}")
  }

  (sweep, expected) = (heap.sweep([]), Sweep { released_bytes, held_bytes })
  if sweep != expected { panic("a sweep gave {sweep}, and not {expected}") }
}

fn freed_parents() {
  for links in [1, 4, 16] {
    var heap = heaps.freed_parent(heap_bytes, links)
    check_sweep(edit heap, 0, 128)
  }

  var heap = heaps.freed_parents(heap_bytes, 8, 128)
  check_sweep(edit heap, 0, 1024)
}

fn tables() {
  for count in [1100, 2000] {
    var heap = heaps.stale_table(heap_bytes, count, 16, i => i % count)
    check_sweep(edit heap, 0, 16 * count)
  }
}

// Every word points at a parent, except that the very last points at the block after it.
fn parents_neighbors() {
  var heap = heaps.new_heap(heap_bytes), last: Address = 0
  (parent, a, b) = (heap.allocate(128, []), heap.allocate(16, []), heap.allocate(16, []))
  for _ in 0..2_097_151 { last = heaps.add_record(edit heap, 16, () => parent) + 120 }
  heap.store(last, a + 15)
  for block in [parent, a, b] { heap.free(block) }
  check_sweep(edit heap, 16, 144)
  if heap.block_at(b) is not none { panic("the wrong block was released") }

  heap.store(last, 0)
  check_sweep(edit heap, 16, 128)
}

fn half_cleared_index() {
  var (heap, index) = heaps.uncleared_index(1_000_000, 16)
  check_sweep(edit heap, 0, 3_200_000)
  for slot in 0..1_000_000 by 10 { heap.store(index + u64(8 * slot), 0) }
  check_sweep(edit heap, 1_600_000, 1_600_000)
}

fn no_pointers() {
  var heap = heaps.no_pointers(heap_bytes)
  freed_bytes = heap.quarantined_bytes
  check_sweep(edit heap, freed_bytes, 0)
}

fn main() {
  freed_parents()
  tables()
  parents_neighbors()
  half_cleared_index()
  no_pointers()
}
