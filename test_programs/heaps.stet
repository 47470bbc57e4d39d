// The heaps whose sweeps are timed and checked. Each has room to spare, and no sweep falls due.

import quarantine { Address, Heap, Options }
import random

pub const record_bytes = 128

pub fn new_heap(bytes: Size) -> Heap { Heap.new(2 * bytes, Options { min_batch_bytes: 2 * bytes }) }

// Adds a record whose first `links` words are what `target` returns.
pub fn add_record(edit heap: Heap, links: Size, target: fn() -> Address) -> ignorable Address {
  record = heap.allocate(record_bytes, [])
  for k in 0..links { heap.store(record + u64(8 * k), target()) }
  record
}

// Each record of 16 words has `links` of them that point at the same freed block.
pub fn freed_parent(bytes: Size, links: Size) -> Heap {
  var heap = new_heap(bytes)
  parent = heap.allocate(record_bytes, [])
  while heap.live_bytes < bytes { add_record(edit heap, links, () => parent) }
  heap.free(parent)
  heap
}

// Freed parents are spread evenly among the records, and every word of a record points at a drawn
// byte of one. It's a drawn parent, or else each in turn has a `run` of that many records.
pub fn freed_parents(bytes: Size, count: Size, parent_bytes: Size, run: Size? = none) -> Heap {
  var heap = new_heap(bytes), rng = random.new(1)
  var parents = List<Address>(), records = List<Address>()
  for i in 1..=count {
    parents.push(heap.allocate(parent_bytes, []))
    while heap.live_bytes < bytes * i / count { records.push(heap.allocate(record_bytes, [])) }
  }

  for i, record in records {
    for offset in 0..record_bytes by 8 {
      parent = parents[if run is some(size) { i / size % count } else { rng.below(count) }]
      heap.store(record + u64(offset), parent + u64(rng.below(parent_bytes)))
    }
  }

  for parent in parents { heap.free(parent) }
  heap
}

// An index points at every record, in no order, and those in every fifth slot have been freed. This
// returns the index's address too.
pub fn uncleared_index(count: Size, size: Size) -> (Heap, Address) {
  var heap = new_heap(count * (size + 8)), rng = random.new(1), records = List<Address>()
  index = heap.allocate(8 * count, [])
  for _ in 0..count { records.push(heap.allocate(size, [])) }

  rng.shuffle(edit records)
  for i, record in records {
    heap.store(index + u64(8 * i), record)
    if i % 5 == 0 { heap.free(record) }
  }

  (heap, index)
}

// The blocks have 32 to 224 bytes and no pointers, and a random fifth of them has been freed.
pub fn no_pointers(bytes: Size) -> Heap {
  var heap = new_heap(bytes), rng = random.new(1)
  while heap.live_bytes + heap.quarantined_bytes < bytes {
    block = heap.allocate(32 + 16 * rng.below(13), [])
    if rng.below(5) == 0 { heap.free(block) }
  }

  heap
}

// Like freed_parent, but no word is stale. The parent is live, and lies between two freed blocks so
// that a sweep still has to look up each link.
pub fn live_parent(bytes: Size, links: Size) -> Heap {
  var heap = new_heap(bytes)
  (before, parent, after) = (heap.allocate(16, []), heap.allocate(96, []), heap.allocate(16, []))
  while heap.live_bytes < bytes - 32 { add_record(edit heap, links, () => parent) }
  heap.free(before)
  heap.free(after)
  heap
}

// Like uncleared_index, but the freed records' slots have been cleared.
pub fn cleared_index(count: Size, size: Size) -> Heap {
  var (heap, index) = uncleared_index(count, size)
  for slot in 0..count by 5 { heap.store(index + u64(8 * slot), 0) }
  heap
}

// Blocks of one size fill these bytes, and they've all been freed.
pub fn all_freed(bytes: Size, size: Size) -> Heap {
  var heap = new_heap(bytes)
  while heap.quarantined_bytes < bytes { heap.free(heap.allocate(size, [])) }
  heap
}

// The only block is a freed one, at the far end of a free stretch of these bytes.
pub fn far_block(bytes: Size) -> Heap {
  var heap = new_heap(bytes)
  (gap, far) = (heap.allocate(bytes, []), heap.allocate(16, []))
  heap.free(gap)
  heap.sweep([])
  heap.free(far)
  heap
}

// Returns the words of a table with rows of 256. One column points at a freed block of these bytes,
// and each other word at a freed block of its own. No word in the heap points at any.
pub fn freed_column(rows: Size, column: Size, bytes: Size) -> (Heap, List<Address>) {
  var heap = new_heap(max(bytes, 256 * 32 * rows))
  shared_block = heap.allocate(bytes, [])
  words = List.filled_by(256 * rows, i => if i % 256 == column {
    shared_block
  } else {
    heap.allocate(16, [])
  })

  for i, word in words {
    if word != shared_block or i == column { heap.free(word) }
  }

  (heap, words)
}

// A live table of these bytes, whose word i points into the freed block that `pick` numbers for i.
pub fn stale_table(bytes: Size, count: Size, block_bytes: Size, pick: fn(Size) -> Int) -> Heap {
  var heap = new_heap(bytes + count * block_bytes), rng = random.new(1)
  targets = List.filled_by(count, _ => heap.allocate(block_bytes, []))
  start = heap.allocate(bytes, [])
  for i in 0..bytes / 8 {
    heap.store(start + u64(8 * i), targets[pick(i)] + u64(rng.below(block_bytes)))
  }

  for target in targets { heap.free(target) }
  heap
}

// Returns words that fill these bytes, and point into up to 2,000 freed blocks in a regular order.
// The blocks' number and size, the stride among them and the length of a run are drawn.
pub fn regular_words(bytes: Size, seed: Int) -> (Heap, List<Address>) {
  var heap = new_heap(2 * bytes), rng = random.new(seed)
  (count, size) = (rng.between(100, 2000), 16 << rng.below(9))
  (stride, run) = (1 + rng.below(count), if rng.below(2) == 0 { 1 } else { 1 << rng.below(10) })
  targets = List.filled_by(count, _ => heap.allocate(size, []))
  for target in targets { heap.free(target) }
  (heap, List.filled_by(bytes / 8, i => targets[i / run * stride % count] + u64(rng.below(size))))
}

// Copies these words into a new live block.
pub fn add_table(edit heap: Heap, words: [Address]) {
  start = heap.allocate(8 * words.size, [])
  for i, word in words { heap.store(start + u64(8 * i), word) }
}
