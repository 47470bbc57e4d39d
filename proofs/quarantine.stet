// Lemmas for the claims in quarantine.stet.

part of quarantine

// Says in terms of granules whether some bytes are all in one block.
proof fn inside_means(heap: Heap, address: Address, size: Size) {
  require size > 0

  spec now = heap.layout.blocks
  spec first = (address - heap.options.base) / granule_bytes
  spec last = (address + size - 1 - heap.options.base) / granule_bytes
  spec is_joined = address >= heap.options.base
    and every at in first + 1..last + 1 { now.is_joined(at) }

  claim heap.is_inside(address, size, :live) == (is_joined and now.is_live(first))
  claim heap.is_inside(address, size, :quarantined) == (is_joined and now.in_quarantine(first))
  claim if is_joined and now.is_live(first) {
    every at in first..last + 1 { now.is_live(at) }
  }

  claim if is_joined and now.in_quarantine(first) {
    every at in first..last + 1 { now.in_quarantine(at) }
  }

  if is_joined and now.in_use(first) {
    (from, to) = (now.start_of(first), now.end_of(first))
    blocks.joins_make_a_block(now, from, to)
    block = Block {
      address: heap.options.base + u64(from * granule_bytes),
      size: (to - from) * granule_bytes,
      state: if now.is_live(first) { :live } else { :quarantined },
    }

    prove heap.has(block) and block.covers(address, size)
  }
}

// No two blocks overlap.
pub proof fn blocks_are_apart(heap: Heap, a: Block, b: Block) {
  require heap.has(a), heap.has(b)
  claim a == b or a.is_apart_from(b.address, b.size)
}

proof fn only_one_is_freed(before: Heap, now: Heap, freed: Block) {
  spec from = (freed.address - before.options.base) / granule_bytes

  require now.options == before.options, before.has(freed)
  require now.layout.blocks.has_freed(before.layout.blocks, from, from + freed.size / granule_bytes)

  claim now.has_quarantined(before, freed)
}

// The marker has noted only stale words, and one in each block that has any.
spec fn has_noted_all(marker: Marker, heap: Heap, roots: [u64]) -> Bool {
  (now, base) = (heap.layout.blocks, heap.options.base)
  every position: Size {
    every target: Size {
      if scan.is_stale_link(heap.memory, now, base, position, target)
          or scan.is_stale_root(roots, now, base, position, target) {
        scan.knows_block(marker, now, target / granule_bytes)
      } else {
        not marker.noted.has((position, target))
      }
    }
  }
}

proof fn marks_are_quarantined(marker: Marker, heap: Heap, roots: [u64]) {
  require has_noted_all(marker, heap, roots)
  claim every at: Int {
    if marker.marks.has(at) { heap.layout.blocks.in_quarantine(at) }
  }

  prove every pair in marker.noted { heap.layout.blocks.in_quarantine(pair.1 / granule_bytes) } by {
    prove marker.noted.has((pair.0, pair.1))
  }
}

proof fn known_is_marked(marker: Marker, now: blocks.Blocks, from: Int, to: Int, at: Size) {
  require now.is_block(from, to), from <= at < to, scan.knows_block(marker, now, at)
  claim marker.marks.has_any(from, to)
}

// A quarantined block has a mark just if something points at it.
proof fn marked_means(marker: Marker, heap: Heap, roots: [u64], block: Block) {
  spec base = heap.options.base
  spec now = heap.layout.blocks
  spec from = (block.address - base) / granule_bytes
  spec to = (block.address - base + block.size) / granule_bytes

  require has_noted_all(marker, heap, roots), heap.has(block), block.state == :quarantined

  claim marker.marks.has_any(from, to) == heap.is_pointed_at(block, roots)

  prove every address: Address {
    if address % 8 == 0 {
      heap.is_inside(address, 8, :live)
        == (address >= base and now.is_live((address - base) / granule_bytes))
    }
  } by {
    inside_means(heap, address, 8)
  }

  prove every index, root in roots {
    if block.covers(root, 1) { marker.marks.has_any(from, to) }
  } by {
    prove scan.is_stale_root(roots, now, base, index, Size(root - base))
  }

  prove every address: Address {
    if address % 8 == 0
        and heap.is_inside(address, 8, :live)
        and block.covers(heap.word_at(address), 1) {
      marker.marks.has_any(from, to)
    }
  } by {
    target = Size(heap.word_at(address) - base)
    prove scan.is_stale_link(heap.memory, now, base, Size(address - base), target)
    known_is_marked(marker, now, from, to, target / granule_bytes)
  }

  prove every pair in marker.noted {
    if from <= pair.1 / granule_bytes < to { heap.is_pointed_at(block, roots) }
  } by {
    prove marker.noted.has((pair.0, pair.1)) and block.covers(base + pair.1, 1)
  }
}

proof fn marked_blocks_stay(marker: Marker, before: Heap, now: Heap, roots: [u64]) {
  spec (earlier, later) = (before.layout.blocks, now.layout.blocks)

  require has_noted_all(marker, before, roots), now.options == before.options
  require identical(later.live, earlier.live)
  require later.is_part_of(earlier), later.has_swept(earlier, marker.marks, earlier.top)

  claim every block: Block { now.has(block) == before.must_keep(block, roots) }

  prove every block: Block { now.has(block) == before.must_keep(block, roots) } by {
    from = (block.address - before.options.base) / granule_bytes
    to = (block.address - before.options.base + block.size) / granule_bytes
    blocks.sweeping_keeps_blocks(earlier, later, marker.marks, from, to)
    if before.has(block) and block.state == :quarantined {
      marked_means(marker, before, roots, block)
    }
  }
}

// What `allocate` claims of the blocks when it succeeds.
spec fn Heap.has_allocated(self, before: Heap, roots: [u64], from: Size, granules: Size) -> Bool {
  (address, size) = (@options.base + from * granule_bytes, granules * granule_bytes)
  from + granules <= @layout.capacity
    and @has(Block { address: u64(address), size, state: :live })
    and @is_zero(u64(address), size)
    and every block: Block {
      (not before.must_keep(block, roots) or (@has(block) and block.is_apart_from(address, size)))
        and (not @has(block) or before.has(block) or block.address == address)
    }
}

// The holes make no difference to what must be kept.
proof fn same_blocks(a: Heap, b: Heap, roots: [u64]) {
  require identical(a.layout.blocks, b.layout.blocks),
    identical(a.memory, b.memory),
    a.options == b.options
  claim every block: Block {
    a.has(block) == b.has(block) and a.must_keep(block, roots) == b.must_keep(block, roots)
  }
}

proof fn adding_counts(before: Layout, now: Layout, from: Size, granules: Size) {
  spec (earlier, later, end) = (before.blocks, now.blocks, now.capacity)

  require from + granules <= end
  require earlier.is_free(from, from + granules), later.has_added(earlier, from, from + granules)

  claim later.count_live(end) == earlier.count_live(end) + granules
  claim later.count_quarantined(end) == earlier.count_quarantined(end)

  blocks.adding_counts(earlier, later, from, from + granules, end)
}

proof fn one_is_added(before: Heap, now: Heap, from: Size, granules: Size) {
  spec address = before.options.base + from * granule_bytes
  spec size = granules * granule_bytes
  spec (earlier, later) = (before.layout.blocks, now.layout.blocks)

  require granules > 0, from + granules <= later.top, now.options == before.options
  require earlier.is_free(from, from + granules), later.has_added(earlier, from, from + granules)
  require now.memory.starts_with(before.memory)
  require every offset in before.memory.size..now.memory.size { now.memory[offset] == 0 }

  claim now.has(Block { address: u64(address), size, state: :live })
    and now.is_zero(u64(address), size)
  claim every block: Block {
    if before.has(block) { now.has(block) and block.is_apart_from(address, size) }
  }

  claim every block: Block {
    if now.has(block) { before.has(block) or block.address == address }
  }
}

proof fn room_means(heap: Heap, from: Size, granules: Size) {
  require granules > 0,
    from + granules <= heap.layout.capacity,
    heap.layout.blocks.is_free(from, from + granules)
  claim heap.has_room(granules * granule_bytes)

  address = u64(heap.options.base + from * granule_bytes)
  prove every block: Block {
    not heap.has(block) or block.is_apart_from(address, granules * granule_bytes)
  }
}

proof fn no_room_means(heap: Heap, granules: Size) {
  spec base = heap.options.base
  spec size = granules * granule_bytes

  require not heap.layout.has_room(granules)

  claim not heap.has_room(size)

  prove every address: Address {
    if address % granule_bytes == 0
        and base <= address <= base + heap.layout.capacity * granule_bytes - size {
      any block: Block { heap.has(block) and not block.is_apart_from(address, size) }
    }
  } by {
    from = (address - base) / granule_bytes
    prove not heap.layout.blocks.is_free(from, from + granules)
    prove every at in from..from + granules {
      if heap.layout.blocks.in_use(at) {
        any block: Block { heap.has(block) and not block.is_apart_from(address, size) }
      }
    } by {
      inside_means(heap, u64(base + at * granule_bytes), 1)
    }
  }
}
