// Lemmas for the claims in quarantine.stet.

part of quarantine

// Says in terms of granules whether some bytes are all in one block.
proof fn inside_means(heap: Heap, address: Address, size: Size) {
  require size > 0

  spec now = heap.layout.blocks
  spec first = (address - heap.options.base) / granule_bytes
  spec last = (address + size - 1 - heap.options.base) / granule_bytes
  spec is_joined = address >= heap.options.base
    and every at in first + 1..last + 1 { now.is_joined(at) }

  claim heap.is_inside(address, size, :live) == (is_joined and now.is_live(first))
  claim heap.is_inside(address, size, :quarantined) == (is_joined and now.in_quarantine(first))
  claim if is_joined and now.is_live(first) {
    every at in first..last + 1 { now.is_live(at) }
  }

  claim if is_joined and now.in_quarantine(first) {
    every at in first..last + 1 { now.in_quarantine(at) }
  }

  if is_joined and now.in_use(first) {
    (from, to) = (now.start_of(first), now.end_of(first))
    blocks.joins_make_a_block(now, from, to)
    prove last < to
    block = Block {
      address: heap.options.base + u64(from * granule_bytes),
      size: (to - from) * granule_bytes,
      state: if now.is_live(first) { :live } else { :quarantined },
    }

    prove heap.has(block) and block.covers(address, size)
  }

  prove every block: Block {
    if heap.has(block) and block.covers(address, size) {
      is_joined and now.in_use(first) and now.is_live(first) == (block.state == :live)
    }
  }
}

// No two blocks overlap.
pub proof fn blocks_are_apart(heap: Heap, a: Block, b: Block) {
  require heap.has(a), heap.has(b)
  claim a == b or a.is_apart_from(b.address, b.size)
}

proof fn only_one_is_freed(before: Heap, now: Heap, freed: Block) {
  spec from = (freed.address - before.options.base) / granule_bytes

  require now.options == before.options, before.has(freed)
  require now.layout.blocks.has_freed(before.layout.blocks, from, from + freed.size / granule_bytes)

  claim now.has_quarantined(before, freed)

  blocks.freeing_keeps_blocks(
    before.layout.blocks,
    now.layout.blocks,
    from,
    from + freed.size / granule_bytes,
  )
}

spec fn has_noted_all(marker: Marker, heap: Heap, roots: [u64]) -> Bool {
  every position: Size {
    every target: Size {
      marker.noted.has((position, target))
        == (scan.is_stale_link(heap.memory, heap.layout.blocks, heap.options.base, position, target)
          or scan.is_stale_root(roots, heap.layout.blocks, heap.options.base, position, target))
    }
  }
}

proof fn marks_are_quarantined(marker: Marker, heap: Heap, roots: [u64]) {
  require has_noted_all(marker, heap, roots)
  claim every at: Int {
    if marker.marks.has(at) { heap.layout.blocks.in_quarantine(at) }
  }

  prove every pair in marker.noted { heap.layout.blocks.in_quarantine(pair.1 / granule_bytes) } by {
    prove marker.noted.has((pair.0, pair.1))
  }
}
