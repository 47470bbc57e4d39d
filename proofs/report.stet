// Terms and lemmas for the claims in report.stet.

part of quarantine

// The reference stands for what the scan noted of the word at `position` in memory.
spec fn Heap.names_link(self, reference: Reference, position: Size, target: Size) -> Bool {
  reference.target == @options.base + target
    and reference.holder is :block(address, offset)
    and address == @options.base + @layout.blocks.start_of(position / granule_bytes) * granule_bytes
    and address + offset == @options.base + position
}

spec fn Heap.names_root(self, reference: Reference, index: Size, target: Size) -> Bool {
  reference.target == @options.base + target and reference.holder == :root(index)
}

proof fn link_means(heap: Heap, roots: [u64], reference: Reference) {
  spec (base, now) = (heap.options.base, heap.layout.blocks)

  claim if reference.holder is :block(address, offset) {
    (position, target) = (address + offset - base, reference.target - base)
    heap.is_stale(reference, roots)
      == (0 <= position < 1 << 56
        and 0 <= target < 1 << 56
        and scan.is_stale_link(heap.memory, now, base, Size(position), Size(target))
        and heap.names_link(reference, Size(position), Size(target)))
  }

  inside_means(heap, reference.target, 1)
  if reference.holder is :block(address, offset) {
    at = (address + offset - base) / granule_bytes

    if address + offset >= base and now.is_live(at) {
      (from, to) = (now.start_of(at), now.end_of(at))
      blocks.joins_make_a_block(now, from, to)
      block = Block {
        address: base + u64(from * granule_bytes),
        size: (to - from) * granule_bytes,
        state: :live,
      }

      prove heap.has(block)
    }
  }
}

proof fn links_are_stale(heap: Heap, roots: [u64], pairs: [(Size, Size)], links: [Reference]) {
  spec base = heap.options.base

  require every position: Size {
    every target: Size {
      pairs.has((position, target))
        == scan.is_stale_link(heap.memory, heap.layout.blocks, base, position, target)
    }
  }

  require links.size == pairs.size,
    every i in 0..pairs.size { heap.names_link(links[i], pairs[i].0, pairs[i].1) }

  claim every reference: Reference {
    links.has(reference) == (reference.holder is :block(_, _) and heap.is_stale(reference, roots))
  }

  prove every i in 0..links.size { heap.is_stale(links[i], roots) } by {
    link_means(heap, roots, links[i])
    prove pairs.has((pairs[i].0, pairs[i].1))
  }

  prove every reference: Reference {
    if reference.holder is :block(_, _) and heap.is_stale(reference, roots) { links.has(reference) }
  } by {
    link_means(heap, roots, reference)
    if reference.holder is :block(start, within) {
      prove pairs.has((Size(start + within - base), Size(reference.target - base)))
    }
  }
}

proof fn roots_are_stale(heap: Heap, roots: [u64], pairs: [(Size, Size)], found: [Reference]) {
  spec base = heap.options.base

  require every index: Size {
    every target: Size {
      pairs.has((index, target))
        == scan.is_stale_root(roots, heap.layout.blocks, base, index, target)
    }
  }

  require found.size == pairs.size,
    every i in 0..pairs.size { heap.names_root(found[i], pairs[i].0, pairs[i].1) }

  claim every reference: Reference {
    found.has(reference) == (reference.holder is :root(_) and heap.is_stale(reference, roots))
  }

  prove every i in 0..found.size { heap.is_stale(found[i], roots) } by {
    inside_means(heap, found[i].target, 1)
  }

  prove every reference: Reference {
    if reference.holder is :root(_) and heap.is_stale(reference, roots) { found.has(reference) }
  } by {
    if reference.holder is :root(index) { prove pairs.has((index, Size(reference.target - base))) }
  }
}
