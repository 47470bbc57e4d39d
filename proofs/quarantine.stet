// Lemmas for the claims in quarantine.stet.

part of quarantine

// Says in terms of granules whether some bytes are all in one block.
proof fn inside_means(heap: Heap, address: Address, size: Size) {
  require size > 0

  spec now = heap.layout.blocks
  spec first = (address - heap.options.base) / granule_bytes
  spec last = (address + size - 1 - heap.options.base) / granule_bytes
  spec is_joined = address >= heap.options.base
    and every at in first + 1..last + 1 { now.is_joined(at) }

  claim heap.is_inside(address, size, :live) == (is_joined and now.is_live(first))
  claim heap.is_inside(address, size, :quarantined) == (is_joined and now.in_quarantine(first))
  claim if is_joined and now.is_live(first) {
    every at in first..last + 1 { now.is_live(at) }
  }

  claim if is_joined and now.in_quarantine(first) {
    every at in first..last + 1 { now.in_quarantine(at) }
  }

  if is_joined and now.in_use(first) {
    (from, to) = (now.start_of(first), now.end_of(first))
    blocks.joins_make_a_block(now, from, to)
    block = Block {
      address: heap.options.base + u64(from * granule_bytes),
      size: (to - from) * granule_bytes,
      state: if now.is_live(first) { :live } else { :quarantined },
    }

    prove heap.has(block) and block.covers(address, size)
  }
}

// No two blocks overlap.
pub proof fn blocks_are_apart(heap: Heap, a: Block, b: Block) {
  require heap.has(a), heap.has(b)
  claim a == b or a.is_apart_from(b.address, b.size)
}

proof fn only_one_is_freed(before: Heap, now: Heap, freed: Block) {
  spec from = (freed.address - before.options.base) / granule_bytes

  require now.options == before.options, before.has(freed)
  require now.layout.blocks.has_freed(before.layout.blocks, from, from + freed.size / granule_bytes)

  claim now.has_quarantined(before, freed)
}

proof fn only_one_is_split(before: Heap, now: Heap, whole: Block, size: Size) {
  spec base = before.options.base
  spec (earlier, later) = (before.layout.blocks, now.layout.blocks)
  spec first = (whole.address - base) / granule_bytes
  spec (cut, end) = (first + size / granule_bytes, first + whole.size / granule_bytes)

  require now.options == before.options, before.has(whole), whole.state == :live
  require 0 < size < whole.size, size % granule_bytes == 0, later.has_split(earlier, cut)

  claim now.has_cut(before, whole, size, :live)
  claim now.has(Block { address: u64(whole.address + size), size: whole.size - size, state: :live })

  blocks.splitting_keeps_blocks(earlier, later, first, cut, end)
}

// `parted` is the heap once the block was split, and before its second part was freed.
proof fn rest_is_freed(before: Heap, parted: Heap, now: Heap, whole: Block, size: Size) {
  require before.has(whole), whole.state == :live, 0 < size < whole.size
  require parted.has_cut(before, whole, size, :live)

  spec rest = Block { address: u64(whole.address + size), size: whole.size - size, state: :live }

  require now.has_quarantined(parted, rest)

  claim now.has_cut(before, whole, size, :quarantined)
}

// The marker has noted only stale words, and one in each block that has any.
spec fn has_noted_all(marker: Marker, heap: Heap, roots: [u64]) -> Bool {
  (now, base) = (heap.layout.blocks, heap.options.base)
  every position: Size {
    every target: Size {
      if scan.is_stale_link(heap.memory, now, base, position, target)
          or scan.is_stale_root(roots, now, base, position, target) {
        scan.knows_block(marker, now, target / granule_bytes)
      } else {
        not marker.noted.has(position, target)
      }
    }
  }
}

proof fn marks_are_quarantined(marker: Marker, heap: Heap, roots: [u64]) {
  require has_noted_all(marker, heap, roots)
  claim every at: Int {
    if marker.marks.has(at) { heap.layout.blocks.in_quarantine(at) }
  }

  prove every word in marker.noted.words {
    heap.layout.blocks.in_quarantine(word.target / granule_bytes)
  } by {
    prove marker.noted.has(word.position, word.target)
  }
}

proof fn known_is_marked(marker: Marker, now: blocks.Blocks, from: Int, to: Int, at: Size) {
  require now.is_block(from, to), from <= at < to, scan.knows_block(marker, now, at)
  claim marker.marks.has_any(from, to)
}

// A quarantined block has a mark just if something points at it.
proof fn marked_means(marker: Marker, heap: Heap, roots: [u64], block: Block) {
  spec base = heap.options.base
  spec now = heap.layout.blocks
  spec from = (block.address - base) / granule_bytes
  spec to = (block.address - base + block.size) / granule_bytes

  require has_noted_all(marker, heap, roots), heap.has(block), block.state == :quarantined

  claim marker.marks.has_any(from, to) == heap.is_pointed_at(block, roots)

  prove every address: Address {
    if address % 8 == 0 {
      heap.is_inside(address, 8, :live)
        == (address >= base and now.is_live((address - base) / granule_bytes))
    }
  } by {
    inside_means(heap, address, 8)
  }

  prove every index, root in roots {
    if block.covers(root, 1) { marker.marks.has_any(from, to) }
  } by {
    prove scan.is_stale_root(roots, now, base, index, Size(root - base))
  }

  prove every address: Address {
    if address % 8 == 0
        and heap.is_inside(address, 8, :live)
        and block.covers(heap.word_at(address), 1) {
      marker.marks.has_any(from, to)
    }
  } by {
    target = Size(heap.word_at(address) - base)
    prove scan.is_stale_link(heap.memory, now, base, Size(address - base), target)
    known_is_marked(marker, now, from, to, target / granule_bytes)
  }

  prove every word in marker.noted.words {
    if from <= word.target / granule_bytes < to { heap.is_pointed_at(block, roots) }
  } by {
    prove marker.noted.has(word.position, word.target) and block.covers(base + word.target, 1)
  }
}

proof fn marked_blocks_stay(marker: Marker, before: Heap, now: Heap, roots: [u64]) {
  spec (earlier, later) = (before.layout.blocks, now.layout.blocks)

  require has_noted_all(marker, before, roots), now.options == before.options
  require identical(later.live, earlier.live)
  require later.is_part_of(earlier), later.has_swept(earlier, marker.marks, earlier.top)

  claim every block: Block { now.has(block) == before.must_keep(block, roots) }

  prove every block: Block { now.has(block) == before.must_keep(block, roots) } by {
    from = (block.address - before.options.base) / granule_bytes
    to = (block.address - before.options.base + block.size) / granule_bytes
    blocks.sweeping_keeps_blocks(earlier, later, marker.marks, from, to)
    if before.has(block) and block.state == :quarantined {
      marked_means(marker, before, roots, block)
    }
  }
}

// These are the blocks of `before`, and a live one of zeros that overlaps none of them.
spec fn Heap.has_added(self, before: Heap, address: Address, size: Size) -> Bool {
  @has(Block { address, size, state: :live }) and @is_zero(address, size) and every block: Block {
    if before.has(block) {
      @has(block) and block.is_apart_from(address, size)
    } else {
      not @has(block) or block.address == address
    }
  }
}

// The holes make no difference to what must be kept.
proof fn same_blocks(a: Heap, b: Heap, roots: [u64]) {
  require identical(a.layout.blocks, b.layout.blocks),
    identical(a.memory, b.memory),
    a.options == b.options
  claim every block: Block {
    a.has(block) == b.has(block) and a.must_keep(block, roots) == b.must_keep(block, roots)
  }
}

proof fn adding_counts(before: Layout, now: Layout, from: Size, granules: Size) {
  spec (earlier, later, end) = (before.blocks, now.blocks, now.capacity)

  require from + granules <= end
  require earlier.is_free(from, from + granules), later.has_added(earlier, from, from + granules)

  claim later.count_live(end) == earlier.count_live(end) + granules
  claim later.count_quarantined(end) == earlier.count_quarantined(end)

  blocks.adding_counts(earlier, later, from, from + granules, end)
}

proof fn one_is_added(before: Heap, now: Heap, from: Size, granules: Size) {
  spec address = before.options.base + from * granule_bytes
  spec size = granules * granule_bytes
  spec (earlier, later) = (before.layout.blocks, now.layout.blocks)

  require granules > 0, from + granules <= later.top, now.options == before.options
  require earlier.is_free(from, from + granules), later.has_added(earlier, from, from + granules)
  require now.memory.starts_with(before.memory)
  require every offset in before.memory.size..now.memory.size { now.memory[offset] == 0 }

  claim now.has(Block { address: u64(address), size, state: :live })
    and now.is_zero(u64(address), size)
  claim every block: Block {
    if before.has(block) { now.has(block) and block.is_apart_from(address, size) }
  }

  claim every block: Block {
    if now.has(block) { before.has(block) or block.address == address }
  }
}

proof fn room_means(heap: Heap, from: Size, granules: Size) {
  require granules > 0,
    from + granules <= heap.layout.capacity,
    heap.layout.blocks.is_free(from, from + granules)
  claim heap.has_room(granules * granule_bytes)

  address = u64(heap.options.base + from * granule_bytes)
  prove every block: Block {
    not heap.has(block) or block.is_apart_from(address, granules * granule_bytes)
  }
}

proof fn no_room_means(heap: Heap, granules: Size) {
  spec base = heap.options.base
  spec size = granules * granule_bytes

  require not heap.layout.has_room(granules)

  claim not heap.has_room(size)

  prove every address: Address {
    if address % granule_bytes == 0
        and base <= address <= base + heap.layout.capacity * granule_bytes - size {
      any block: Block { heap.has(block) and not block.is_apart_from(address, size) }
    }
  } by {
    from = (address - base) / granule_bytes
    prove not heap.layout.blocks.is_free(from, from + granules)
    prove every at in from..from + granules {
      if heap.layout.blocks.in_use(at) {
        any block: Block { heap.has(block) and not block.is_apart_from(address, size) }
      }
    } by {
      inside_means(heap, u64(base + at * granule_bytes), 1)
    }
  }
}

// Says in terms of granules whether a block is pointed at.
proof fn pointed_at_means(heap: Heap, roots: [u64], block: Block) {
  spec base = heap.options.base
  spec from = (block.address - base) / granule_bytes
  spec to = from + block.size / granule_bytes

  require heap.has(block)

  claim heap.is_pointed_at(block, roots) == steps.is_pointed_at(heap.memory, base, roots, from, to)

  prove every word: u64 {
    block.covers(word, 1) == steps.points_into(word, base, from, to)
  }

  prove every offset: Size {
    if steps.is_word(heap.memory, offset) and block.covers(heap.memory.load_le64(offset), 1) {
      heap.is_pointed_at(block, roots)
    }
  } by {
    address = u64(base + offset)
    inside_means(heap, address, 8)
  }
}

// `first` and `last` are the sweep before and after the step.
proof fn step_is_right(
  before: Heap,
  now: Heap,
  first: SteppedSweep,
  last: SteppedSweep,
  roots: [u64],
) {
  spec earlier = before.layout.blocks
  spec later = now.layout.blocks
  spec base = before.options.base

  require now.options == before.options,
    later.has_lost_only_quarantined(earlier),
    last.narrows(first)
  require if before.stepped is some(sweep) {
    identical(sweep, first)
  } else {
    first.is_new_for(earlier)
  }

  require if now.stepped is some(sweep) {
    identical(sweep, last)
  } else {
    every at: Int { not last.is_suspect(at) }
  }

  require steps.has_released_only_unmentioned(first, earlier, later, before.memory, base, roots)
  require steps.has_spared_only_mentioned(first, last, earlier, later, before.memory, base, roots)

  claim every block: Block {
    (now.has(block) or not before.must_keep(block, roots))
      and (before.has(block) or not now.has(block))
      and if before.is_up_for_release(block) {
        before.is_pointed_at(block, roots) or not now.has(block) or now.is_suspect(block)
      } else {
        not now.is_suspect(block) and (now.has(block) or not before.has(block))
      }
  } by {
    from = (block.address - base) / granule_bytes
    to = from + block.size / granule_bytes
    blocks.losing_keeps_blocks(earlier, later, from, to)
    if before.has(block) {
      pointed_at_means(before, roots, block)
      steps.block_is_judged(
        first,
        last,
        earlier,
        later,
        before.memory,
        base,
        roots,
        Size(from),
        Size(to),
      )
    }
  }
}

// A step changes neither what must be kept, nor the room that there was.
proof fn stepping_keeps(before: Heap, now: Heap, roots: [u64], size: Int) {
  require now.options == before.options,
    now.memory == before.memory,
    now.layout.capacity == before.layout.capacity
  require every block: Block {
    (now.has(block) or not before.must_keep(block, roots))
      and (before.has(block) or not now.has(block))
  }

  claim now.has_room(size) or not before.has_room(size)
  claim every block: Block {
    now.must_keep(block, roots) == before.must_keep(block, roots)
  } by {
    if now.has(block) { pointed_at_means(before, roots, block) }
  }
}

// The heap's own claims don't hold until these four lemmas have been used, so they take its parts.
proof fn adding_keeps_sweep(
  before: SteppedSweep?,
  earlier: Layout,
  old_memory: [u8],
  now: SteppedSweep?,
  later: Layout,
  memory: [u8],
  base: u64,
  from: Size,
  granules: Size,
) {
  require granules > 0, from + granules <= later.blocks.top, base > 0
  require earlier.blocks.is_free(from, from + granules),
    later.blocks.has_added(earlier.blocks, from, from + granules)
  require old_memory.size % 8 == 0,
    memory.starts_with(old_memory),
    every offset in old_memory.size..memory.size { memory[offset] == 0 }
  require if before is some(first) and now is some(last) {
    first.fits(earlier.blocks)
      and first.has_seen(old_memory, base)
      and last.has_noted_block(first, from + granules)
  }

  claim if before is some(first) and now is some(last) {
    last.fits(later.blocks)
      and last.has_seen(memory, base)
      and last.count_spared(later.blocks, later.capacity)
        >= first.count_spared(earlier.blocks, later.capacity)
  }

  if before is some(first) and now is some(last) {
    steps.adding_fits(first, earlier.blocks, last, later.blocks, from, from + granules)
    steps.still_seen(first, old_memory, last, memory, base, 0, 0)
    steps.more_is_spared(first, earlier.blocks, last, later.blocks, 0, 0, later.capacity)
  }
}

proof fn freeing_keeps_sweep(
  before: Heap,
  now: SteppedSweep?,
  later: Layout,
  memory: [u8],
  from: Size,
  to: Size,
) {
  spec earlier = before.layout.blocks
  spec base = before.options.base

  require earlier.is_live(from),
    later.blocks.has_freed(earlier, from, to),
    to <= later.capacity,
    memory.size == before.memory.size
  require every offset, byte in memory {
    byte == if from <= offset / granule_bytes < to { 0 } else { before.memory[offset] }
  }

  require if before.stepped is some(first) and now is some(last) {
    last.has_noted_freed(first, from, to)
  }

  claim if before.stepped is some(first) and now is some(last) {
    last.fits(later.blocks)
      and last.has_seen(memory, base)
      and last.count_spared(later.blocks, later.capacity)
        >= first.count_spared(earlier, later.capacity) + to - from
      and every at: Int {
        last.is_suspect(at) == (first.is_suspect(at) and not from <= at < to)
      }
  }

  if before.stepped is some(first) and now is some(last) {
    steps.freeing_fits(first, earlier, last, later.blocks, from, to)

    steps.still_seen(
      first,
      before.memory,
      last,
      memory,
      base,
      from * granule_bytes,
      to * granule_bytes,
    )
    steps.more_is_spared(first, earlier, last, later.blocks, from, to, later.capacity)
  }
}

proof fn splitting_keeps_sweep(before: Heap, later: Layout, cut: Size) {
  spec earlier = before.layout.blocks

  require later.blocks.has_split(earlier, cut)

  claim if before.stepped is some(sweep) {
    sweep.fits(later.blocks)
      and sweep.count_spared(later.blocks, later.capacity)
        >= sweep.count_spared(earlier, later.capacity)
  }

  if before.stepped is some(sweep) {
    steps.more_is_spared(sweep, earlier, sweep, later.blocks, 0, 0, later.capacity)
  }
}

proof fn writing_keeps_sweep(before: Heap, now: SteppedSweep?, memory: [u8], from: Size, to: Size) {
  spec layout = before.layout
  spec base = before.options.base

  require memory.size == before.memory.size
  require every offset, byte in memory { from <= offset < to or byte == before.memory[offset] }
  require if before.stepped is some(first) and now is some(last) {
    last.has_only_cleared(first) and last.has_seen_between(memory, base, from, to)
  }

  claim if before.stepped is some(first) and now is some(last) {
    last.fits(layout.blocks)
      and last.has_seen(memory, base)
      and last.count_spared(layout.blocks, layout.capacity)
        >= first.count_spared(layout.blocks, layout.capacity)
  }

  if before.stepped is some(first) and now is some(last) {
    steps.still_seen(first, before.memory, last, memory, base, from, to)
  }
}

// Both have the same quarantined blocks, and the same suspects if they're sweeping.
proof fn same_suspects(before: Heap, now: Heap) {
  require now.options == before.options, now.is_sweeping() == before.is_sweeping()
  require every block: Block { block.state == :live or now.has(block) == before.has(block) }
  require if before.stepped is some(first) and now.stepped is some(last) {
    last.is_level_with(first) and every at: Int { last.is_suspect(at) == first.is_suspect(at) }
  }

  claim now.keeps_sweep(before)
  claim every block: Block { now.is_suspect(block) == before.is_suspect(block) }
}

proof fn freed_is_no_suspect(before: Heap, now: Heap, freed: Block) {
  spec from = (freed.address - before.options.base) / granule_bytes
  spec to = from + freed.size / granule_bytes

  require now.options == before.options, now.is_sweeping() == before.is_sweeping()
  require before.has(freed), freed.state == :live, now.has_quarantined(before, freed)
  require if before.stepped is some(first) and now.stepped is some(last) {
    last.is_level_with(first) and every at: Int {
      last.is_suspect(at) == (first.is_suspect(at) and not from <= at < to)
    }
  }

  claim now.keeps_sweep(before)
}

proof fn only_targets_are_let_off(before: Heap, now: Heap) {
  require now.options == before.options,
    identical(now.layout, before.layout),
    now.is_sweeping() == before.is_sweeping()
  require if before.stepped is some(first) and now.stepped is some(last) {
    last.has_only_cleared(first)
      and last.has_cleared_only_targets(first, now.memory, now.options.base)
  }

  claim now.keeps_sweep(before)

  prove every block: Block {
    if before.is_suspect(block) { now.is_suspect(block) or now.is_pointed_at(block, []) }
  } by {
    pointed_at_means(now, [], block)
  }
}
