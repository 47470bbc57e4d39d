// Terms and lemmas for the claims in layout.stet.

part of layout

spec fn is_all_below(holes: Holes, size: Int) -> Bool {
  every hole: Hole { holes.copies(hole) == 0 or hole.size < size }
}

spec fn has_cut(holes: Holes, blocks: Blocks, end: Int, from: Int, size: Int) -> Bool {
  any used: Hole {
    used.from == from and lists_gaps_but(holes, blocks, end, used, size)
  }
}

// A block at the front of a gap leaves the rest of that gap, and all the others.
proof fn gap_is_used(before: Blocks, now: Blocks, holes: Holes, end: Int, from: Size, size: Size) {
  require size > 0, now.top == before.top, now.has_added(before, from, from + size)
  require end == 0 or end == before.top or before.in_use(end)
  require has_cut(holes, before, end, from, size)
  claim lists_gaps(holes, now, end)

  prove every used: Hole {
    if used.from == from and lists_gaps_but(holes, before, end, used, size) {
      lists_gaps(holes, now, end)
    }
  }
}

// Any free granules before the last block are in a gap that's at least as long.
proof fn no_gap_fits(blocks: Blocks, holes: Holes, capacity: Size, size: Size) {
  require size > 0, blocks.top == 0 or blocks.in_use(blocks.top - 1)
  require lists_gaps(holes, blocks, blocks.top), is_all_below(holes, size)
  claim every from in 0..blocks.top { not blocks.is_free(from, from + size) }

  prove every from in 0..blocks.top { not blocks.is_free(from, from + size) } by {
    (start, end) = (gap_start(blocks, from), gap_end(blocks, from))
    prove holes.copies(Hole { from: start, size: end - start }) == 1
  }
}

spec fn gap_start(blocks: Blocks, at: Int) -> Int {
  require 0 <= at
  claim 0 <= result <= at
    and blocks.is_free(result, at)
    and (result == 0 or blocks.in_use(result - 1))

  if at == 0 or blocks.in_use(at - 1) { at } else { gap_start(blocks, at - 1) }
}

spec fn gap_end(blocks: Blocks, at: Int) -> Int {
  require at <= blocks.top
  decreases blocks.top - at
  claim at <= result <= blocks.top
    and blocks.is_free(at, result)
    and (result == blocks.top or blocks.in_use(result))

  if at == blocks.top or blocks.in_use(at) { at } else { gap_end(blocks, at + 1) }
}

// The rest is about a search that began at the granule `first`, and has dealt with the edges before
// `next`. It treats the granules before `first` as used.
spec fn is_open(blocks: Blocks, first: Int, at: Int) -> Bool {
  at >= first and not blocks.in_use(at)
}

spec fn is_edge(blocks: Blocks, first: Int, at: Int) -> Bool {
  is_open(blocks, first, at) != is_open(blocks, first, at - 1)
}

spec fn has_no_edge(blocks: Blocks, first: Int, from: Int, to: Int) -> Bool {
  every at in from..to { not is_edge(blocks, first, at) }
}

spec fn has_edges(
  blocks: Blocks,
  first: Int,
  next: Int,
  index: Int,
  free: u64,
  edges: u64,
) -> Bool {
  has_no_edge(blocks, first, next, 64 * index)
    and has_bit(free, 63) == is_open(blocks, first, 64 * index + 63)
    and every at in 64 * index..64 * index + 64 {
      has_bit(edges, at - 64 * index) == (at >= next and is_edge(blocks, first, at))
    }
}

spec fn has_searched(holes: Holes, blocks: Blocks, first: Int, next: Int, start: Size?) -> Bool {
  if start is some(from) {
    first <= from < next
      and blocks.is_free(from, next)
      and (from == 0 or blocks.in_use(from - 1))
      and lists_gaps(holes, blocks, from)
  } else {
    (if next == first { first == 0 or blocks.in_use(first) } else { blocks.in_use(next - 1) })
      and lists_gaps(holes, blocks, next)
  }
}

proof fn edge_bits(free: u64, carry: u64) {
  require carry <= 1
  claim every k in 0..64 {
    has_bit(free ^ ((free <<% 1) | carry), k)
      == (has_bit(free, k) != if k == 0 { carry == 1 } else { has_bit(free, k - 1) })
  }
}

proof fn lowest_bit(word: u64) {
  require word != 0
  claim word.trailing_zeros() < 64 and has_bit(word, word.trailing_zeros())
  claim every k in 0..64 { k >= word.trailing_zeros() or not has_bit(word, k) }
  claim every k in 0..64 {
    has_bit(word & (word - 1), k) == (has_bit(word, k) and k != word.trailing_zeros())
  }
}

proof fn edge_is_next(blocks: Blocks, first: Int, next: Int, index: Int, free: u64, edges: u64) {
  require edges != 0, has_edges(blocks, first, next, index, free, edges)

  spec edge = 64 * index + edges.trailing_zeros()

  claim next <= edge < 64 * index + 64
    and is_edge(blocks, first, edge)
    and has_no_edge(blocks, first, next, edge)
  claim has_edges(blocks, first, edge + 1, index, free, edges & (edges - 1))

  lowest_bit(edges)
}

proof fn stays_level(blocks: Blocks, first: Int, from: Int, to: Int) {
  require has_no_edge(blocks, first, from, to)
  claim every at in from..to {
    is_open(blocks, first, at) == is_open(blocks, first, from - 1)
  }
}

proof fn gap_starts(holes: Holes, blocks: Blocks, first: Size, next: Int, edge: Size) {
  require first <= next <= edge, has_searched(holes, blocks, first, next, none)
  require has_no_edge(blocks, first, next, edge), is_edge(blocks, first, edge)
  claim has_searched(holes, blocks, first, edge + 1, edge)

  stays_level(blocks, first, next, edge)
}

proof fn gap_ends(holes: Holes, blocks: Blocks, first: Size, next: Int, from: Size, edge: Size) {
  require next <= edge, has_searched(holes, blocks, first, next, from)
  require has_no_edge(blocks, first, next, edge), is_edge(blocks, first, edge)
  claim is_gap(blocks, from, edge)
  claim every hole: Hole {
    if from <= hole.from <= edge and is_gap(blocks, hole.from, hole.from + hole.size) {
      hole.from == from and hole.size == edge - from
    }
  }

  stays_level(blocks, first, next, edge)
}

// These granules are free, end by `end`, and are in no hole.
spec fn is_unlisted(holes: Holes, blocks: Blocks, end: Int, from: Int, size: Int) -> Bool {
  from + size <= end
    and blocks.is_free(from, from + size)
    and every hole: Hole { holes.copies(hole) == 0 or hole.is_apart_from(from, size) }
}

proof fn cut_is_free(before: Holes, now: Holes, blocks: Blocks, end: Int, from: Size, size: Size) {
  require size > 0, lists_only_free(before, blocks, end)
  require any used: Hole { used.from == from and now.is_cut_from(before, used, size) }
  claim lists_only_free(now, blocks, end) and is_unlisted(now, blocks, end, from, size)
}

// This much of `has_searched` holds even if the search is outdated.
spec fn has_passed(holes: Holes, blocks: Blocks, first: Int, next: Int, start: Size?) -> Bool {
  first <= next
    and if start is some(from) {
      first <= from < next
        and blocks.is_free(from, next)
        and lists_only_free(holes, blocks, min(from, blocks.top))
    } else {
      not is_open(blocks, first, next - 1) and lists_only_free(holes, blocks, min(next, blocks.top))
    }
}

proof fn released_counts(
  before: Blocks,
  now: Blocks,
  from: Size,
  to: Size,
  kept: Bitmap,
  capacity: Size,
) {
  spec count = kept.clear_before(to) - kept.clear_before(from)

  require from <= to, now.has_released(before, from, to, kept), now.top <= before.top <= capacity
  require every at in from..to { kept.is_set(at) or before.in_quarantine(at) }

  claim count == before.count_quarantined(capacity) - now.count_quarantined(capacity)
  claim if count <= 0 { now.is_like(before) }

  blocks.releasing_counts(before, now, from, to, kept, max(to, capacity))
  blocks.count_over(before, capacity, max(to, capacity), max(to, capacity))
  blocks.count_over(now, capacity, max(to, capacity), max(to, capacity))
  bitmap.none_is_clear(kept, from, to)
}
