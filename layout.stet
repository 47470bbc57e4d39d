// Chooses where each new block goes. Positions and sizes here count granules.
//
// An ordinary block goes in the first of these that has room:
// 1. A hole, which is a free stretch that the search has already collected.
// 2. If it's large, a stretch ahead of the search.
// 3. The next stretch that the search comes to.
// 4. The space above the last block.
//
// A buffer, which is a block that's about to be trimmed, goes in a lane. If buffers were side by
// side, each stretch that a sweep gave back would be just too short for another. So each has free
// room behind it, and after a sweep the next goes right behind the record that's there.

part proofs/layout

import ./bitmap { Bitmap }
import ./blocks { Blocks }
import ./holes { Hole, Holes, large_bin_for, small_bins }
import ./marks { Marks }

// A lane has room for this many buffers. What's left at its end is less than one, so at least three
// quarters of it are filled.
pub const buffers_per_lane = 4

pub type Layout {
  pub readonly capacity: Size,
  // Their top is the end of the last block.
  pub readonly blocks: Blocks,
  search: Search,
}
  claim @search.reached <= @blocks.top <= @capacity
  claim @blocks.top == 0 or @blocks.in_use(@blocks.top - 1)
  claim lists_only_free(@search.holes, @blocks, @search.reached)
  claim @search.is_outdated or is_up_to_date(@search.holes, @blocks, @search.reached)

// The search for free stretches goes up the heap only as far as requests need, which keeps that
// work out of a sweep.
type Search {
  // The free stretches before `reached`, each as long as it can be.
  holes: Holes,
  reached: Size = 0,
  // For each bin of large sizes, how far `place_ahead` has looked.
  looked_to: List<Size> = [],
  // A step has released blocks since it began, or a lane was used. The holes are still free, but
  // there may be more of them, or longer ones. Searching again each time would cost too much.
  is_outdated: Bool = false,
}

// Starting again is how neighboring stretches come to be joined.
fn Search.restart(edit self) {
  claim @reached == 0 and not @is_outdated and every hole: Hole { @holes.copies(hole) == 0 }

  @holes = Holes.new()
  @reached = 0
  @looked_to.clear()
  @is_outdated = false
}

// The holes are free, end by `end`, and don't overlap.
spec fn lists_only_free(holes: Holes, blocks: Blocks, end: Int) -> Bool {
  every hole: Hole {
    if holes.copies(hole) > 0 {
      holes.copies(hole) == 1
        and hole.from < hole.from + hole.size <= end
        and blocks.is_free(hole.from, hole.from + hole.size)
        and every other: Hole {
          holes.copies(other) == 0 or other == hole or other.is_apart_from(hole.from, hole.size)
        }
    }
  }
}

// The search has missed no gap before `end`, and didn't stop partway through one.
spec fn is_up_to_date(holes: Holes, blocks: Blocks, end: Int) -> Bool {
  (end == 0 or end == blocks.top or blocks.in_use(end)) and lists_gaps(holes, blocks, end)
}

// The granules from..to are a free stretch that ends at a block, and can't be made longer.
spec fn is_gap(blocks: Blocks, from: Int, to: Int) -> Bool {
  0 <= from < to < blocks.top
    and blocks.is_free(from, to)
    and (from == 0 or blocks.in_use(from - 1))
    and blocks.in_use(to)
}

// The holes are the gaps that start before `end`, once each.
spec fn lists_gaps(holes: Holes, blocks: Blocks, end: Int) -> Bool {
  every hole: Hole {
    holes.copies(hole) == Int(hole.from < end and is_gap(blocks, hole.from, hole.from + hole.size))
  }
}

// The same, except that `size` granules were cut off the front of the gap `used`.
spec fn lists_gaps_but(holes: Holes, blocks: Blocks, end: Int, used: Hole, size: Int) -> Bool {
  used.from < end
    and used.size >= size
    and is_gap(blocks, used.from, used.from + used.size)
    and every hole: Hole {
      is_listed = hole.from < end and is_gap(blocks, hole.from, hole.from + hole.size)
      is_rest = hole.size > 0 and hole.from == used.from + size and hole.size == used.size - size
      holes.copies(hole) == Int(is_listed) - Int(hole == used) + Int(is_rest)
    }
}

// Some `size` granules in a row are free.
pub spec fn Layout.has_room(self, size: Int) -> Bool {
  any from in 0..@capacity - size + 1 { @blocks.is_free(from, from + size) }
}

// These are the blocks of `before`, and a live one of this size at `start`, whose granules were
// free. With no start, they're just the same blocks.
pub spec fn Layout.has_placed(self, before: Layout, start: Size?, size: Int) -> Bool {
  @capacity == before.capacity
    and if start is some(from) {
      from + size <= @blocks.top
        and before.blocks.is_free(from, from + size)
        and @blocks.has_added(before.blocks, from, from + size)
    } else {
      identical(@blocks, before.blocks)
    }
}

pub fn Layout.new(capacity: Size) -> Layout {
  claim result.capacity == capacity and result.blocks.top == 0

  Layout { capacity, blocks: Blocks.new(capacity), search: Search { holes: Holes.new() } }
}

// The tests' model needs this to predict a lane.
pub fn Layout.searched_to(self) -> Size { @search.reached }

// Makes a live block out of free granules, and returns where it starts. It returns none only if no
// free stretch is long enough.
pub inline fn Layout.place(edit self, size: Size) -> Size? {
  require size > 0
  claim @has_placed(old self, result, size)
  claim if result is none { not @has_room(size) }

  @try_to_place(size) else if @search.is_outdated { @place_afresh(size) } else { none }
}

fn Layout.place_afresh(edit self, size: Size) -> Size? {
  require size > 0
  claim @has_placed(old self, result, size)
  claim if result is none { not @has_room(size) }

  @search.restart()
  @try_to_place(size)
}

// Does the same, except that it may miss a stretch if the search is outdated.
inline fn Layout.try_to_place(edit self, size: Size) -> Size? {
  require size > 0
  claim @has_placed(old self, result, size) and @search.is_outdated == old @search.is_outdated
  claim if result is none { @search.is_outdated or not @has_room(size) }

  known = @search.holes.cut(size)
  proof if known is some(from) {
    cut_is_free(old @search.holes, @search.holes, @blocks, @search.reached, from, size)
  }

  if known is none and size >= small_bins and @place_ahead(size) is some(from) { return from }

  found = known else search_on(@blocks, edit @search.holes, edit @search.reached, size)
  from = found else {
    proof if not @search.is_outdated { no_gap_fits(@blocks, @search.holes, @capacity, size) }
    if size > @capacity - @blocks.top { return none }
    @blocks.raise_top(size)
    @search.reached = @blocks.top
    @blocks.top - size
  }

  @blocks.make_live(from, size)
  proof if found is not none and not @search.is_outdated {
    gap_is_used(old @blocks, @blocks, @search.holes, @search.reached, from, size)
  }

  from
}

// Puts a large block in the next stretch that fits beyond the holes, or else at the top.
//
// A search would hand every stretch that it passed to the small blocks. They'd spread over the
// whole heap, and in time leave no long stretch anywhere. This way they settle at the bottom.
fn Layout.place_ahead(edit self, size: Size) -> Size? {
  proved require size >= small_bins
  claim @has_placed(old self, result, size) and @search.is_outdated == old @search.is_outdated
  claim if result is none { identical(@search.holes, old @search.holes) }

  bin = large_bin_for(size)
  @search.looked_to.grow_to(bin + 1, 0)
  found = @blocks.first_free(max(@search.looked_to[bin], @search.reached), size)
  from = found else @blocks.top
  @search.looked_to[bin] = from
  if size > @capacity - from { return none }

  if found is none { @blocks.raise_top(size) }
  @blocks.make_live(from, size)
  from
}

// Puts a buffer in the first lane from `start` on, if there is one.
pub inline fn Layout.place_in_lane(edit self, start: Size, size: Size) -> Size? {
  require size > 0
  claim @has_placed(old self, result, size)

  from = try @first_lane(start, size)
  if from + size > @blocks.top { @blocks.raise_top(from + size - @blocks.top) }
  @blocks.make_live(from, size)
  @search.is_outdated = true
  from
}

// Returns the first place for a buffer from `start` on, beyond the holes. A free stretch that
// follows a quarantined block is taken for the rest of that block's lane.
pub fn Layout.first_lane(self, start: Size, size: Size) -> Size? {
  claim if result is some(from) {
    @search.reached <= from and from + size <= @capacity and @blocks.is_free(from, from + size)
  }

  var at = max(start, @search.reached)
  loop {
    decreases max(@blocks.top - at, 0)
    invariant at >= @search.reached

    from = @blocks.first_free(at, size) else @blocks.top
    is_behind_buffer = from > 0 and @blocks.is_quarantined(from - 1)
    end = from + size * if is_behind_buffer { buffers_per_lane } else { 1 }
    at = bitmap.first_set(from, min(end, @blocks.top), i => @blocks.used_word(i)) else {
      return if end <= @capacity { end - size } else { none }
    }
  }
}

// Does what `place` would if a small hole that fits is already known, and otherwise returns none.
pub inline fn Layout.place_in_small_hole(edit self, size: Size) -> Size? {
  require size > 0
  claim @has_placed(old self, result, size) and @blocks.top == old @blocks.top

  from = try @search.holes.cut_small(size)
  @blocks.make_live(from, size)
  proof if not @search.is_outdated {
    gap_is_used(old @blocks, @blocks, @search.holes, @search.reached, from, size)
  }

  from
}

// Carries on the search for free stretches until one fits, and keeps the rest for later requests.
inline fn search_on(blocks: Blocks, edit holes: Holes, edit reached: Size, size: Size) -> Size? {
  spec first = old reached
  spec is_exact = is_up_to_date(old holes, blocks, first)

  proved require size > 0 and reached <= blocks.top
  proved require lists_only_free(holes, blocks, reached) and is_all_below(holes, size)
  claim lists_only_free(holes, blocks, reached)
  claim if result is some(from) {
    blocks.in_use(reached) and is_unlisted(holes, blocks, reached, from, size)
  } else {
    reached == blocks.top and is_all_below(holes, size)
  }

  claim if is_exact {
    if result is some(from) {
      has_cut(holes, blocks, reached, from, size)
    } else {
      lists_gaps(holes, blocks, reached)
    }
  }

  if reached >= blocks.top { return none }

  // A bit of `edges` is set where a free stretch starts or ends, and the two take turns.
  var index = reached >> 6, free = ~blocks.used_word(index) & bitmap.bits_from(reached)
  var edges = free ^ (free <<% 1), start: Size? = none
  spec var next: Int = first
  loop {
    decreases blocks.top + 64 - next

    // The holes are the gaps before `start`, or before `next` if no stretch is under way.
    invariant if is_exact { has_searched(holes, blocks, first, next, start) }
    invariant has_passed(holes, blocks, first, next, start)
    invariant has_edges(blocks, first, next, index, free, edges)

    while edges == 0 {
      invariant first <= next <= 64 * index + 64 and first / 64 <= index and 64 * index < blocks.top
      invariant has_edges(blocks, first, next, index, free, edges)

      prove has_no_edge(blocks, first, next, 64 * index + 64)
      index += 1
      if index * 64 >= blocks.top {
        reached = blocks.top
        return none
      }

      carry = free >> 63
      prove (carry == 1) == is_open(blocks, first, 64 * index - 1)
      free = ~blocks.used_word(index)
      edges = free ^ ((free <<% 1) | carry)
      proof edge_bits(free, carry)
    }

    edge = index * 64 + edges.trailing_zeros()
    proof edge_is_next(blocks, first, next, index, free, edges)
    proof stays_level(blocks, first, next, edge)
    edges &= edges - 1
    if start.take() is some(from) {
      proof if is_exact { gap_ends(holes, blocks, first, next, from, edge) }
      prove blocks.is_free(from, edge) and blocks.in_use(edge)
      if edge - from >= size {
        reached = edge
        holes.add(from + size, edge - from - size)
        prove if is_exact {
          lists_gaps_but(holes, blocks, edge, Hole { from, size: edge - from }, size)
        }

        return from
      }

      holes.add(from, edge - from)
    } else {
      proof if is_exact { gap_starts(holes, blocks, first, next, edge) }
      start = edge
    }

    spec next = edge + 1
  }
}

// Makes two blocks of a live one. The second starts at `at`.
pub fn Layout.split(edit self, at: Size) {
  proved require @blocks.is_live(at) and @blocks.is_joined(at)
  claim @capacity == old @capacity and @blocks.has_split(old @blocks, at)

  @blocks.split(at)
}

// Moves the live block that starts at `from` into quarantine, and returns its size.
pub inline fn Layout.quarantine(edit self, from: Size) -> Size {
  proved require @blocks.is_live(from) and not @blocks.is_joined(from)
  claim @capacity == old @capacity and @blocks.has_freed(old @blocks, from, from + result)

  @blocks.quarantine(from)
}

// Frees each quarantined block that has no marked granule, and returns how many granules are left
// in quarantine.
pub fn Layout.release_unmarked(edit self, marks: Marks) -> Size {
  proved require every at: Int {
    if marks.has(at) { @blocks.in_quarantine(at) }
  }

  claim result == @blocks.count_quarantined(@capacity)
  claim @capacity == old @capacity and @blocks.top <= old @blocks.top
  claim identical(@blocks.live, old @blocks.live)
  claim @blocks.is_part_of(old @blocks) and @blocks.has_swept(old @blocks, marks, old @blocks.top)

  (held, has_released) = @blocks.release_unmarked(marks)
  spec swept = @blocks
  proof blocks.count_over(swept, swept.top, @capacity, @capacity)

  if has_released {
    @blocks.lower_top(@blocks.top)
    @search.restart()
  }

  held
}

// Frees part of the quarantine as Blocks.release_part does. No block that's left ends after
// `bound`.
pub fn Layout.release_part(
  edit self,
  from: Size,
  middle: Size,
  to: Size,
  kept: Bitmap,
  bound: Size,
) -> Size {
  proved require @blocks.can_release(from, middle, to, kept)
  proved require every at in bound..@blocks.top {
    not @blocks.in_use(at) or blocks.is_released(at, from, to, kept)
  }

  claim @capacity == old @capacity and @blocks.top <= old @blocks.top
  claim identical(@blocks.live, old @blocks.live)
    and @blocks.has_released(old @blocks, from, to, kept)
  claim result == (old @blocks).count_quarantined(@capacity) - @blocks.count_quarantined(@capacity)

  // If the last block goes, holes mustn't be left above the new top.
  if from < @blocks.top <= to and not kept.has(@blocks.top - 1) { @search.restart() }
  released = @blocks.release_part(from, middle, to, kept)
  @blocks.lower_top(bound)
  @search.is_outdated |= released > 0
  proof released_counts(old @blocks, @blocks, from, to, kept, @capacity)
  released
}

// Lets requests find all that steps have released.
pub fn Layout.catch_up(edit self) {
  claim @capacity == old @capacity and identical(@blocks, old @blocks) and not @search.is_outdated

  if @search.is_outdated { @search.restart() }
}
