// Chooses where each new block goes. Positions and sizes here count granules.

import ./bitmap
import ./blocks { Blocks }
import ./holes { Holes }
import ./marks { Marks }

pub type Layout {
  pub readonly capacity: Size,
  // Their top is the end of the last block.
  pub readonly blocks: Blocks,
  // The free stretches before `searched_to`, each as long as it can be. Those between there and
  // the top are looked for only when they're needed, which keeps that work out of a sweep.
  holes: Holes,
  searched_to: Size = 0,
}

pub fn Layout.new(capacity: Size) -> Layout {
  Layout { capacity, blocks: Blocks.new(capacity), holes: Holes.new() }
}

// Makes a live block out of free granules, and returns where it starts. It returns none only if no
// free stretch is long enough.
pub inline fn Layout.place(edit self, size: Size) -> Size? {
  require size > 0

  from = @holes.cut(size) else @search(size) else try @raise_top(size)
  @blocks.make_live(from, size)
  from
}

// Does what `place` would if a small hole that fits is already known, and otherwise returns none.
pub inline fn Layout.place_in_small_hole(edit self, size: Size) -> Size? {
  require size > 0

  from = try @holes.cut_small(size)
  @blocks.make_live(from, size)
  from
}

// Carries on the search for free stretches until one fits, and keeps the rest for later requests.
inline fn Layout.search(edit self, size: Size) -> Size? {
  if @searched_to >= @blocks.top { return none }

  // A bit of `edges` is set where a free stretch starts or ends, and the two take turns.
  var index = @searched_to >> 6, free = ~@blocks.used_word(index) & bitmap.bits_from(@searched_to)
  var edges = free ^ (free <<% 1), start: Size? = none
  loop {
    while edges == 0 {
      index += 1
      if index * 64 >= @blocks.top {
        @searched_to = @blocks.top
        return none
      }

      carry = free >> 63
      free = ~@blocks.used_word(index)
      edges = free ^ ((free <<% 1) | carry)
    }

    edge = index * 64 + edges.trailing_zeros()
    edges &= edges - 1
    if start.take() is some(from) {
      if edge - from >= size {
        @searched_to = edge
        @holes.add(from + size, edge - from - size)
        return from
      }

      @holes.add(from, edge - from)
    } else {
      start = edge
    }
  }
}

fn Layout.raise_top(edit self, size: Size) -> Size? {
  if size > @capacity - @blocks.top { return none }
  @blocks.raise_top(size)
  @searched_to = @blocks.top
  @blocks.top - size
}

// Moves the live block that starts at `from` into quarantine, and returns its size.
pub inline fn Layout.quarantine(edit self, from: Size) -> Size { @blocks.quarantine(from) }

// Frees each quarantined block that has no marked granule, and returns how many granules are left
// in quarantine. Only quarantined granules may be marked.
pub fn Layout.release_unmarked(edit self, marks: Marks) -> Size {
  (held, has_released) = @blocks.release_unmarked(marks)

  // Starting the search again is how neighboring stretches come to be joined.
  if has_released {
    @blocks.lower_top()
    @holes = Holes.new()
    @searched_to = 0
  }

  held
}
