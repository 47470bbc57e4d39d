// Keeps track of which parts of the heap are live, quarantined or free. All of that is in bitmaps
// outside the blocks, so nothing that a caller writes can damage it.
//
// Positions and sizes here count granules, and each bitmap has a bit for each granule.

import ./bitmap { Bitmap }

pub const granule_bytes = 16

// The granules from..to.
pub data Span { from: Size, to: Size } where from <= to

pub fn Span.size(self) -> Size { @to - @from }

pub type Layout {
  pub readonly capacity: Size,
  // The end of the last block. Everything from here on is free.
  pub readonly top: Size,
  // No granule is both live and quarantined, and one that's neither is free.
  pub readonly live: Bitmap,
  pub readonly quarantined: Bitmap,
  // The first granule of each live or quarantined block.
  starts: Bitmap,
}

pub fn Layout.new(capacity: Size) -> Layout {
  Layout {
    capacity,
    top: 0,
    live: Bitmap.new(capacity),
    quarantined: Bitmap.new(capacity),
    starts: Bitmap.new(capacity),
  }
}

// Makes a live block out of free granules, and returns where it starts.
pub fn Layout.place(edit self, size: Size) -> Size? {
  require size > 0

  from = try @raise_top(size)
  @starts.set(from)
  @live.set_range(from, from + size)
  from
}

fn Layout.raise_top(edit self, size: Size) -> Size? {
  if size > @capacity - @top { return none }
  @top += size
  @top - size
}

// Moves a live block into quarantine.
pub fn Layout.quarantine(edit self, block: Span) {
  @live.clear_range(block.from, block.to)
  @quarantined.set_range(block.from, block.to)
}

pub fn Layout.is_in_block(self, at: Size) -> Bool { @live.has(at) or @quarantined.has(at) }

// Says whether the granules first..=last are all in the same block.
pub fn Layout.is_one_block(self, first: Size, last: Size) -> Bool {
  last < @top
    and @is_in_block(last)
    and bitmap.first_set(first + 1, last + 1, i => @starts.words[i]) is none
}

// Returns the live or quarantined block that `at` is in.
pub fn Layout.block_around(self, at: Size) -> Span {
  from = bitmap.last_set(at + 1, i => @starts.words[i]) else panic("`at` is in a block")

  // It ends where the next block or a free granule comes.
  same_state = if @live.has(at) { @live.words[..] } else { @quarantined.words[..] }
  to = bitmap.first_set(at + 1, @top, i => @starts.words[i] | ~same_state[i]) else @top
  Span { from, to }
}
