// Keeps track of which parts of the heap are live, quarantined or free. All of that is in bitmaps
// outside the blocks, so nothing that a caller writes can damage it.
//
// Positions and sizes here count granules, and each bitmap has a bit for each granule.

import ./bitmap { Bitmap }
import ./holes { Holes }

pub const granule_bytes = 16

// The granules from..to.
pub data Span { from: Size, to: Size } where from <= to

pub fn Span.size(self) -> Size { @to - @from }

pub type Layout {
  pub readonly capacity: Size,
  // The end of the last block. Everything from here on is free.
  pub readonly top: Size,
  // No granule is both live and quarantined, and one that's neither is free.
  pub readonly live: Bitmap,
  pub readonly quarantined: Bitmap,
  // The first granule of each live or quarantined block.
  starts: Bitmap,
  // The free stretches before `searched_to`, each as long as it can be. Those between there and
  // `top` are looked for only when they're needed, which keeps that work out of a sweep.
  holes: Holes,
  searched_to: Size,
}

pub fn Layout.new(capacity: Size) -> Layout {
  Layout {
    capacity,
    top: 0,
    live: Bitmap.new(capacity),
    quarantined: Bitmap.new(capacity),
    starts: Bitmap.new(capacity),
    holes: Holes.new(),
    searched_to: 0,
  }
}

// Makes a live block out of free granules, and returns where it starts. It returns none only if no
// free stretch is long enough.
pub fn Layout.place(edit self, size: Size) -> Size? {
  require size > 0

  from = @holes.cut(size) else @search(size) else try @raise_top(size)
  @starts.set(from)
  @live.set_range(from, from + size)
  from
}

// Carries on the search for free stretches until one fits, and keeps the rest for later requests.
fn Layout.search(edit self, size: Size) -> Size? {
  while bitmap.first_set(@searched_to, @top, i => ~@used_word(i)) is some(from) {
    to = bitmap.first_set(from, @top, i => @used_word(i)) else panic("a block ends at the top")
    @searched_to = to
    if to - from >= size {
      @holes.add(from + size, to - from - size)
      return from
    }

    @holes.add(from, to - from)
  }

  @searched_to = @top
  none
}

fn Layout.used_word(self, index: Size) -> u64 { @live.words[index] | @quarantined.words[index] }

fn Layout.raise_top(edit self, size: Size) -> Size? {
  if size > @capacity - @top { return none }
  @top += size
  @top - size
}

// Moves a live block into quarantine.
pub fn Layout.quarantine(edit self, block: Span) {
  @live.clear_range(block.from, block.to)
  @quarantined.set_range(block.from, block.to)
}

// Frees each quarantined block that has no marked granule, and returns how many granules that came
// to. Only quarantined granules may be marked, and the marks are left clear for the next sweep.
pub fn Layout.release_unmarked(edit self, edit marks: Bitmap) -> Size {
  var at: Size = 0
  while bitmap.first_set(at, @top, i => marks.words[i]) is some(marked) {
    block = @block_around(marked)
    marks.set_range(block.from, block.to)
    at = block.to
  }

  words = @top.ceil_div(64)
  released = drop_unmarked(
    edit @quarantined.words[..words],
    edit @starts.words[..words],
    edit marks.words[..words],
  )

  if released > 0 { @forget_holes() }
  released
}

simd fn drop_unmarked(edit quarantined: [u64], edit starts: [u64], edit marks: [u64]) -> Size {
  require starts.size == quarantined.size, marks.size == quarantined.size

  var count = 0
  for i in 0..quarantined.size {
    dropped = quarantined[i] & ~marks[i]
    count += dropped.count_ones()
    quarantined[i] &= ~dropped
    starts[i] &= ~dropped
    marks[i] = 0
  }

  count
}

// Starts the search for free stretches again, which is how neighboring ones come to be joined.
fn Layout.forget_holes(edit self) {
  @top = if bitmap.last_set(@top, i => @used_word(i)) is some(last) { last + 1 } else { 0 }
  @holes.clear()
  @searched_to = 0
}

pub fn Layout.is_in_block(self, at: Size) -> Bool { @live.has(at) or @quarantined.has(at) }

// Says whether the granules first..=last are all in the same block.
pub fn Layout.is_one_block(self, first: Size, last: Size) -> Bool {
  last < @top
    and @is_in_block(last)
    and bitmap.first_set(first + 1, last + 1, i => @starts.words[i]) is none
}

// Returns the live or quarantined block that `at` is in.
pub fn Layout.block_around(self, at: Size) -> Span {
  require at < @top

  from = bitmap.last_set(at + 1, i => @starts.words[i]) else panic("`at` is in a block")

  // It ends where the next block or a free granule comes.
  same_state = if @live.has(at) { @live.words[..] } else { @quarantined.words[..] }
  to = bitmap.first_set(at + 1, @top, i => @starts.words[i] | ~same_state[i]) else @top
  Span { from, to }
}
