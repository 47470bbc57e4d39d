// Keeps track of which parts of the heap are live, quarantined or free. All of that is in bitmaps
// outside the blocks, so nothing that a caller writes can damage it.
//
// Positions and sizes here count granules, and each bitmap has a bit for each granule.

import hint
import ./bitmap { Bitmap }
import ./holes { Holes }

pub const granule_bytes = 16

// The granules from..to.
pub data Span { from: Size, to: Size } where from <= to

pub fn Span.size(self) -> Size { @to - @from }

// A word of each of two bitmaps, for 64 granules. They're side by side so that a call finds all
// that it needs in one cache line.
//
// A granule is joined if it's in the same block as the one before it. So granules that are joined
// but not live make up a quarantined block, along with the one before them.
pub data Cell { live: u64 = 0, joined: u64 = 0 }

pub type Layout {
  pub readonly capacity: Size,
  // The end of the last block. Everything from here on is free.
  pub readonly top: Size = 0,
  // These grow to cover the blocks, with one to spare.
  pub readonly cells: List<Cell>,
  // A bitmap of the quarantined blocks of just one granule, which the cells can't tell from free
  // ones. It only grows as far as such blocks have reached.
  singles: List<u64> = [],
  // The free stretches before `searched_to`, each as long as it can be. Those between there and
  // `top` are looked for only when they're needed, which keeps that work out of a sweep.
  holes: Holes,
  searched_to: Size = 0,
}

pub fn Layout.new(capacity: Size) -> Layout {
  // Lookups are scattered, and reserving the list first gets it huge pages.
  var cells = List<Cell>()
  cells.reserve(capacity.ceil_div(64) + 1)
  cells.push(Cell {})
  Layout { capacity, cells, holes: Holes.new() }
}

// Makes a live block out of free granules, and returns where it starts. It returns none only if no
// free stretch is long enough.
pub inline fn Layout.place(edit self, size: Size) -> Size? {
  require size > 0

  from = @holes.cut(size) else @search(size) else try @raise_top(size)
  var first_bit = u64(1) << (from & 63)
  bitmap.each_word(from, from + size, (index, mask) => {
    edit cell = @cells[index]
    cell.live |= mask
    cell.joined |= mask & ~first_bit
    first_bit = 0
  })

  from
}

// Carries on the search for free stretches until one fits, and keeps the rest for later requests.
fn Layout.search(edit self, size: Size) -> Size? {
  while bitmap.first_set(@searched_to, @top, i => ~@used_word(i)) is some(from) {
    to = bitmap.first_set(from, @top, i => @used_word(i)) else panic("a block ends at the top")
    @searched_to = to
    if to - from >= size {
      @holes.add(from + size, to - from - size)
      return from
    }

    @holes.add(from, to - from)
  }

  @searched_to = @top
  none
}

fn Layout.raise_top(edit self, size: Size) -> Size? {
  if size > @capacity - @top { return none }
  @top += size
  @searched_to = @top
  @cells.grow_to(@top.ceil_div(64) + 1, Cell {})
  @top - size
}

// Moves a live block into quarantine.
pub inline fn Layout.quarantine(edit self, block: Span) {
  bitmap.each_word(block.from, block.to, (index, mask) => { @cells[index].live &= ~mask })
  if block.size() == 1 {
    @singles.grow_to(block.from / 64 + 1, 0)
    @singles[block.from / 64] |= u64(1) << (block.from & 63)
  }
}

// Frees each quarantined block that has no marked granule, and returns how many granules are left
// in quarantine. Only quarantined granules may be marked.
pub fn Layout.release_unmarked(edit self, take marks: Bitmap) -> Size {
  var at: Size = 0, held: Size = 0
  while bitmap.first_set(at, @top, i => marks.words[i]) is some(marked) {
    block = @block_around(marked)
    marks.set_range(block.from, block.to)
    held += block.size()
    at = block.to
  }

  var dropped: u64 = 0
  for i in 0..@top.ceil_div(64) {
    edit cell = @cells[i]
    dropped |= cell.joined & ~(cell.live | marks.words[i])
    cell.joined &= cell.live | marks.words[i]
  }

  @singles.truncate(@top.ceil_div(64))
  for i, edit word in @singles {
    dropped |= word & ~marks.words[i]
    word &= marks.words[i]
  }

  if dropped != 0 { @forget_holes() }
  held
}

// Starts the search for free stretches again, which is how neighboring ones come to be joined.
fn Layout.forget_holes(edit self) {
  @top = if bitmap.last_set(@top, i => @used_word(i)) is some(last) { last + 1 } else { 0 }
  @holes.clear()
  @searched_to = 0
}

// A word of the bitmap of granules that are in a block.
inline fn Layout.used_word(self, index: Size) -> u64 {
  cell = @cells[index]
  joined_to_next = (cell.joined >> 1) | (@cells[index + 1].joined <<% 63)
  cell.live | cell.joined | joined_to_next | (@singles.get(index) else 0)
}

pub inline fn Layout.quarantined_word(self, index: Size) -> u64 {
  @used_word(index) & ~@cells[index].live
}

pub inline fn Layout.is_live(self, at: Size) -> Bool {
  @cells.get(at >> 6) is some(cell) and has_bit(cell.live, at)
}

pub fn Layout.is_quarantined(self, at: Size) -> Bool {
  hint.no_inline()
  at < @top and has_bit(@quarantined_word(at >> 6), at)
}

pub inline fn Layout.is_in_block(self, at: Size) -> Bool { @is_live(at) or @is_quarantined(at) }

pub inline fn Layout.is_joined(self, at: Size) -> Bool { has_bit(@cells[at >> 6].joined, at) }

fn has_bit(word: u64, at: Size) -> Bool { (word >> (at & 63)) & 1 != 0 }

// Says whether the granules after `first`, up to and including `last`, are in its block.
pub inline fn Layout.is_one_block(self, first: Size, last: Size) -> Bool {
  if last >= @top { return false }
  if last - first > 64 { return @is_one_long_block(first, last) }

  // This takes no branch on whether they're all in one cell, which would be hard to predict.
  (low, high) = (@cells[first >> 6].joined, @cells[last >> 6].joined)
  after_first = (low >> 1 >> (first & 63)) | (high <<% (63 - (first & 63)))
  (~after_first).trailing_zeros() >= last - first
}

fn Layout.is_one_long_block(self, first: Size, last: Size) -> Bool {
  hint.no_inline()
  bitmap.first_set(first + 1, last + 1, i => ~@cells[i].joined) is none
}

// Returns the live or quarantined block that `at` is in.
pub fn Layout.block_around(self, at: Size) -> Span {
  from = bitmap.last_set(at + 1, i => ~@cells[i].joined) else panic("granule 0 isn't joined")
  Span { from, to: @block_end(at) }
}

// Returns the end of the live or quarantined block that `at` is in.
pub inline fn Layout.block_end(self, at: Size) -> Size {
  require at < @top

  bitmap.first_set(at + 1, @top, i => ~@cells[i].joined) else @top
}
