// Keeps track of which parts of the heap are live, quarantined or free. All of that is in bitmaps
// outside the blocks, so nothing that a caller writes can damage it.
//
// Positions and sizes here count granules, and each bitmap has a bit for each granule.

import ./bitmap { Bitmap }
import ./marks { Marks }

pub const granule_bytes = 16

// The granule that any address would be in, which may be far outside the heap.
pub type Granule = Int where 0 <= it < 1 << 60

// The granules from..to.
pub data Span { from: Size, to: Size } where from <= to

pub fn Span.size(self) -> Size { @to - @from }

pub type Blocks {
  // Everything from here on is free.
  pub readonly top: Size = 0,
  // These two bitmaps grow to cover the blocks. A granule is joined if it's in the same block as
  // the one before it. So a run that's joined but not live, with the granule before it, is a
  // quarantined block.
  pub readonly live: Bitmap,
  pub readonly joined: Bitmap,
  // A bitmap of the quarantined blocks of just one granule, which those two can't tell from free
  // ones. It only grows as far as such blocks have reached.
  singles: Bitmap = Bitmap {},
}

pub fn Blocks.new(capacity: Size) -> Blocks {
  Blocks { live: Bitmap.with_room_for(capacity), joined: Bitmap.with_room_for(capacity) }
}

// Adds free granules below the top.
pub fn Blocks.raise_top(edit self, size: Size) {
  @live.grow_to(@top + size)
  @joined.grow_to(@top + size)
  @top += size
}

// Moves the top down to the end of the last block.
pub fn Blocks.lower_top(edit self) {
  @top = if bitmap.last_set(@top, i => @used_word(i)) is some(last) { last + 1 } else { 0 }
}

// Makes a live block out of free granules.
pub inline fn Blocks.make_live(edit self, from: Size, size: Size) {
  require size > 0

  last = from + size - 1
  var index = from >> 6, granules = bitmap.bits_from(from), followers = granules <<% 1
  while index < last >> 6 {
    @live.words[index] |= granules
    @joined.words[index] |= followers
    (granules, followers) = (u64.max_value(), u64.max_value())
    index += 1
  }

  @live.words[index] |= granules & bitmap.bits_through(last)
  @joined.words[index] |= followers & bitmap.bits_through(last)
}

// Moves the live block that starts at `from` into quarantine, and returns its size.
pub inline fn Blocks.quarantine(edit self, from: Size) -> Size {
  first = u64(1) << (from & 63)
  var index = from >> 6, granules = run_from(first, @joined.words[index] | first), size: Size = 1
  loop {
    @live.words[index] &= ~granules
    size += (granules & @joined.words[index]).count_ones()
    if granules >> 63 == 0 { break }
    index += 1
    granules = run_from(1, @joined.words[index])
  }

  if size == 1 { @add_single(from) }
  size
}

// Returns the unbroken run of bits in `word` from `bit` upward. They're those that a carry clears.
fn run_from(bit: u64, word: u64) -> u64 { word & ~(word +% bit) }

fn Blocks.add_single(edit self, at: Size) {
  @singles.grow_to(at + 1)
  @singles.set(at)
}

// Frees each quarantined block that has no marked granule. It returns how many granules are left in
// quarantine, and whether it freed any. Only quarantined granules may be marked.
pub fn Blocks.release_unmarked(edit self, marks: Marks) -> (Size, Bool) {
  var at: Size = 0, held: Size = 0, has_released = false
  while marks.first_from(at) is some(marked) {
    block = @block_around(marked)
    has_released |= @release_between(at, block.from)
    held += block.size()
    at = block.to
  }

  has_released |= @release_between(at, @top)
  (held, has_released)
}

// Frees the quarantined blocks in from..to, and says whether there were any.
fn Blocks.release_between(edit self, from: Size, to: Size) -> Bool {
  had_longer = @joined.clear_range_except(from, to, @live)
  had_single = @singles.clear_range_except(from, min(to, 64 * @singles.words.size), @live)
  had_longer or had_single
}

// A word of the bitmap of granules that are in a block.
pub inline fn Blocks.used_word(self, index: Size) -> u64 {
  joined_to_next = (@joined.words[index] >> 1) | (@joined.words[index + 1] <<% 63)
  @live.words[index] | @joined.words[index] | joined_to_next | @singles.word(index)
}

inline fn Blocks.quarantined_word(self, index: Size) -> u64 {
  @used_word(index) & ~@live.words[index]
}

// Returns the granules from the first quarantined one to the last, if there are any.
pub fn Blocks.quarantined_span(self) -> Span? {
  from = try bitmap.first_set(0, @top, i => @quarantined_word(i))
  last = try bitmap.last_set(@top, i => @quarantined_word(i))
  Span { from, to: last + 1 }
}

pub fn Blocks.is_quarantined(self, at: Granule) -> Bool {
  at < @top and (@quarantined_word(at >> 6) >> (at & 63)) & 1 != 0
}

// Nearly every read is of a live block, which takes just one lookup.
pub inline fn Blocks.is_in_block(self, at: Granule) -> Bool { @live.has(at) or @is_quarantined(at) }

// Says whether the granules after `first`, up to and including `last`, are in its block.
pub inline fn Blocks.is_one_block(self, first: Size, last: Size) -> Bool {
  if last >= @top { return false }
  if last - first > 64 { return @is_one_long_block(first, last) }

  // This takes no branch on whether they're all in one word, which would be hard to predict.
  (low, high) = (@joined.words[first >> 6], @joined.words[last >> 6])
  after_first = (low >> 1 >> (first & 63)) | (high <<% (63 - (first & 63)))
  (~after_first).trailing_zeros() >= last - first
}

fn Blocks.is_one_long_block(self, first: Size, last: Size) -> Bool {
  bitmap.first_set(first + 1, last + 1, i => ~@joined.words[i]) is none
}

// Returns the live or quarantined block that `at` is in.
pub fn Blocks.block_around(self, at: Size) -> Span {
  require at < @top

  from = bitmap.last_set(at + 1, i => ~@joined.words[i]) else panic("granule 0 isn't joined")
  to = bitmap.first_set(at + 1, @top, i => ~@joined.words[i]) else @top
  Span { from, to }
}
