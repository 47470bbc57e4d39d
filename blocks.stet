// Keeps track of which parts of the heap are live, quarantined or free. All of that is in bitmaps
// outside the blocks, so nothing that a caller writes can damage it.
//
// Positions and sizes here count granules, and each bitmap has a bit for each granule.

part proofs/blocks

import ./bitmap { Bitmap, bits_between, has_bit_for, one_bit_more }
import ./marks { Marks }

pub const granule_bytes = 16

// The granule that any address would be in, which may be far outside the heap.
pub type Granule = Int where 0 <= it < 1 << 60

// The granules from..to.
pub data Span { from: Size, to: Size } where from <= to

pub fn Span.size(self) -> Size { @to - @from }

pub type Blocks {
  // Everything from here on is free.
  pub readonly top: Size = 0,
  // These two bitmaps grow to cover the blocks. A granule is joined if it's in the same block as
  // the one before it. So a run that's joined but not live, with the granule before it, is a
  // quarantined block.
  pub readonly live: Bitmap,
  pub readonly joined: Bitmap,
  // A bitmap of the quarantined blocks of just one granule, which those two can't tell from free
  // ones. It only grows as far as such blocks have reached.
  singles: Bitmap = Bitmap {},
}
  claim @live.words.size == @joined.words.size
  claim @top == 0 or @top + 64 <= 64 * @live.words.size
  claim every at: Int {
    if @in_use(at) { 0 <= at < @top }
  }
  // A block is all live or all quarantined.
  claim every at in 1..@top {
    if @is_joined(at) { @is_live(at) == @is_live(at - 1) }
  }
  // A single is a whole block, and isn't live.
  claim every at in 0..@top {
    if @singles.is_set(at) { not (@is_live(at) or @is_joined(at) or @is_joined(at + 1)) }
  }

pub spec fn Blocks.is_live(self, at: Int) -> Bool { @live.is_set(at) }

pub spec fn Blocks.is_joined(self, at: Int) -> Bool { @joined.is_set(at) }

// The granule is in a live or a quarantined block.
pub spec fn Blocks.in_use(self, at: Int) -> Bool {
  @is_live(at) or @is_joined(at) or @is_joined(at + 1) or @singles.is_set(at)
}

pub spec fn Blocks.in_quarantine(self, at: Int) -> Bool { @in_use(at) and not @is_live(at) }

// The granules from..to are one whole block.
pub spec fn Blocks.is_block(self, from: Int, to: Int) -> Bool {
  0 <= from < to <= @top and not @is_joined(from) and not @is_joined(to) and every at in from..to {
    @in_use(at) and @is_live(at) == @is_live(from) and (at == from or @is_joined(at))
  }
}

pub spec fn Blocks.is_free(self, from: Int, to: Int) -> Bool {
  every at in from..to { not @in_use(at) }
}

// How many of the granules before `end` are live, and how many are quarantined.
pub spec fn Blocks.count_live(self, end: Int) -> Int {
  claim 0 <= result <= max(end, 0)

  if end <= 0 { 0 } else { @count_live(end - 1) + Int(@is_live(end - 1)) }
}

pub spec fn Blocks.count_quarantined(self, end: Int) -> Int {
  claim 0 <= result <= max(end, 0)

  if end <= 0 { 0 } else { @count_quarantined(end - 1) + Int(@in_quarantine(end - 1)) }
}

// These are the blocks of `before`, and a live one at from..to.
pub spec fn Blocks.has_added(self, before: Blocks, from: Int, to: Int) -> Bool {
  every at: Int {
    @is_live(at) == (before.is_live(at) or from <= at < to)
      and @is_joined(at) == (before.is_joined(at) or from < at < to)
      and @in_use(at) == (before.in_use(at) or from <= at < to)
  }
}

// These are the blocks of `before`, except that the one at from..to is no longer live.
pub spec fn Blocks.has_freed(self, before: Blocks, from: Int, to: Int) -> Bool {
  before.is_block(from, to) and @top == before.top and every at: Int {
    @is_live(at) == (before.is_live(at) and not from <= at < to)
      and @is_joined(at) == before.is_joined(at)
      and @in_use(at) == before.in_use(at)
  }
}

// These are the blocks of `before`, except that a live one is now two, which meet at `cut`.
pub spec fn Blocks.has_split(self, before: Blocks, cut: Int) -> Bool {
  before.is_live(cut) and before.is_joined(cut) and @top == before.top and every at: Int {
    @is_live(at) == before.is_live(at)
      and @is_joined(at) == (before.is_joined(at) and at != cut)
      and @in_use(at) == before.in_use(at)
  }
}

// Every granule is as it is in `other`.
pub spec fn Blocks.is_like(self, other: Blocks) -> Bool {
  every at: Int {
    @is_live(at) == other.is_live(at)
      and @is_joined(at) == other.is_joined(at)
      and @in_use(at) == other.in_use(at)
  }
}

pub fn Blocks.new(capacity: Size) -> Blocks {
  claim result.top == 0

  Blocks { live: Bitmap.with_room_for(capacity), joined: Bitmap.with_room_for(capacity) }
}

// Adds free granules below the top.
pub fn Blocks.raise_top(edit self, size: Size) {
  proved require @top + size <= 1 << 56
  claim @top == old @top + size and @is_like(old self)

  @live.grow_to(@top + size)
  @joined.grow_to(@top + size)
  @top += size
}

// Moves the top down to the end of the last block, which it looks for from `bound` down.
pub fn Blocks.lower_top(edit self, bound: Size) {
  proved require @is_free(bound, @top)
  claim @top <= old @top and identical(@live, old @live) and @is_like(old self)
  claim @top == 0 or @in_use(@top - 1)

  last_used = bitmap.last_set(0, min(bound, @top), i => @used_word(i))
  @top = if last_used is some(last) { last + 1 } else { 0 }
}

// Makes a live block out of free granules.
pub inline fn Blocks.make_live(edit self, from: Size, size: Size) {
  require size > 0
  proved require from + size <= @top
  proved require @is_free(from, from + size)
  claim @top == old @top
  claim @has_added(old self, from, from + size)

  last = from + size - 1
  var index = from >> 6, granules = bitmap.bits_from(from), followers = granules <<% 1
  while index < last >> 6 {
    invariant from / 64 <= index <= last / 64
    invariant @live.words.size == old @live.words.size and @joined.words.size == @live.words.size
    invariant every k in 0..64 { has_bit(granules, k) == (64 * index + k >= from) }
    invariant every k in 0..64 { has_bit(followers, k) == (64 * index + k > from) }
    invariant every at: Int {
      @live.is_set(at) == ((old @live).is_set(at) or from <= at < 64 * index)
    }

    invariant every at: Int {
      @joined.is_set(at) == ((old @joined).is_set(at) or from < at < 64 * index)
    }

    @live.words[index] |= granules
    @joined.words[index] |= followers
    (granules, followers) = (u64.max_value(), u64.max_value())
    index += 1
  }

  @live.words[index] |= granules & bitmap.bits_through(last)
  @joined.words[index] |= followers & bitmap.bits_through(last)
}

// Makes two blocks of a live one. The second starts at `at`.
pub fn Blocks.split(edit self, at: Size) {
  proved require @is_live(at) and @is_joined(at)
  claim @has_split(old self, at)

  @joined.clear(at)
}

// Moves the live block that starts at `from` into quarantine, and returns its size.
pub inline fn Blocks.quarantine(edit self, from: Size) -> Size {
  proved require @is_live(from) and not @is_joined(from)
  claim @has_freed(old self, from, from + result)

  first = u64(1) << (from & 63)
  var index = from >> 6, granules = run_from(first, @joined.words[index] | first), size: Size = 1
  proof first_run(@joined.words[index], from % 64)
  spec var end = 64 * index + run_end(@joined.words[index] | first, from % 64)
  loop {
    invariant from / 64 <= index < @joined.words.size and @live.words.size == @joined.words.size
    invariant from < end and 64 * index <= end <= 64 * index + 64
    invariant every k in 0..64 { has_bit(granules, k) == (from <= 64 * index + k < end) }
    invariant every at in from + 1..end { @joined.is_set(at) }
    invariant end == 64 * index + 64 or not @joined.is_set(end)
    invariant size + (granules & @joined.words[index]).count_ones() == end - from
    invariant every at: Int {
      @live.is_set(at) == ((old @live).is_set(at) and not from <= at < 64 * index)
    }

    @live.words[index] &= ~granules
    prove every at: Int {
      @live.is_set(at) == ((old @live).is_set(at) and not from <= at < end)
    }

    size += (granules & @joined.words[index]).count_ones()
    prove (granules >> 63 == 0) == not has_bit(granules, 63)
    if granules >> 63 == 0 { break }
    prove (old self).in_use(end - 1) and end <= @top and index + 1 < @joined.words.size
    index += 1
    granules = run_from(1, @joined.words[index])
    proof later_run(@joined.words[index])
    spec end = 64 * index + run_end(@joined.words[index], 0)
  }

  prove end == from + size and not @joined.is_set(end)
  proof joins_make_a_block(old self, from, end)
  if size == 1 { @add_single(from) }
  size
}

// Returns the unbroken run of bits in `word` from `bit` upward. They're those that a carry clears.
fn run_from(bit: u64, word: u64) -> u64 { word & ~(word +% bit) }

fn Blocks.add_single(edit self, at: Size) {
  proved require at < @top and not @in_use(at)

  @singles.grow_to(at + 1)
  @singles.set(at)
}

// Visiting a held block takes about as long as `release_by_words` spends on this many granules.
const granules_per_visit = 128

// Frees each quarantined block that has no marked granule. It returns how many granules are left in
// quarantine, and whether it freed any.
pub fn Blocks.release_unmarked(edit self, marks: Marks) -> (Size, Bool) {
  spec before = old self

  proved require every at: Int {
    if marks.has(at) { @in_quarantine(at) }
  }

  claim result.0 == @count_quarantined(@top)
  claim @top == before.top and identical(@live, before.live)
  claim @is_part_of(before)
  claim @has_swept(before, marks, @top)
  claim result.1 or @is_like(before)

  if marks.count() > @top / granules_per_visit { return @release_by_words(marks) }

  var at: Size = 0, held: Size = 0, has_released = false
  while marks.first_from(at) is some(marked) {
    decreases @top - at

    // Everything before `at` has been released, or counted as held.
    invariant held == @count_quarantined(at)
    invariant at <= @top and not before.is_joined(at)
    invariant every later in at..@top + 1 {
      @in_use(later) == before.in_use(later) and @is_joined(later) == before.is_joined(later)
    }

    invariant @has_swept(before, marks, at)

    block = @block_around(marked)
    spec earlier = self
    prove not before.is_joined(block.from)
    has_released |= @release_between(at, block.from)
    proof count_advances(earlier, self, at, block.from, block.to)
    held += block.size()
    at = block.to
  }

  spec earlier = self
  has_released |= @release_between(at, @top)
  proof count_advances(earlier, self, at, @top, @top)
  (held, has_released)
}

// Does the same in a time that doesn't depend on how many blocks are held.
fn Blocks.release_by_words(edit self, marks: Marks) -> (Size, Bool) {
  spec before = old self

  proved require every at: Int {
    if marks.has(at) { @in_quarantine(at) }
  }

  claim result.0 == @count_quarantined(@top)
  claim @top == before.top and identical(@live, before.live)
  claim @is_part_of(before)
  claim @has_swept(before, marks, @top)
  claim result.1 or @is_like(before)

  var kept = marks.added_to(@live)
  spec seeds = kept
  kept.fill_runs(@joined)
  proof whole_blocks_are_kept(self, marks, seeds, kept)
  had_longer = @joined.clear_range_except(0, @top, kept)
  had_single = @singles.clear_range_except(0, min(@top, 64 * @singles.words.size), kept)
  (@count_held(kept), had_longer or had_single)
}

fn Blocks.count_held(self, kept: Bitmap) -> Size {
  proved require kept.words.size == @live.words.size
  proved require every at: Int { @in_use(at) == kept.is_set(at) }
  claim result == @count_quarantined(@top)

  var held: Size = 0
  for i, word in kept.words {
    invariant held == @count_quarantined(64 * i) and held <= @top

    proof word_counts(self, i, word & ~@live.words[i], 64)
    proof none_past_top(self, 64 * i + 64)
    held += (word & ~@live.words[i]).count_ones()
  }

  proof none_past_top(self, 64 * kept.words.size)
  held
}

// No granule has come into use since `before`, and those that still are have the same joins.
pub spec fn Blocks.is_part_of(self, before: Blocks) -> Bool {
  every at: Int {
    (before.in_use(at) or not @in_use(at))
      and @is_joined(at) == (before.is_joined(at) and @in_use(at))
  }
}

// Of the blocks that `before` had up to `end`, those that are live or have a mark are all still in
// use, and the others are all free.
pub spec fn Blocks.has_swept(self, before: Blocks, marks: Marks, end: Int) -> Bool {
  every to in 0..end + 1 {
    every from in 0..to {
      if before.is_block(from, to) {
        every at in from..to {
          @in_use(at) == (before.is_live(from) or marks.has_any(from, to))
        }
      }
    }
  }
}

// Frees the quarantined blocks in from..to, and says whether there were any.
fn Blocks.release_between(edit self, from: Size, to: Size) -> Bool {
  proved require from <= to <= @top and not @is_joined(from) and not @is_joined(to)
  claim @top == old @top and identical(@live, old @live)
  claim every at: Int {
    is_kept = @is_live(at) or not from <= at < to
    @in_use(at) == ((old self).in_use(at) and is_kept)
      and @is_joined(at) == ((old self).is_joined(at) and is_kept)
  }

  claim result or @is_like(old self)

  had_longer = @joined.clear_range_except(from, to, @live)
  had_single = @singles.clear_range_except(from, min(to, 64 * @singles.words.size), @live)
  had_longer or had_single
}

// Frees the granules of from..to that aren't kept, which have to make up whole quarantined blocks,
// and returns how many there were. Those before `middle` are the front of one such block. That may
// be huge, so it's cleared without being read.
pub fn Blocks.release_part(edit self, from: Size, middle: Size, to: Size, kept: Bitmap) -> Size {
  proved require @can_release(from, middle, to, kept)
  claim @top == old @top and identical(@live, old @live) and @has_released(old self, from, to, kept)
  claim result == kept.clear_before(to) - kept.clear_before(from)

  proof bitmap.all_are_clear(kept, from, middle)
  @joined.clear_range(from, middle)
  _ = @joined.clear_range_except(middle, to, kept)
  _ = @singles.clear_range_except(middle, min(to, 64 * @singles.words.size), kept)
  middle - from + kept.count_clear(middle, to)
}

pub spec fn is_released(at: Int, from: Int, to: Int, kept: Bitmap) -> Bool {
  from <= at < to and not kept.is_set(at)
}

pub spec fn Blocks.can_release(self, from: Int, middle: Int, to: Int, kept: Bitmap) -> Bool {
  0 <= from <= middle <= to <= min(64 * min(kept.words.size, @joined.words.size), 1 << 56)
    and middle % 64 == 0
    and (every at in from..middle { not kept.is_set(at) and @is_joined(at + 1) })
    and (every at in from..to { kept.is_set(at) or @in_quarantine(at) })
    and every at in from..to + 1 {
      if @is_joined(at) {
        is_released(at, from, to, kept) == is_released(at - 1, from, to, kept)
      }
    }
}

pub spec fn Blocks.has_released(self, before: Blocks, from: Int, to: Int, kept: Bitmap) -> Bool {
  every at: Int {
    @is_live(at) == before.is_live(at)
      and @in_use(at) == (before.in_use(at) and not is_released(at, from, to, kept))
      and @is_joined(at) == (before.is_joined(at) and not is_released(at, from, to, kept))
  }
}

// These are the blocks of `before`, except that some quarantined ones may be gone.
pub spec fn Blocks.has_lost_only_quarantined(self, before: Blocks) -> Bool {
  identical(@live, before.live) and @is_part_of(before) and every at: Size {
    if before.is_joined(at) { @in_use(at) == @in_use(at - 1) }
  }
}

// A word of the bitmap of granules that are in a block.
pub inline fn Blocks.used_word(self, index: Size) -> u64 {
  claim every at in 64 * index..64 * index + 64 { has_bit_for(result, at) == @in_use(at) }

  joined_to_next = (@joined.word(index) >> 1) | (@joined.word(index + 1) <<% 63)
  @live.word(index) | @joined.word(index) | joined_to_next | @singles.word(index)
}

pub inline fn Blocks.quarantined_word(self, index: Size) -> u64 {
  claim every at in 64 * index..64 * index + 64 { has_bit_for(result, at) == @in_quarantine(at) }

  @used_word(index) & ~@live.word(index)
}

// Returns the first place from `start` on where `size` granules below the top are all free.
pub fn Blocks.first_free(self, start: Size, size: Size) -> Size? {
  claim if result is some(from) {
    start <= from and from + size <= @top and @is_free(from, from + size)
  }

  // Each try begins at its far end, so in a full heap it skips `size` granules at a time.
  var from = start
  while size <= @top - from {
    decreases @top - from

    last_used = bitmap.last_set(0, from + size, i => @used_word(i)) else return from
    if last_used < from { return from }
    from = last_used + 1
  }

  none
}

// Returns the granules from the first quarantined one to the last, if there are any.
pub fn Blocks.quarantined_span(self) -> Span? {
  claim every at: Int {
    if @in_quarantine(at) { result is some(span) and span.from <= at < span.to }
  }

  claim if result is some(span) { span.to <= @top }

  from = try bitmap.first_set(0, @top, i => @quarantined_word(i))
  last = try bitmap.last_set(0, @top, i => @quarantined_word(i))
  Span { from, to: last + 1 }
}

pub fn Blocks.is_quarantined(self, at: Granule) -> Bool {
  claim result == @in_quarantine(at)

  at < @top and (@quarantined_word(at >> 6) >> (at & 63)) & 1 != 0
}

// Nearly every read is of a live block, which takes just one lookup.
pub inline fn Blocks.is_in_block(self, at: Granule) -> Bool {
  claim result == @in_use(at)

  @live.has(at) or @is_quarantined(at)
}

// Says whether the granules after `first`, up to and including `last`, are in its block.
pub inline fn Blocks.is_one_block(self, first: Size, last: Size) -> Bool {
  proved require first <= last
  claim result == (last < @top and every at in first + 1..last + 1 { @is_joined(at) })

  if last >= @top { return false }
  if last - first > 64 { return @is_one_long_block(first, last) }

  // This takes no branch on whether they're all in one word, which would be hard to predict.
  (low, high) = (@joined.words[first >> 6], @joined.words[last >> 6])
  after_first = (low >> 1 >> (first & 63)) | (high <<% (63 - (first & 63)))
  proof joins_after(low, high, first & 63)
  prove every k in 0..last - first { has_bit(after_first, k) == @is_joined(first + 1 + k) }
  proof low_ones(after_first)
  (~after_first).trailing_zeros() >= last - first
}

fn Blocks.is_one_long_block(self, first: Size, last: Size) -> Bool {
  require first <= last < @top
  claim result == every at in first + 1..last + 1 { @is_joined(at) }

  bitmap.first_set(first + 1, last + 1, i => ~@joined.word(i)) is none
}

// Returns the last granule in from..to that isn't joined to the one before it.
pub fn Blocks.last_start(self, from: Size, to: Size) -> Size? {
  claim if result is some(at) { from <= at < to and not @is_joined(at) }
  claim every at in (if result is some(last) { last + 1 } else { from })..to { @is_joined(at) }

  bitmap.last_set(from, to, i => ~@joined.word(i))
}

// Returns the last granule in from..to that's in a block, and set in `kept`.
pub fn Blocks.last_kept(self, from: Size, to: Size, kept: Bitmap) -> Size? {
  claim if result is some(at) { from <= at < to }
  claim every at in (if result is some(last) { last + 1 } else { from })..to {
    not (@in_use(at) and kept.is_set(at))
  }

  bitmap.last_set(from, to, i => @used_word(i) & kept.word(i))
}

// Returns the live or quarantined block that `at` is in.
pub fn Blocks.block_around(self, at: Size) -> Span {
  require at < @top
  claim result.from <= at < result.to <= @top
  claim not @is_joined(result.from) and not @is_joined(result.to)
  claim every later in result.from + 1..result.to { @is_joined(later) }
  claim if @in_use(at) { @is_block(result.from, result.to) }

  prove @top + 64 <= 64 * @joined.words.size and not @is_joined(0)
  from = bitmap.last_set(0, at + 1, i => ~@joined.word(i)) else never
  to = bitmap.first_set(at + 1, @top, i => ~@joined.word(i)) else @top
  prove every later in from + 1..to { @is_joined(later) }
  proof if @in_use(at) { joins_make_a_block(self, from, to) }
  Span { from, to }
}
