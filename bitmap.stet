// Rows of bits, which are edited and searched a word at a time.

part proofs/bitmap

// Bit i is bit `i % 64` of word `i / 64`.
pub type Bitmap { pub words: List<u64> = [] }

// What claims mean by a bit. Those that the bitmap hasn't grown to cover are clear.
pub spec fn Bitmap.is_set(self, at: Int) -> Bool {
  0 <= at < 64 * @words.size and has_bit_for(@words[at / 64], at)
}

// Reads the bit `at` of a row from the word that holds it.
pub spec fn has_bit_for(word: u64, at: Int) -> Bool { has_bit(word, at % 64) }

// Returns a bitmap whose bits are all clear.
pub fn Bitmap.new(size: Size) -> Bitmap {
  claim 64 * result.words.size >= size
  claim every at: Int { not result.is_set(at) }

  var bits = Bitmap.with_room_for(size)
  bits.grow_to(size)
  bits
}

// Returns a bitmap of no bits yet. Lookups are scattered, and reserving the list gets it huge
// pages.
pub fn Bitmap.with_room_for(size: Size) -> Bitmap {
  claim result.words.is_empty()

  var words = List<u64>()
  words.reserve(size.ceil_div(64) + 1)
  Bitmap { words }
}

// Returns a copy that has huge pages too.
pub fn Bitmap.duplicate(self) -> Bitmap {
  claim result.words == @words

  var words = List<u64>()
  words.reserve(@words.size)
  words.extend(@words)
  Bitmap { words }
}

// Adds clear bits. It keeps a spare word after the last one in use, so a search or a lookup can
// stop there with no special case.
pub inline fn Bitmap.grow_to(edit self, size: Size) {
  claim every at: Int { @is_set(at) == (old self).is_set(at) }

  @words.grow_to(size.ceil_div(64) + 1, 0)
}

// Bits that the bitmap hasn't grown to cover are clear.
pub inline fn Bitmap.word(self, index: Int) -> u64 { @words.get(index) else 0 }

pub inline fn Bitmap.has(self, at: Int) -> Bool {
  claim result == @is_set(at)

  @words.get(at >> 6) is some(word) and (word >> (at & 63)) & 1 != 0
}

pub fn Bitmap.set(edit self, at: Size) {
  proved require at < 64 * @words.size
  claim every other: Int { @is_set(other) == (other == at or (old self).is_set(other)) }

  @words[at >> 6] |= u64(1) << (at & 63)
}

pub fn Bitmap.clear(edit self, at: Size) {
  proved require at < 64 * @words.size
  claim every other: Int { @is_set(other) == (other != at and (old self).is_set(other)) }

  @words[at >> 6] &= ~(u64(1) << (at & 63))
}

pub fn Bitmap.set_range(edit self, from: Size, to: Size) {
  proved require to <= 64 * @words.size
  claim @words.size == old @words.size
  claim every at: Int { @is_set(at) == (from <= at < to or (old self).is_set(at)) }

  if from >= to { return }

  (first, last) = (from >> 6, (to - 1) >> 6)
  if first == last {
    @words[first] |= bits_from(from) & bits_through(to - 1)
    return
  }

  @words[first] |= bits_from(from)
  @words[first + 1..last].fill(u64.max_value())
  @words[last] |= bits_through(to - 1)
}

pub fn Bitmap.clear_range(edit self, from: Size, to: Size) {
  proved require to <= 64 * @words.size
  claim @words.size == old @words.size
  claim every at: Int {
    @is_set(at) == (not from <= at < to and (old self).is_set(at))
  }

  if from >= to { return }

  (first, last) = (from >> 6, (to - 1) >> 6)
  if first == last {
    @words[first] &= ~(bits_from(from) & bits_through(to - 1))
    return
  }

  @words[first] &= ~bits_from(from)
  @words[first + 1..last].fill(0)
  @words[last] &= ~bits_through(to - 1)
}

pub spec fn Bitmap.clear_before(self, end: Int) -> Int {
  claim 0 <= result <= max(end, 0)

  if end <= 0 { 0 } else { @clear_before(end - 1) + Int(not @is_set(end - 1)) }
}

// Counts the clear bits in from..to, which starts at the edge of a word.
pub simd fn Bitmap.count_clear(self, from: Size, to: Size) -> Size {
  proved require from % 64 == 0 and from <= to <= 64 * @words.size
  claim result == @clear_before(to) - @clear_before(from) and result <= to - from

  var count = to - from
  for i in from / 64..to / 64 {
    invariant count == @clear_before(64 * i) - @clear_before(from) + to - 64 * i

    proof word_clears(self, i, 64)
    count -= @words[i].count_ones()
  }

  proof if to % 64 != 0 { word_clears(self, to / 64, to % 64) }
  prove ~bits_from(to) == bits_between(0, to % 64)
  if to % 64 != 0 { count -= (@words[to / 64] & ~bits_from(to)).count_ones() }
  count
}

// Clears the bits in from..to that aren't set in `kept`, and says whether that changed any.
pub fn Bitmap.clear_range_except(edit self, from: Size, to: Size, kept: Bitmap) -> Bool {
  proved require from >= to or to <= 64 * min(@words.size, kept.words.size)
  claim every at: Int {
    @is_set(at) == ((old self).is_set(at) and (not from <= at < to or kept.is_set(at)))
  }

  claim every at: Int { result or @is_set(at) == (old self).is_set(at) }
  claim @words.size == old @words.size

  if from >= to { return false }

  (first, last) = (from >> 6, (to - 1) >> 6)
  (before, after) = (@words[first] & ~bits_from(from), @words[last] & ~bits_through(to - 1))

  // The bits outside the range are set aside, so that the loop can work on whole words.
  @words[first] ^= before
  @words[last] ^= after
  has_changed = keep_only(edit @words[first..=last], kept.words[first..=last])
  @words[first] |= before
  @words[last] |= after
  has_changed
}

simd fn keep_only(edit words: [u64], kept: [u64]) -> Bool {
  require kept.size == words.size
  claim every i in 0..words.size { words[i] == (old words)[i] & kept[i] }
  claim result or words == old words

  var cleared: u64 = 0
  for i in 0..words.size {
    cleared |= words[i] & ~kept[i]
    words[i] &= kept[i]
  }

  cleared != 0
}

// Sets all of each run that has a set bit. A bit is in the same run as the one before it if it's
// set in `joins`.
pub fn Bitmap.fill_runs(edit self, joins: Bitmap) {
  proved require @words.size == joins.words.size
  claim @words.size == old @words.size
  claim @has_filled_runs(old self, joins)

  @spread_up(joins, 0, @words.size)
  spec raised = self
  @spread_down(joins, 0, @words.size)
  prove every to in 0..64 * @words.size + 1 {
    every from in 0..to {
      if joins.is_run(from, to) {
        every at in from..to { @is_set(at) == (old self).has_any(from, to) }
      }
    }
  } by {
    if joins.is_run(from, to) {
      reaches_end(old self, raised, joins, 0, @words.size, from, to)
      reaches_start(raised, self, joins, 0, @words.size, from, to)
    }
  }
}

// Does the same within the words first..end, as if the runs stopped at their edges.
pub fn Bitmap.fill_runs_within(edit self, joins: Bitmap, first: Size, end: Size) {
  proved require first <= end <= min(@words.size, joins.words.size)
  claim @words.size == old @words.size
  claim every at: Int {
    if 64 * first <= at < 64 * end {
      @is_set(at) or not (old self).is_set(at)
    } else {
      @is_set(at) == (old self).is_set(at)
    }
  }

  claim every at in 64 * first + 1..64 * end {
    if joins.is_set(at) { @is_set(at) == @is_set(at - 1) }
  }

  claim @has_filled_within(old self, joins, 64 * first, 64 * end)

  @spread_up(joins, first, end)
  spec raised = self
  @spread_down(joins, first, end)
  prove every to in 64 * first..64 * end + 1 {
    every from in 64 * first..to {
      if joins.is_run_within(from, to, 64 * first, 64 * end) {
        every at in from..to { @is_set(at) == (old self).has_any(from, to) }
      }
    }
  } by {
    if joins.is_run_within(from, to, 64 * first, 64 * end) {
      reaches_end(old self, raised, joins, first, end, from, to)
      reaches_start(raised, self, joins, first, end, from, to)
    }
  }
}

pub spec fn Bitmap.has_filled_within(
  self,
  before: Bitmap,
  joins: Bitmap,
  low: Int,
  high: Int,
) -> Bool {
  every to in low..high + 1 {
    every from in low..to {
      if joins.is_run_within(from, to, low, high) {
        every at in from..to { @is_set(at) == before.has_any(from, to) }
      }
    }
  }
}

pub spec fn Bitmap.is_run_within(self, from: Int, to: Int, low: Int, high: Int) -> Bool {
  (from == low or not @is_set(from))
    and (to == high or not @is_set(to))
    and every at in from + 1..to { @is_set(at) }
}

pub spec fn Bitmap.has_filled_runs(self, before: Bitmap, joins: Bitmap) -> Bool {
  every to in 0..64 * @words.size + 1 {
    every from in 0..to {
      if joins.is_run(from, to) {
        every at in from..to { @is_set(at) == before.has_any(from, to) }
      }
    }
  }
}

pub spec fn Bitmap.is_run(self, from: Int, to: Int) -> Bool {
  not @is_set(from) and not @is_set(to) and every at in from + 1..to { @is_set(at) }
}

pub spec fn Bitmap.has_any(self, from: Int, to: Int) -> Bool {
  any at in from..to { @is_set(at) }
}

// Sets the bits from each set one to the end of its run, within the words first..end.
fn Bitmap.spread_up(edit self, joins: Bitmap, first: Size, end: Size) {
  proved require first <= end <= min(@words.size, joins.words.size)
  claim @words.size == old @words.size
  claim every at: Int { @has_spread_up(old self, joins, first, end, at) }

  var below: u64 = 0
  for i in first..end {
    invariant @words.size == old @words.size and below == if i == first { 0 } else { @word(i - 1) }

    // The words below this one are finished.
    invariant every at: Int { @has_spread_up(old self, joins, first, i, at) }

    below = spread_up_in_word(@words[i], joins.words[i], below)
    @words[i] = below
  }
}

// Adding a bit to a row of links carries to the row's end, and clears what it passes.
inline fn spread_up_in_word(word: u64, links: u64, below: u64) -> u64 {
  claim every k in 0..64 {
    before = if k == 0 { has_bit(below, 63) } else { has_bit(result, k - 1) }
    has_bit(result, k) == (has_bit(word, k) or (has_bit(links, k) and before))
  }

  next = ((word <<% 1) | (below >> 63)) & links
  word | next | (links & ~(links +% next))
}

// Sets the bits from each set one back to the start of its run, within the words first..end.
fn Bitmap.spread_down(edit self, joins: Bitmap, first: Size, end: Size) {
  proved require first <= end <= min(@words.size, joins.words.size)
  claim @words.size == old @words.size
  claim every at: Int { @has_spread_down(old self, joins, first, end, at) }

  var above: u64 = 0
  for i in reverse first..end {
    invariant above == if i == end { 0 } else { @word(i) & joins.word(i) }

    // The words above this one are finished.
    invariant every at: Int { @has_spread_down(old self, joins, i, end, at) }

    links = joins.words[i]
    @words[i] = spread_down_in_word(@words[i], links, above)
    above = @words[i] & links
  }
}

// A carry only goes up, so this doubles its reach in each step instead.
inline fn spread_down_in_word(word: u64, links: u64, above: u64) -> u64 {
  claim every k in 0..64 {
    after = if k == 63 {
      has_bit(above, 0)
    } else {
      has_bit(result, k + 1) and has_bit(links, k + 1)
    }

    has_bit(result, k) == (has_bit(word, k) or after)
  }

  var bits = word | (above <<% 63), reaches = links >> 1

  // Most words have no run that's partly set.
  if ((bits >> 1) & reaches & ~bits) == 0 { return bits }
  for step in 0..6 {
    bits |= (bits >> (1 << step)) & reaches
    reaches &= reaches >> (1 << step)
  }

  bits
}

// Returns the first set bit in from..to. The words come from a function, so that a caller can
// search several bitmaps combined.
pub inline fn first_set(from: Size, to: Size, word_at: fn(Size) -> u64) -> Size? {
  claim if result is some(at) { from <= at < to and has_bit_for(word_at(at / 64), at) }
  claim every at in from..(result else to) { not has_bit_for(word_at(at / 64), at) }

  if from >= to { return none }

  var mask = bits_from(from)
  for index in from >> 6..=(to - 1) >> 6 {
    invariant every at in from..64 * index { not has_bit_for(word_at(at / 64), at) }
    invariant every k in 0..64 { has_bit(mask, k) == (64 * index + k >= from) }

    word = word_at(index) & mask
    if word != 0 {
      at = index * 64 + word.trailing_zeros()
      return if at < to { at } else { none }
    }

    mask = u64.max_value()
  }

  none
}

// Returns the last set bit in from..to.
pub inline fn last_set(from: Size, to: Size, word_at: fn(Size) -> u64) -> Size? {
  claim if result is some(at) { from <= at < to and has_bit_for(word_at(at / 64), at) }
  claim every at in (if result is some(last) { last + 1 } else { from })..to {
    not has_bit_for(word_at(at / 64), at)
  }

  if from >= to { return none }

  var mask = bits_through(to - 1)
  for index in reverse from >> 6..=(to - 1) >> 6 {
    invariant every at in 64 * (index + 1)..to { not has_bit_for(word_at(at / 64), at) }
    invariant every k in 0..64 { has_bit(mask, k) == (64 * index + k < to) }

    word = word_at(index) & mask
    if word != 0 {
      proof highest_bit(word)
      at = index * 64 + 63 - word.leading_zeros()
      return if at >= from { at } else { none }
    }

    mask = u64.max_value()
  }

  none
}

// The bit `at` and those above it, within its word.
pub fn bits_from(at: Int) -> u64 {
  claim every k in 0..64 { has_bit(result, k) == (k >= at & 63) }

  u64.max_value() <<% (at & 63)
}

// The bit `at` and those below it, within its word.
pub fn bits_through(at: Int) -> u64 {
  claim every k in 0..64 { has_bit(result, k) == (k <= at & 63) }

  u64.max_value() >> (63 - (at & 63))
}

proof fn highest_bit(word: u64) {
  require word != 0
  claim has_bit(word, 63 - word.leading_zeros())
  claim every k in 0..64 { k <= 63 - word.leading_zeros() or not has_bit(word, k) }
}
