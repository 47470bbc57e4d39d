// Fixed-size rows of bits, which are edited and searched a word at a time.

// Bit i is bit `i % 64` of word `i / 64`.
pub type Bitmap { pub words: List<u64> }

// Returns a bitmap whose bits are all clear. It has a spare word after the last one in use, so a
// search or a lookup can stop there with no special case.
pub fn Bitmap.new(size: Size) -> Bitmap {
  count = size.ceil_div(64) + 1

  // Lookups are scattered, and reserving the list first gets it huge pages.
  var words = List<u64>()
  words.reserve(count)
  words.grow_by(count, 0)
  Bitmap { words }
}

pub fn Bitmap.has(self, at: Size) -> Bool { (@words[at >> 6] >> (at & 63)) & 1 != 0 }

pub fn Bitmap.set(edit self, at: Size) { @words[at >> 6] |= u64(1) << (at & 63) }

pub fn Bitmap.clear(edit self, at: Size) { @words[at >> 6] &= ~(u64(1) << (at & 63)) }

pub fn Bitmap.set_range(edit self, from: Size, to: Size) {
  each_word(from, to, (index, mask) => { @words[index] |= mask })
}

pub fn Bitmap.clear_range(edit self, from: Size, to: Size) {
  each_word(from, to, (index, mask) => { @words[index] &= ~mask })
}

// Calls `visit` with each word that from..to touches, and the bits that it covers there.
pub inline fn each_word(from: Size, to: Size, visit: fn(Size, u64)) {
  if from >= to { return }

  last = (to - 1) >> 6
  var mask = bits_from(from)
  for index in from >> 6..last {
    visit(index, mask)
    mask = u64.max_value()
  }

  visit(last, mask & bits_through(to - 1))
}

// Returns the first set bit in from..to. The words come from a function, so that a caller can
// search several bitmaps combined.
pub inline fn first_set(from: Size, to: Size, word_at: fn(Size) -> u64) -> Size? {
  if from >= to { return none }

  var mask = bits_from(from)
  for index in from >> 6..=(to - 1) >> 6 {
    word = word_at(index) & mask
    if word != 0 {
      at = index * 64 + word.trailing_zeros()
      return if at < to { at } else { none }
    }

    mask = u64.max_value()
  }

  none
}

// Returns the last set bit in 0..to.
pub inline fn last_set(to: Size, word_at: fn(Size) -> u64) -> Size? {
  if to == 0 { return none }

  var mask = bits_through(to - 1)
  for index in reverse 0..=(to - 1) >> 6 {
    word = word_at(index) & mask
    if word != 0 { return index * 64 + 63 - word.leading_zeros() }
    mask = u64.max_value()
  }

  none
}

// The bit `at` and those above it, within its word.
fn bits_from(at: Size) -> u64 { u64.max_value() <<% (at & 63) }

// The bit `at` and those below it, within its word.
fn bits_through(at: Size) -> u64 { u64.max_value() >> (63 - (at & 63)) }
