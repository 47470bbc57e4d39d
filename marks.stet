// The bitmap in which a sweep marks the granules that it has seen a reference to. Few are usually
// marked, so it's kept in pages, and only stores those that have a mark.
//
// SparseBitmap won't do here. A whole sweep's marks are scattered, and in 1 GiB a few thousand
// would fill in most of its pages, which are 32 times as large and each allocated separately.

import ./bitmap { Bitmap }

const page_words = 8
const page_bits = 64 * page_words

pub type Marks {
  // Where each page is in `words`. Those with no marks all share the one at 0.
  pages: List<Size>,
  words: List<u64>,
}
  claim @end() <= 1 << 56
  claim @words.size >= page_words and @words.size % page_words == 0
  claim every i in 0..page_words { @words[i] == 0 }
  claim every page in @pages { page % page_words == 0 and page < @words.size }
  claim every j in 0..@pages.size {
    every i in 0..j { @pages[i] == 0 or @pages[i] != @pages[j] }
  }

// Marks can be set on the granules before this one.
pub spec fn Marks.end(self) -> Int { page_bits * @pages.size }

pub spec fn Marks.has(self, at: Int) -> Bool {
  0 <= at < @end()
    and @words.get(@pages[at / page_bits] + at % page_bits / 64) is some(word)
    and bitmap.has_bit_for(word, at)
}

pub spec fn Marks.has_any(self, from: Int, to: Int) -> Bool {
  any at in from..to { @has(at) }
}

pub fn Marks.new(size: Size) -> Marks {
  claim result.end() >= size
  claim every at: Int { not result.has(at) }

  Marks { pages: List.filled(size.ceil_div(page_bits), 0), words: List.filled(page_words, 0) }
}

pub inline fn Marks.set(edit self, at: Size) {
  proved require at < @end()
  claim @end() == (old self).end()
  claim every other: Int { @has(other) == (other == at or (old self).has(other)) }

  edit page = @pages[at / page_bits]
  if page == 0 {
    page = @words.size
    @words.grow_by(page_words, 0)
  }

  @words[page + at % page_bits / 64] |= u64(1) << (at & 63)
}

// Returns the first mark at or after `from`.
pub fn Marks.first_from(self, from: Size) -> Size? {
  claim if result is some(at) { at >= from and @has(at) }
  claim every at: Int {
    if at >= from and @has(at) { result is some(first) and first <= at }
  }

  for number in from / page_bits..@pages.size {
    page = @pages[number]
    if page == 0 { continue }

    words = @words[page..page + page_words]
    start = number * page_bits
    if bitmap.first_set(max(from - start, 0), page_bits, i => words[i]) is some(at) {
      return start + at
    }
  }

  none
}

pub simd fn Marks.count(self) -> Int {
  var count = 0
  for word in @words { count += word.count_ones() }
  count
}

// Returns a plain bitmap of the marks and the bits of `others`, as far as that goes.
pub fn Marks.added_to(self, others: Bitmap) -> Bitmap {
  claim result.words.size == others.words.size
  claim every at in 0..64 * others.words.size {
    result.is_set(at) == (@has(at) or others.is_set(at))
  }

  var bits = others.duplicate()
  for i in 0..min(bits.words.size, page_words * @pages.size) {
    bits.words[i] |= @words[@pages[i / page_words] + i % page_words]
  }

  bits
}
