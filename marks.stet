// The bitmap in which a sweep marks the granules that it has seen a reference to. Few are usually
// marked, so it's kept in pages, and only stores those that have a mark.

import ./bitmap

const page_words = 8
const page_bits = 64 * page_words

pub type Marks {
  // Where each page is in `words`. Those with no marks all share the one at 0.
  pages: List<Size>,
  words: List<u64>,
}

pub fn Marks.new(size: Size) -> Marks {
  Marks { pages: List.filled(size.ceil_div(page_bits), 0), words: List.filled(page_words, 0) }
}

pub inline fn Marks.set(edit self, at: Size) {
  edit page = @pages[at / page_bits]
  if page == 0 {
    page = @words.size
    @words.grow_by(page_words, 0)
  }

  @words[page + at % page_bits / 64] |= u64(1) << (at & 63)
}

// Returns the first mark at or after `from`.
pub fn Marks.first_from(self, from: Size) -> Size? {
  for number in from / page_bits..@pages.size {
    page = @pages[number]
    if page == 0 { continue }

    start = number * page_bits
    if bitmap.first_set(max(from - start, 0), page_bits, i => @words[page + i]) is some(at) {
      return start + at
    }
  }

  none
}
