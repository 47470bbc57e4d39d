// A bitmap that costs almost nothing to make or to drop, however large it is. It's kept in pages,
// which each take memory only once a bit is set.
//
// Marks won't do for a stepped sweep, since no step may do a whole heap's work. Its table has 32
// times as many pages to set up, and they share one list, which may be copied whenever it grows
// and can't give a page back.

import ./bitmap { Bitmap }

const page_words = 256
const page_bits = 64 * page_words

pub type SparseBitmap { pages: List<Bitmap> }

// Bits can be set before this one.
pub spec fn SparseBitmap.end(self) -> Int { page_bits * @pages.size }

pub spec fn SparseBitmap.is_set(self, at: Int) -> Bool {
  0 <= at < @end() and @pages[at / page_bits].is_set(at % page_bits)
}

pub fn SparseBitmap.new(size: Size) -> SparseBitmap {
  claim result.end() >= size
  claim every at: Int { not result.is_set(at) }

  SparseBitmap { pages: List.filled(size.ceil_div(page_bits), Bitmap {}) }
}

pub inline fn SparseBitmap.word(self, index: Size) -> u64 {
  proved require 64 * index < @end()
  claim every at in 64 * index..64 * index + 64 { bitmap.has_bit_for(result, at) == @is_set(at) }

  @pages[index / page_words].word(index % page_words)
}

pub fn SparseBitmap.set_range(edit self, from: Size, to: Size) {
  proved require from >= to or to <= @end()
  claim @end() == (old self).end()
  claim every at: Int { @is_set(at) == (from <= at < to or (old self).is_set(at)) }

  if from >= to { return }
  for number in from / page_bits..to.ceil_div(page_bits) {
    start = number * page_bits
    edit page = @pages[number]
    page.grow_to(page_bits)
    page.set_range(max(from - start, 0), min(to - start, page_bits))
  }
}

// Gives back the memory of each page that ends after `from`, and by `to`.
pub fn SparseBitmap.drop_pages(edit self, from: Size, to: Size) {
  proved require to <= @end()
  claim @end() == (old self).end()
  claim every at: Int { at < to or @is_set(at) == (old self).is_set(at) }

  for number in from / page_bits..to / page_bits { @pages[number] = Bitmap {} }
}
