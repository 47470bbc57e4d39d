// Terms and lemmas for the claims in bitmap.stet.

part of bitmap

// The bit is set if it was before, or if the one below it in its run is now, and they're both in
// the words first..end.
spec fn Bitmap.has_spread_up(
  self,
  before: Bitmap,
  joins: Bitmap,
  first: Int,
  end: Int,
  at: Int,
) -> Bool {
  @is_set(at)
    == (before.is_set(at) or (64 * first < at < 64 * end and joins.is_set(at) and @is_set(at - 1)))
}

spec fn Bitmap.has_spread_down(
  self,
  before: Bitmap,
  joins: Bitmap,
  first: Int,
  end: Int,
  at: Int,
) -> Bool {
  @is_set(at)
    == (before.is_set(at)
      or (64 * first < at + 1 < 64 * end and joins.is_set(at + 1) and @is_set(at + 1)))
}

proof fn reaches_end(
  before: Bitmap,
  now: Bitmap,
  joins: Bitmap,
  first: Int,
  end: Int,
  from: Int,
  to: Int,
) {
  require 64 * first <= from < to <= 64 * end, from == 64 * first or not joins.is_set(from)
  require every at in from + 1..to { joins.is_set(at) }
  require every at in from..to { now.has_spread_up(before, joins, first, end, at) }
  decreases to - from
  claim now.is_set(to - 1) == before.has_any(from, to)
  claim now.is_set(to - 1) == now.has_any(from, to)

  if from < to - 1 { reaches_end(before, now, joins, first, end, from, to - 1) }
}

proof fn reaches_start(
  before: Bitmap,
  now: Bitmap,
  joins: Bitmap,
  first: Int,
  end: Int,
  from: Int,
  to: Int,
) {
  require 64 * first <= from < to <= 64 * end, to == 64 * end or not joins.is_set(to)
  require every at in from + 1..to { joins.is_set(at) }
  require every at in from..to { now.has_spread_down(before, joins, first, end, at) }
  require every at in from..to { before.is_set(to - 1) or not before.is_set(at) }
  decreases to - from
  claim every at in from..to { now.is_set(at) == before.is_set(to - 1) }

  if from + 1 < to { reaches_start(before, now, joins, first, end, from + 1, to) }
}

pub spec fn bits_between(start: Int, end: Int) -> u64 {
  require 0 <= start < 64, start <= end <= 64
  claim every k in 0..64 { has_bit(result, k) == (start <= k < end) }
  claim result.count_ones() == end - start

  if end == 0 {
    0
  } else {
    (u64.max_value() <<% start) & (u64.max_value() >> (64 - end))
  }
}

pub proof fn one_bit_more(word: u64, count: Int) {
  require 0 < count <= 64
  claim (word & bits_between(0, count)).count_ones()
    == (word & bits_between(0, count - 1)).count_ones() + Int(has_bit(word, count - 1))
}

// Counting a word's first bits counts those of the row that they stand for.
proof fn word_clears(bits: Bitmap, index: Size, count: Int) {
  require 0 <= count <= 64, index < bits.words.size
  claim bits.clear_before(64 * index + count)
    == bits.clear_before(64 * index)
      + count
      - (bits.words[index] & bits_between(0, count)).count_ones()

  if count > 0 {
    word_clears(bits, index, count - 1)
    one_bit_more(bits.words[index], count)
  }
}

pub proof fn all_are_clear(bits: Bitmap, from: Int, to: Int) {
  require 0 <= from <= to, not bits.has_any(from, to)
  decreases to - from
  claim bits.clear_before(to) == bits.clear_before(from) + to - from

  if to > from { all_are_clear(bits, from, to - 1) }
}

pub proof fn none_is_clear(bits: Bitmap, from: Int, to: Int) {
  require 0 <= from <= to
  decreases to - from
  claim bits.clear_before(to) >= bits.clear_before(from)
  claim if bits.clear_before(to) == bits.clear_before(from) {
    every at in from..to { bits.is_set(at) }
  }

  if to > from { none_is_clear(bits, from, to - 1) }
}
