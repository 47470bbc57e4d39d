// Terms and lemmas for the claims in bitmap.stet.

part of bitmap

// The bit is set if it was before, or if the one below it in its run is now, and they're both in
// the words first..end.
spec fn Bitmap.has_spread_up(
  self,
  before: Bitmap,
  joins: Bitmap,
  first: Int,
  end: Int,
  at: Int,
) -> Bool {
  @is_set(at)
    == (before.is_set(at) or (64 * first < at < 64 * end and joins.is_set(at) and @is_set(at - 1)))
}

spec fn Bitmap.has_spread_down(
  self,
  before: Bitmap,
  joins: Bitmap,
  first: Int,
  end: Int,
  at: Int,
) -> Bool {
  @is_set(at)
    == (before.is_set(at)
      or (64 * first < at + 1 < 64 * end and joins.is_set(at + 1) and @is_set(at + 1)))
}

proof fn reaches_end(
  before: Bitmap,
  now: Bitmap,
  joins: Bitmap,
  first: Int,
  end: Int,
  from: Int,
  to: Int,
) {
  require 64 * first <= from < to <= 64 * end, from == 64 * first or not joins.is_set(from)
  require every at in from + 1..to { joins.is_set(at) }
  require every at in from..to { now.has_spread_up(before, joins, first, end, at) }
  decreases to - from
  claim now.is_set(to - 1) == before.has_any(from, to)
  claim now.is_set(to - 1) == now.has_any(from, to)

  if from < to - 1 { reaches_end(before, now, joins, first, end, from, to - 1) }
}

proof fn reaches_start(
  before: Bitmap,
  now: Bitmap,
  joins: Bitmap,
  first: Int,
  end: Int,
  from: Int,
  to: Int,
) {
  require 64 * first <= from < to <= 64 * end, to == 64 * end or not joins.is_set(to)
  require every at in from + 1..to { joins.is_set(at) }
  require every at in from..to { now.has_spread_down(before, joins, first, end, at) }
  require every at in from..to { before.is_set(to - 1) or not before.is_set(at) }
  decreases to - from
  claim every at in from..to { now.is_set(at) == before.is_set(to - 1) }

  if from + 1 < to { reaches_start(before, now, joins, first, end, from + 1, to) }
}
