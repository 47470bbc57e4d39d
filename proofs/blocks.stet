// Lemmas for the claims in blocks.stet.

part of blocks

// Where the run of set bits from bit `start` upward ends.
spec fn run_end(word: u64, start: Int) -> Int {
  opaque

  require 0 <= start < 64
  claim start <= result <= 64
  claim every k in start..result { has_bit(word, k) }
  claim not has_bit(word, result)

  start + (~(word >> start)).trailing_zeros()
}

proof fn carry_clears_run(word: u64, start: Int) {
  require 0 <= start < 64
  claim run_from(u64(1) << start, word) == bits_between(start, run_end(word, start))
}

// What `quarantine` finds in a block's first word.
proof fn first_run(joins: u64, start: Int) {
  require 0 <= start < 64, not has_bit(joins, start)

  spec first = u64(1) << start
  spec end = run_end(joins | first, start)
  spec run = run_from(first, joins | first)

  claim end > start and run == bits_between(start, end)
  claim (run & joins).count_ones() == end - start - 1

  carry_clears_run(joins | first, start)
  prove run & joins == run & ~first by bits
  one_bit_fewer(start, end)
}

proof fn one_bit_fewer(start: Int, end: Int) {
  require 0 <= start < end <= 64
  claim (bits_between(start, end) & ~(u64(1) << start)).count_ones() == end - start - 1
}

// What it finds in each of the others.
proof fn later_run(joins: u64) {
  claim run_from(1, joins) == bits_between(0, run_end(joins, 0))
  claim run_from(1, joins) & joins == run_from(1, joins)

  carry_clears_run(joins, 0)
}

proof fn joins_after(low: u64, high: u64, start: Int) {
  require 0 <= start < 64
  claim every k in 0..64 {
    has_bit((low >> 1 >> start) | (high <<% (63 - start)), k)
      == (has_bit(low, start + 1 + k) or has_bit(high, start + 1 + k - 64))
  }
}

proof fn low_ones(word: u64) {
  claim every k in 0..64 { k >= (~word).trailing_zeros() or has_bit(word, k) }
  claim not has_bit(word, (~word).trailing_zeros())
}

pub spec fn Blocks.start_of(self, at: Int) -> Int {
  require 0 <= at
  claim 0 <= result <= at and not @is_joined(result)
  claim every later in result + 1..at + 1 { @is_joined(later) }

  if at == 0 or not @is_joined(at) { at } else { @start_of(at - 1) }
}

pub spec fn Blocks.end_of(self, at: Int) -> Int {
  require 0 <= at < @top
  decreases @top - at
  claim at < result <= @top and not @is_joined(result)
  claim every later in at + 1..result { @is_joined(later) }

  if at + 1 == @top or not @is_joined(at + 1) { at + 1 } else { @end_of(at + 1) }
}

pub proof fn joins_make_a_block(blocks: Blocks, from: Int, to: Int) {
  require 0 <= from < to, to <= blocks.top or blocks.in_use(to - 1)
  require not blocks.is_joined(from), not blocks.is_joined(to)
  require every at in from + 1..to { blocks.is_joined(at) }
  require to > from + 1 or blocks.in_use(from)
  claim blocks.is_block(from, to)

  prove to <= blocks.top
  prove every at in from..to { blocks.is_live(at) == blocks.is_live(from) }
}

// The block at first..end has become two, and the others are as they were.
pub proof fn splitting_keeps_blocks(before: Blocks, now: Blocks, first: Int, cut: Int, end: Int) {
  require before.is_block(first, end), first < cut < end, now.has_split(before, cut)
  claim every to in 0..now.top + 1 {
    every from in 0..to {
      now.is_block(from, to)
        == if from == first {
          to == cut
        } else if from == cut {
          to == end
        } else {
          before.is_block(from, to)
        }
    }
  }
}

pub proof fn same_counts(a: Blocks, b: Blocks, end: Int) {
  claim if every at in 0..end { a.is_live(at) == b.is_live(at) } {
    a.count_live(end) == b.count_live(end)
  }

  claim if every at in 0..end { a.in_quarantine(at) == b.in_quarantine(at) } {
    a.count_quarantined(end) == b.count_quarantined(end)
  }

  if end > 0 { same_counts(a, b, end - 1) }
}

// Of the granules from..to, just those from `kept` on are quarantined.
pub proof fn count_over(blocks: Blocks, from: Int, kept: Int, to: Int) {
  require 0 <= from <= kept <= to, every at in from..to { blocks.in_quarantine(at) == (at >= kept) }
  decreases to - from
  claim blocks.count_quarantined(to) == blocks.count_quarantined(from) + to - kept

  if to > from { count_over(blocks, from, min(kept, to - 1), to - 1) }
}

proof fn count_advances(earlier: Blocks, now: Blocks, from: Int, kept: Int, to: Int) {
  require 0 <= from <= kept <= to
  require every at in 0..to {
    now.in_quarantine(at) == if at < from { earlier.in_quarantine(at) } else { at >= kept }
  }

  claim now.count_quarantined(to) == earlier.count_quarantined(from) + to - kept
}

pub proof fn adding_counts(before: Blocks, now: Blocks, from: Size, to: Size, end: Int) {
  require from <= to, before.is_free(from, to), now.has_added(before, from, to)
  claim now.count_live(end) == before.count_live(end) + max(min(to, end) - from, 0)
  claim now.count_quarantined(end) == before.count_quarantined(end)

  if end > 0 { adding_counts(before, now, from, to, end - 1) }
}

pub proof fn freeing_counts(before: Blocks, now: Blocks, from: Size, to: Size, end: Int) {
  require before.is_live(from), now.has_freed(before, from, to)

  spec size = max(min(to, end) - from, 0)

  claim now.count_live(end) == before.count_live(end) - size
  claim now.count_quarantined(end) == before.count_quarantined(end) + size

  if end > 0 { freeing_counts(before, now, from, to, end - 1) }
}

pub proof fn none_is_counted(blocks: Blocks, end: Int) {
  claim (blocks.count_quarantined(end) == 0) == every at in 0..end { not blocks.in_quarantine(at) }
  claim if blocks.top == 0 { blocks.count_live(end) == 0 }

  if end > 0 { none_is_counted(blocks, end - 1) }
}

pub proof fn sweeping_keeps_blocks(before: Blocks, now: Blocks, marks: Marks, from: Int, to: Int) {
  require identical(now.live, before.live),
    now.is_part_of(before),
    now.has_swept(before, marks, before.top)
  claim now.is_block(from, to)
    == (before.is_block(from, to) and (before.is_live(from) or marks.has_any(from, to)))

  if now.is_block(from, to) {
    end = before.end_of(from)
    joins_make_a_block(before, from, end)
  }
}

proof fn whole_blocks_are_kept(blocks: Blocks, marks: Marks, seeds: Bitmap, kept: Bitmap) {
  spec end = 64 * blocks.live.words.size

  require kept.words.size == blocks.live.words.size
  require every at: Int {
    if marks.has(at) { blocks.in_quarantine(at) }
  }

  require every at in 0..end { seeds.is_set(at) == (marks.has(at) or blocks.is_live(at)) }
  require kept.has_filled_runs(seeds, blocks.joined)

  claim every to in 0..blocks.top + 1 {
    every from in 0..to {
      if blocks.is_block(from, to) {
        every at in from..to {
          kept.is_set(at) == (blocks.is_live(from) or marks.has_any(from, to))
        }
      }
    }
  } by {
    if blocks.is_block(from, to) {
      prove seeds.has_any(from, to) == (blocks.is_live(from) or marks.has_any(from, to))
    }
  }

  claim every at in 0..end {
    (blocks.in_use(at) or not kept.is_set(at))
      and (kept.is_set(at) or not blocks.is_live(at))
      and (kept.is_set(at) == kept.is_set(at - 1) or not blocks.is_joined(at))
  } by {
    if blocks.in_use(at) {
      prove blocks.joined.is_run(blocks.start_of(at), blocks.end_of(at))
    }
  }
}

// Counting a word's first bits counts the quarantined granules that they stand for.
proof fn word_counts(blocks: Blocks, index: Size, word: u64, count: Int) {
  require 0 <= count <= 64
  require every k in 0..64 { has_bit(word, k) == blocks.in_quarantine(64 * index + k) }
  claim blocks.count_quarantined(64 * index + count)
    == blocks.count_quarantined(64 * index) + (word & bits_between(0, count)).count_ones()

  if count > 0 {
    word_counts(blocks, index, word, count - 1)
    one_bit_more(word, count)
  }
}

proof fn none_past_top(blocks: Blocks, end: Int) {
  claim blocks.count_quarantined(end) == blocks.count_quarantined(min(end, blocks.top))
}

pub proof fn releasing_counts(
  before: Blocks,
  now: Blocks,
  from: Size,
  to: Size,
  kept: Bitmap,
  end: Int,
) {
  require from <= to, now.has_released(before, from, to, kept)
  require every at in from..to { kept.is_set(at) or before.in_quarantine(at) }
  claim before.count_quarantined(end) - now.count_quarantined(end)
    == kept.clear_before(max(from, min(end, to))) - kept.clear_before(from)

  if end > 0 { releasing_counts(before, now, from, to, kept, end - 1) }
}

pub proof fn losing_keeps_blocks(before: Blocks, now: Blocks, from: Int, to: Int) {
  require now.has_lost_only_quarantined(before)
  claim now.is_block(from, to) == (before.is_block(from, to) and now.in_use(from))
  claim if before.is_block(from, to) {
    every at in from..to { now.in_use(at) == now.in_use(from) }
  }

  if before.is_block(from, to) {
    prove every at in from..to { now.in_use(at) == now.in_use(from) }
  }
}
