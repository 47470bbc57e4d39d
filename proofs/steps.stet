// Terms and lemmas for the claims in steps.stet.

part of steps

// An address below this base wraps to beyond the end of any heap.
pub spec fn is_base(base: u64) -> Bool { 0 < base < 0xff00_0000_0000_0000 }

pub spec fn SteppedSweep.will_read(self, offset: Int) -> Bool {
  @read_to * granule_bytes <= offset < @end * granule_bytes
}

// The word points at no suspect.
pub spec fn SteppedSweep.has_cleared(self, word: u64, base: u64) -> Bool {
  word < base or not @is_suspect((word - base) / granule_bytes)
}

// The last step of a pass may have little to do, so each pass is allowed a whole budget more.
spec fn pass_backlog(granules: Int, weight: Int, budget: Int) -> Int {
  if granules > 0 { weight * granules + budget } else { 0 }
}

pub spec fn SteppedSweep.is_new_for(self, blocks: Blocks) -> Bool {
  blocks.top <= @end < blocks.top + 64 and @listed_to == 0 and @suspects_all(0, @end)
}

// Since `before`, it has cleared just the suspects that these words point at.
spec fn SteppedSweep.has_held(self, before: SteppedSweep, words: [u64], base: u64) -> Bool {
  @is_level_with(before) and @used_to == before.used_to and every at: Int {
    @is_suspect(at)
      == (before.is_suspect(at) and not any word in words { points_into(word, base, at, at + 1) })
  }
}

pub spec fn SteppedSweep.has_cleared_only_targets(
  self,
  before: SteppedSweep,
  memory: [u8],
  base: u64,
) -> Bool {
  every at: Int {
    @is_suspect(at) or not before.is_suspect(at) or any offset: Size {
      is_word(memory, offset) and points_into(memory.load_le64(offset), base, at, at + 1)
    }
  }
}

// Each granule that's gone was a suspect, and nothing points at it.
pub spec fn has_released_only_unmentioned(
  sweep: SteppedSweep,
  earlier: Blocks,
  later: Blocks,
  memory: [u8],
  base: u64,
  roots: [u64],
) -> Bool {
  every at: Int {
    if earlier.in_use(at) and not later.in_use(at) {
      sweep.is_suspect(at) and not is_pointed_at(memory, base, roots, at, at + 1)
    }
  }
}

// A quarantined block that was all suspects still is, unless it's gone or something points at it.
pub spec fn has_spared_only_mentioned(
  before: SteppedSweep,
  now: SteppedSweep,
  earlier: Blocks,
  later: Blocks,
  memory: [u8],
  base: u64,
  roots: [u64],
) -> Bool {
  every from: Size {
    every to: Size {
      if earlier.is_block(from, to)
          and not earlier.is_live(from)
          and before.suspects_all(from, to) {
        now.suspects_all(from, to)
          or not later.in_use(from)
          or is_pointed_at(memory, base, roots, from, to)
      }
    }
  }
}

// Only suspects are gone, and a block that was all suspects is gone or still is.
spec fn has_released_just_suspects(
  before: SteppedSweep,
  now: SteppedSweep,
  earlier: Blocks,
  later: Blocks,
) -> Bool {
  (every at: Int {
    later.in_use(at) == earlier.in_use(at) or before.is_suspect(at)
  })
    and every from: Size {
      every to: Size {
        if earlier.is_block(from, to) and before.suspects_all(from, to) {
          now.suspects_all(from, to) or not later.in_use(from)
        }
      }
    }
}

// A word that isn't in a live block is zero.
pub proof fn only_live_words_point(memory: [u8], blocks: Blocks, offset: Size) {
  require scan.is_zero_unless_live(memory, blocks)
  claim if is_word(memory, offset) {
    memory.load_le64(offset) == 0 or blocks.is_live(offset / granule_bytes)
  }
}

proof fn part_is_seen(
  before: SteppedSweep,
  now: SteppedSweep,
  memory: [u8],
  blocks: Blocks,
  base: u64,
) {
  require before.fits(blocks), before.has_seen(memory, base), scan.is_heap(memory, blocks, base)
  require before.listed_to == before.end, now.listed_to == now.end, now.narrows(before)
  require scan.has_marked(
    now.kept,
    memory,
    blocks,
    base,
    before.read_to * granule_bytes,
    now.read_to * granule_bytes,
    before.span.from,
    before.span.to,
  )
  claim now.has_seen(memory, base)

  prove every offset: Size {
    if is_word(memory, offset) and not now.will_read(offset) {
      now.has_cleared(memory.load_le64(offset), base)
    }
  } by {
    only_live_words_point(memory, blocks, offset)
  }
}

proof fn only_targets_are_spared(
  before: SteppedSweep,
  now: SteppedSweep,
  memory: [u8],
  blocks: Blocks,
  base: u64,
) {
  require before.listed_to == before.end,
    now.listed_to == now.end,
    now.decided_to == before.decided_to
  require scan.has_marked_only_targets(before.kept, now.kept, memory, blocks, base)
  claim has_spared_only_mentioned(before, now, blocks, blocks, memory, base, [])

  prove every from: Size {
    every to: Size {
      every at in from..to {
        if blocks.is_block(from, to) and before.is_suspect(at) and not now.is_suspect(at) {
          is_pointed_at(memory, base, [], from, to)
        }
      }
    }
  } by {
    prove every offset: Size {
      every target: Size {
        if scan.is_stale_link(memory, blocks, base, offset, target)
            and scan.is_marked_with(blocks, target / granule_bytes, at) {
          is_pointed_at(memory, base, [], from, to)
        }
      }
    } by {
      marked_in_block(blocks, from, to, target / granule_bytes, at)
    }
  }
}

proof fn releasing_is_right(
  before: SteppedSweep,
  rooted: SteppedSweep,
  now: SteppedSweep,
  earlier: Blocks,
  later: Blocks,
  memory: [u8],
  base: u64,
  roots: [u64],
) {
  require before.read_to == before.end,
    before.has_seen(memory, base),
    rooted.has_held(before, roots, base)
  require now.narrows(rooted), has_released_just_suspects(rooted, now, earlier, later)
  claim now.has_seen(memory, base)
  claim has_released_only_unmentioned(before, earlier, later, memory, base, roots)
  claim has_spared_only_mentioned(before, now, earlier, later, memory, base, roots)
}

// How many of the granules before `end` are in quarantine, and sure to outlast this sweep.
pub spec fn SteppedSweep.count_spared(self, blocks: Blocks, end: Int) -> Int {
  claim 0 <= result <= blocks.count_quarantined(end)

  if end <= 0 {
    0
  } else {
    @count_spared(blocks, end - 1) + Int(@spares(blocks, end - 1))
  }
}

pub spec fn SteppedSweep.spares(self, blocks: Blocks, at: Int) -> Bool {
  blocks.in_quarantine(at) and not @is_suspect(at)
}

// All that was spared still is, and so are the granules from..to, which weren't.
pub proof fn more_is_spared(
  before: SteppedSweep,
  earlier: Blocks,
  now: SteppedSweep,
  later: Blocks,
  from: Size,
  to: Size,
  end: Int,
) {
  require every at: Int { now.spares(later, at) or not before.spares(earlier, at) }
  require every at in from..to { now.spares(later, at) and not before.spares(earlier, at) }
  claim now.count_spared(later, end)
    >= before.count_spared(earlier, end) + max(min(to, end) - from, 0)

  if end > 0 {
    more_is_spared(before, earlier, now, later, from, to, end - 1)
  }
}

pub proof fn adding_fits(
  before: SteppedSweep,
  earlier: Blocks,
  now: SteppedSweep,
  later: Blocks,
  from: Size,
  to: Size,
) {
  require before.fits(earlier), earlier.top <= later.top, from < to
  require earlier.is_free(from, to),
    later.has_added(earlier, from, to),
    now.has_noted_block(before, to)
  claim now.fits(later)
}

pub spec fn SteppedSweep.has_noted_block(self, before: SteppedSweep, end: Size) -> Bool {
  @is_level_with(before)
    and @used_to == max(before.used_to, end)
    and every at: Int { @is_suspect(at) == before.is_suspect(at) }
}

// It has come no further than `before`, and has no more suspects.
pub spec fn SteppedSweep.has_only_cleared(self, before: SteppedSweep) -> Bool {
  @is_level_with(before) and @used_to == before.used_to and @narrows(before)
}

// Only the bytes from..to have changed, and the words there are cleared or still to be read.
pub proof fn still_seen(
  before: SteppedSweep,
  earlier: [u8],
  now: SteppedSweep,
  later: [u8],
  base: u64,
  from: Int,
  to: Int,
) {
  require base > 0, before.has_seen(earlier, base), now.is_level_with(before), now.narrows(before)
  require earlier.size % 8 == 0, earlier.size <= later.size
  require every offset, byte in later {
    from <= offset < to or byte == (earlier.get(offset) else 0)
  }

  require now.has_seen_between(later, base, from, to)
  claim now.has_seen(later, base)
}

// A new sweep has yet to read every word that isn't zero.
pub proof fn nothing_is_missed(sweep: SteppedSweep, memory: [u8], blocks: Blocks, base: u64) {
  require sweep.is_new_for(blocks), scan.is_heap(memory, blocks, base)
  claim every offset: Size {
    if is_word(memory, offset) and not sweep.will_read(offset) { memory.load_le64(offset) == 0 }
  }
}

pub spec fn SteppedSweep.has_noted_freed(self, before: SteppedSweep, from: Int, to: Int) -> Bool {
  @has_only_cleared(before) and every at: Int {
    @is_suspect(at) == (before.is_suspect(at) and not max(from, @listed_to) <= at < to)
  }
}

pub proof fn freeing_fits(
  before: SteppedSweep,
  earlier: Blocks,
  now: SteppedSweep,
  later: Blocks,
  from: Size,
  to: Size,
) {
  require before.fits(earlier),
    earlier.is_live(from),
    later.has_freed(earlier, from, to),
    now.has_noted_freed(before, from, to)
  claim every at: Int {
    now.is_suspect(at) == (before.is_suspect(at) and not from <= at < to)
  }

  claim now.fits(later)
}

// No word with a byte in from..to points at a suspect, unless it's still to be read.
pub spec fn SteppedSweep.has_seen_between(
  self,
  memory: [u8],
  base: u64,
  from: Int,
  to: Int,
) -> Bool {
  every offset: Size {
    if is_word(memory, offset)
        and max(from, offset) < min(to, offset + 8)
        and not @will_read(offset) {
      @has_cleared(memory.load_le64(offset), base)
    }
  }
}

// What a step's claims say of one block.
pub proof fn block_is_judged(
  before: SteppedSweep,
  now: SteppedSweep,
  earlier: Blocks,
  later: Blocks,
  memory: [u8],
  base: u64,
  roots: [u64],
  from: Size,
  to: Size,
) {
  spec is_mentioned = is_pointed_at(memory, base, roots, from, to)

  require earlier.is_block(from, to), later.has_lost_only_quarantined(earlier)
  require has_released_only_unmentioned(before, earlier, later, memory, base, roots)
  require has_spared_only_mentioned(before, now, earlier, later, memory, base, roots)

  claim later.in_use(from) or (before.suspects_all(from, to) and not is_mentioned)
  claim if not earlier.is_live(from) and before.suspects_all(from, to) {
    now.suspects_all(from, to) or not later.in_use(from) or is_mentioned
  }

  blocks.losing_keeps_blocks(earlier, later, from, to)
  prove every word: u64 {
    if points_into(word, base, from, to) {
      at = (word - base) / granule_bytes
      points_into(word, base, at, at + 1)
        and earlier.in_use(at)
        and later.in_use(at) == later.in_use(from)
    }
  }
}

proof fn marked_in_block(blocks: Blocks, from: Size, to: Size, target: Size, at: Int) {
  require blocks.is_block(from, to), from <= at < to, scan.is_marked_with(blocks, target, at)
  claim from <= target < to
}

spec fn has_listed(before: Bitmap, now: Bitmap, blocks: Blocks, unlisted: SparseBitmap) -> Bool {
  every at in 0..64 * now.words.size {
    now.is_set(at)
      == if at < 64 * before.words.size {
        before.is_set(at)
      } else {
        not blocks.in_quarantine(at) or unlisted.is_set(at)
      }
  }
}

// Up to `to`, each block is all suspects or has none.
spec fn SteppedSweep.has_spread(self, blocks: Blocks, to: Int) -> Bool {
  not @is_waiting_held
    and (@decided_to == @checked_to or not @kept.is_set(@checked_to))
    and (every at in @checked_to + 1..to {
      not blocks.is_joined(at) or @kept.is_set(at) == @kept.is_set(at - 1)
    })
    and (not blocks.is_joined(to) or not @kept.is_set(to - 1) or not @is_suspect(to))
}

// `seeds` and `filled` are its bitmap before and after the runs were filled.
proof fn suspects_stay(
  before: SteppedSweep,
  seeds: Bitmap,
  filled: Bitmap,
  now: SteppedSweep,
  blocks: Blocks,
  to: Size,
) {
  spec low = before.checked_to

  require before.fits(blocks),
    before.read_to == before.end,
    now.listed_to == before.end,
    now.end == before.end,
    low < to <= before.end
  require every at: Int {
    seeds.is_set(at) == (before.kept.is_set(at) or (at == low and before.is_waiting_held))
  }

  require filled.has_filled_within(seeds, blocks.joined, low, to)
  require every at: Int { low <= at < to or filled.is_set(at) == seeds.is_set(at) }
  require every at: Int {
    now.kept.is_set(at)
      == (filled.is_set(at)
        or (at == to and to < now.end and blocks.is_joined(to) and filled.is_set(to - 1)))
  }

  require now.decided_to == if filled.is_set(low) { low } else { before.decided_to }

  claim every from: Size {
    every end: Size {
      if blocks.is_block(from, end) and before.suspects_all(from, end) {
        now.suspects_all(from, end)
      }
    }
  } by {
    if from < to {
      prove end > low and (from >= low or from == before.decided_to)
      prove not seeds.has_any(from, end)
      prove blocks.joined.is_run_within(max(from, low), min(end, to), low, to)
      prove not filled.has_any(max(from, low), min(end, to))
    }
  }
}

// The blocks before `end` can be decided, and the granules from there to `to` have to wait.
spec fn SteppedSweep.can_decide(self, blocks: Blocks, end: Int, to: Int) -> Bool {
  if to < @end and blocks.is_joined(to) and not @kept.is_set(to - 1) {
    (end == @decided_to or (@checked_to <= end < to and not blocks.is_joined(end)))
      and (end != @decided_to or @decided_to == @checked_to or blocks.is_joined(@checked_to))
      and every at in max(end + 1, @checked_to + 1)..to { blocks.is_joined(at) }
  } else {
    end == to
  }
}

proof fn part_is_ready(sweep: SteppedSweep, blocks: Blocks, end: Size, to: Size) {
  require sweep.fits(blocks), sweep.has_spread(blocks, to), sweep.can_decide(blocks, end, to)
  require sweep.read_to == sweep.end, sweep.checked_to < to <= sweep.end
  claim not sweep.kept.has_any(end, to)
  claim end == sweep.decided_to
    or blocks.can_release(sweep.decided_to, sweep.checked_to, end, sweep.kept)

  if end < to { stays_clear(sweep.kept, max(end, sweep.checked_to), to) }
}

proof fn stays_clear(bits: Bitmap, from: Int, to: Int) {
  require from < to,
    not bits.is_set(to - 1),
    every at in from + 1..to { bits.is_set(at) == bits.is_set(at - 1) }
  decreases to - from
  claim not bits.has_any(from, to)

  if from + 1 < to { stays_clear(bits, from + 1, to) }
}

proof fn part_is_released(before: SteppedSweep, now: SteppedSweep, earlier: Blocks, later: Blocks) {
  require before.listed_to == before.end,
    now.listed_to == before.end,
    now.end == before.end,
    identical(now.kept, before.kept)
  require earlier.can_release(before.decided_to, before.checked_to, now.decided_to, before.kept)
  require later.has_released(earlier, before.decided_to, now.decided_to, before.kept),
    identical(later.live, earlier.live)
  claim later.has_lost_only_quarantined(earlier)
  claim has_released_just_suspects(before, now, earlier, later)
}
