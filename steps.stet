// A sweep that's done a step at a time, while the heap is in use. Positions here count granules.
//
// It passes over the heap three times, as far as that reached when the sweep began:
// 1. It lists the granules that were then in quarantine, as its suspects.
// 2. It reads the live words, and clears each suspect that one points at.
// 3. It releases the blocks whose granules are all still suspects.
//
// The heap has it clear the suspect that any newly written word points at, so a reference can't
// hide by moving. The roots can change unseen, so they're read in each step that may release
// something.

part proofs/steps

import ./bitmap { Bitmap }
import ./blocks { Blocks, Granule, Span, granule_bytes }
import ./layout { Layout }
import ./scan
import ./sparse { SparseBitmap }

const least_budget = 4096

// Listing and releasing only touch bitmaps, so a step of those covers this many times its budget.
const bitmap_reach = 8

pub type SteppedSweep {
  // This and the first three positions below are multiples of 64.
  end: Size,
  // How far each pass has come.
  listed_to: Size = 0,
  read_to: Size = 0,
  checked_to: Size = 0,
  // A block is released whole, so one that may go on past `checked_to` waits. It starts here.
  decided_to: Size = 0,
  // Something has pointed at that block since it was checked.
  is_waiting_held: Bool = false,
  // A bit for each granule before `listed_to`, which is set unless it's a suspect. It's also what
  // the scan skips, so more words that point at a held granule cost no more than live ones.
  kept: Bitmap,
  // The granules after `listed_to` that won't be suspects.
  unlisted: SparseBitmap,
  // Every suspect is in this.
  span: Span = Span { from: 0, to: 0 },
  // No block ends after this, except between `decided_to` and `end`. It saves the last step from
  // searching the whole heap for its new top.
  used_to: Size = 0,
}
  claim @end % 64 == 0 and @read_to % 64 == 0 and @checked_to % 64 == 0
  claim @listed_to == 64 * @kept.words.size and 0 < @end <= min(@unlisted.end(), 1 << 52)
  // Each pass begins when the one before has ended.
  claim @decided_to <= @checked_to <= @read_to <= @listed_to <= @end
  claim (@read_to == 0 or @listed_to == @end) and (@checked_to == 0 or @read_to == @end)
  claim @decided_to == @checked_to or @checked_to < @end
  claim @is_waiting_held == @kept.has_any(@decided_to, @checked_to)
  claim @span.to <= @listed_to
    and every at in 0..@listed_to { @kept.is_set(at) or @span.from <= at < @span.to }

// The sweep may yet release this granule, if it's in quarantine.
pub spec fn SteppedSweep.is_suspect(self, at: Int) -> Bool {
  @decided_to <= at < @end
    and not if at < @listed_to { @kept.is_set(at) } else { @unlisted.is_set(at) }
}

pub spec fn SteppedSweep.suspects_all(self, from: Int, to: Int) -> Bool {
  every at in from..to { @is_suspect(at) }
}

// It has no suspect that `before` didn't.
pub spec fn SteppedSweep.narrows(self, before: SteppedSweep) -> Bool {
  @end == before.end and every at: Int { before.is_suspect(at) or not @is_suspect(at) }
}

// It has come just as far as `other` has.
pub spec fn SteppedSweep.is_level_with(self, other: SteppedSweep) -> Bool {
  (@end, @listed_to, @read_to, @checked_to, @decided_to)
      == (other.end, other.listed_to, other.read_to, other.checked_to, other.decided_to)
    and @span == other.span
}

// No word points at a suspect, unless it's still to be read.
pub spec fn SteppedSweep.has_seen(self, memory: [u8], base: u64) -> Bool {
  every offset: Size {
    if is_word(memory, offset) and not @will_read(offset) {
      @has_cleared(memory.load_le64(offset), base)
    }
  }
}

// It's under way, and agrees with the heap's blocks.
pub spec fn SteppedSweep.fits(self, blocks: Blocks) -> Bool {
  @checked_to < @end < blocks.top + 64
    and @span.to <= blocks.top
    and (every at in 0..@listed_to { blocks.in_quarantine(at) or not @is_suspect(at) })
    and (every at in @decided_to + 1..@checked_to + 1 {
      blocks.is_joined(at) and not blocks.is_live(at)
    })
    and not (blocks.is_joined(@decided_to) and @is_suspect(@decided_to))
    and not (blocks.is_joined(@end) and @is_suspect(@end - 1) and blocks.in_quarantine(@end - 1))
    and every at: Int {
      not blocks.in_use(at) or at < @used_to or @decided_to <= at < @end
    }
}

// What it has left to do, in a measure that each step with this budget lowers by the budget.
pub spec fn SteppedSweep.backlog(self, budget: Int) -> Int {
  pass_backlog(@end - @listed_to, 4, budget)
    + pass_backlog(@end - @read_to, 24, budget)
    + pass_backlog(@end - @checked_to, 4, budget)
}

// A root, or an aligned word in memory, points at one of the granules from..to.
pub spec fn is_pointed_at(memory: [u8], base: u64, roots: [u64], from: Int, to: Int) -> Bool {
  (any root in roots { points_into(root, base, from, to) }) or any offset: Size {
    is_word(memory, offset) and points_into(memory.load_le64(offset), base, from, to)
  }
}

pub spec fn points_into(word: u64, base: u64, from: Int, to: Int) -> Bool {
  word >= base and from <= (word - base) / granule_bytes < to
}

pub spec fn is_word(memory: [u8], offset: Size) -> Bool {
  offset % 8 == 0 and offset + 8 <= memory.size
}

// It reuses the memory of `spare`, and `into_spare` gives that back.
pub fn SteppedSweep.new(layout: Layout, take spare: Bitmap) -> SteppedSweep {
  proved require 0 < layout.blocks.top <= 1 << 52
  claim result.fits(layout.blocks) and result.is_new_for(layout.blocks)

  var words = take spare.words
  words.clear()
  words.reserve(layout.capacity.ceil_div(64) + 1)
  end = layout.blocks.top.round_up(64)
  SteppedSweep { end, kept: Bitmap { words }, unlisted: SparseBitmap.new(end) }
}

pub fn SteppedSweep.into_spare(take self) -> Bitmap { take @kept }

pub fn SteppedSweep.is_finished(self) -> Bool { @checked_to == @end }

// Carries on with the pass that it's in, and returns how many granules that released.
pub fn SteppedSweep.step(
  edit self,
  edit layout: Layout,
  memory: [u8],
  base: u64,
  roots: [u64],
  budget: Int,
  plan: scan.Plan,
) -> Size {
  spec first = old self
  spec earlier = old layout.blocks
  spec bytes = max(budget, least_budget)

  proved require @fits(layout.blocks) and @has_seen(memory, base)
  proved require scan.is_heap(memory, layout.blocks, base) and is_base(base)
  claim layout.capacity == old layout.capacity and layout.blocks.top <= earlier.top
  claim result
    == earlier.count_quarantined(layout.capacity) - layout.blocks.count_quarantined(layout.capacity)
  claim layout.blocks.has_lost_only_quarantined(earlier)
  claim @narrows(first) and @has_seen(memory, base)
  claim if @is_finished() {
    every at: Int { not @is_suspect(at) }
  } else {
    @fits(layout.blocks)
  }

  claim has_released_only_unmentioned(first, earlier, layout.blocks, memory, base, roots)
  claim has_spared_only_mentioned(first, self, earlier, layout.blocks, memory, base, roots)

  // It gets on by its budget, and reads no more than that.
  claim 0 <= @backlog(bytes) <= first.backlog(bytes) - bytes
  claim scan.mark_targets.calls.size <= 1
  claim before scan.mark_targets(_, part, _, _, _, _, _) { part.size() * granule_bytes <= bytes }

  size = min(max(budget, least_budget) / (64 * granule_bytes) * 64, @end)
  if @listed_to < @end {
    @list(layout.blocks, min(@listed_to + bitmap_reach * size, @end))
    return 0
  }

  if @read_to < @end {
    @read_part(memory, layout.blocks, base, min(@read_to + size, @end), plan)
    return 0
  }

  @hold_roots(roots, base)
  spec rooted = self
  released = @release(edit layout, min(@checked_to + bitmap_reach * size, @end))
  proof releasing_is_right(first, rooted, self, earlier, layout.blocks, memory, base, roots)
  released
}

fn SteppedSweep.list(edit self, blocks: Blocks, to: Size) {
  spec before = old self

  proved require @fits(blocks) and @listed_to < to <= @end and to % 64 == 0
  claim @fits(blocks) and @narrows(before)
  claim @listed_to == to and @read_to == 0
  claim every at: Int {
    if blocks.in_quarantine(at) { @is_suspect(at) == before.is_suspect(at) }
  }

  from = @listed_to
  list_suspects(edit @kept, blocks, @unlisted, to)
  @listed_to = to
  @unlisted.drop_pages(from, to)
  if clear_span(@kept, from, to) is some(found) {
    prove blocks.in_quarantine(found.to - 1)
    @span = Span { from: if @span.size() == 0 { found.from } else { @span.from }, to: found.to }
  }
}

fn list_suspects(edit kept: Bitmap, blocks: Blocks, unlisted: SparseBitmap, to: Size) {
  proved require 64 * kept.words.size <= to <= unlisted.end() and to % 64 == 0
  claim 64 * kept.words.size == to and has_listed(old kept, kept, blocks, unlisted)

  first = kept.words.size
  for i in first..to / 64 {
    invariant kept.words.size == i and has_listed(old kept, kept, blocks, unlisted)

    kept.words.push(~blocks.quarantined_word(i) | unlisted.word(i))
  }
}

// Returns the granules from the first clear bit in from..to to the last, if there are any.
fn clear_span(bits: Bitmap, from: Size, to: Size) -> Span? {
  claim every at in from..to {
    bits.is_set(at) or (result is some(span) and span.from <= at < span.to)
  }

  claim if result is some(span) {
    from <= span.from < span.to <= to and not bits.is_set(span.to - 1)
  }

  first = try bitmap.first_set(from, to, i => ~bits.word(i))
  last = try bitmap.last_set(first, to, i => ~bits.word(i))
  Span { from: first, to: last + 1 }
}

fn SteppedSweep.read_part(
  edit self,
  memory: [u8],
  blocks: Blocks,
  base: u64,
  to: Size,
  plan: scan.Plan,
) {
  spec before = old self

  proved require @fits(blocks) and @has_seen(memory, base) and scan.is_heap(memory, blocks, base)
  proved require @listed_to == @end and @read_to < to <= @end and to % 64 == 0
  claim @fits(blocks) and @has_seen(memory, base) and @narrows(before)
  claim @listed_to == @end and @read_to == to and @checked_to == 0
  claim has_spared_only_mentioned(before, self, blocks, blocks, memory, base, [])

  scan.mark_targets(memory, Span { from: @read_to, to }, blocks, base, @span, edit @kept, plan)
  @read_to = to
  proof part_is_seen(before, self, memory, blocks, base)
  proof only_targets_are_spared(before, self, memory, blocks, base)
}

fn SteppedSweep.hold_roots(edit self, roots: [u64], base: u64) {
  proved require is_base(base)
  claim @has_held(old self, roots, base)

  for root in roots { @hold_target(root, base) }
}

fn SteppedSweep.release(edit self, edit layout: Layout, to: Size) -> Size {
  spec before = old self
  spec earlier = old layout.blocks

  proved require @fits(layout.blocks)
    and @read_to == @end
    and @checked_to < to <= @end
    and to % 64 == 0
  claim layout.capacity == old layout.capacity and layout.blocks.top <= earlier.top
  claim result
    == earlier.count_quarantined(layout.capacity) - layout.blocks.count_quarantined(layout.capacity)
  claim layout.blocks.has_lost_only_quarantined(earlier)
  claim @checked_to == to and @narrows(before) and (to == @end or @fits(layout.blocks))
  claim has_released_just_suspects(before, self, earlier, layout.blocks)

  @spread_holds(layout.blocks, to)
  spec spread = self
  (start, from) = (@decided_to, @checked_to)

  // A block that goes on into the next part waits for it, unless it's already known to stay.
  is_waiting = to < @end and layout.blocks.joined.has(to) and not @kept.has(to - 1)
  end = if is_waiting { layout.blocks.last_start(from, to) else start } else { to }
  proof part_is_ready(spread, earlier, end, to)
  if layout.blocks.last_kept(from, to, @kept) is some(last) { @used_to = max(@used_to, last + 1) }
  (@decided_to, @checked_to) = (end, to)
  if end == start { return 0 }

  bound = if to == @end { @used_to } else { layout.blocks.top }
  released = layout.release_part(start, from, end, @kept, bound)
  proof part_is_released(spread, self, earlier, layout.blocks)
  released
}

// Clears the rest of each block that isn't all suspects, as far as `to`.
fn SteppedSweep.spread_holds(edit self, blocks: Blocks, to: Size) {
  spec before = old self

  proved require @fits(blocks) and @read_to == @end and @checked_to < to <= @end and to % 64 == 0
  claim @fits(blocks) and @narrows(before) and @read_to == @end and @checked_to == before.checked_to
  claim @has_spread(blocks, to)
  claim every from: Size {
    every end: Size {
      if blocks.is_block(from, end) and before.suspects_all(from, end) { @suspects_all(from, end) }
    }
  }

  from = @checked_to
  if @is_waiting_held { @kept.set(from) }
  spec seeds = @kept
  @kept.fill_runs_within(blocks.joined, from / 64, to / 64)
  spec filled = @kept
  if to < @end and blocks.joined.has(to) and @kept.has(to - 1) { @kept.set(to) }

  // The block that was waiting stays.
  if @decided_to < from and @kept.has(from) {
    (@decided_to, @is_waiting_held) = (from, false)
    @used_to = max(@used_to, from)
  }

  proof suspects_stay(before, seeds, filled, self, blocks, to)
}

// The heap calls this with the end of each block that it allocates.
pub fn SteppedSweep.note_block(edit self, end: Size) {
  claim @has_noted_block(old self, end)

  @used_to = max(@used_to, end)
}

// The heap calls this for each block that's freed, which has to wait for the next sweep. If it had
// been listed, it was live or free then, so it's no suspect.
pub fn SteppedSweep.note_freed(edit self, block: Span) {
  claim @has_noted_freed(old self, block.from, block.to)

  @unlisted.set_range(max(block.from, @listed_to), min(block.to, @end))
}

// The heap calls this once it has written the bytes at the offsets from..to.
pub fn SteppedSweep.note_written(edit self, memory: [u8], base: u64, from: Size, to: Size) {
  spec before = old self

  proved require from < to and to.round_up(8) <= memory.size and is_base(base)
  claim @has_only_cleared(before)
  claim @has_seen_between(memory, base, from, to)
  claim @has_cleared_only_targets(before, memory, base)

  is_still_to_be_read = @read_to * granule_bytes <= from and to <= @end * granule_bytes
  if is_still_to_be_read { return }

  for i in from / 8..to.ceil_div(8) {
    invariant @has_only_cleared(before) and @has_cleared_only_targets(before, memory, base)
    invariant @has_seen_between(memory, base, from, 8 * i)

    offset: Size = 8 * i
    @hold_target(memory.load_le64(offset), base)
  }
}

// An address below the base wraps to a granule beyond any heap's end.
inline fn SteppedSweep.hold_target(edit self, word: u64, base: u64) {
  proved require is_base(base)
  claim @has_only_cleared(old self)
  claim every at: Int {
    @is_suspect(at) == ((old self).is_suspect(at) and not points_into(word, base, at, at + 1))
  }

  @hold(Int((word -% base) / granule_bytes))
}

// Makes sure that this sweep releases no block that `at` is in.
inline fn SteppedSweep.hold(edit self, at: Granule) {
  claim @has_only_cleared(old self)
  claim every other: Int {
    @is_suspect(other) == ((old self).is_suspect(other) and other != at)
  }

  if not @decided_to <= at < @end { return }

  if at >= @listed_to {
    @unlisted.set_range(at, at + 1)
  } else {
    @kept.set(at)
    if at < @checked_to { @is_waiting_held = true }
  }
}
