// A sweep that's done a step at a time, while the heap is in use. Positions here count granules.
//
// It passes over the heap three times, as far as that reached when the sweep began:
// 1. It lists the granules that were then in quarantine, as its suspects.
// 2. It reads the live words, and clears each suspect that one points at.
// 3. It releases the blocks whose granules are all still suspects.
//
// The heap has it clear the suspect that any newly written word points at, so a reference can't
// hide by moving. The roots can change unseen, so they're read in each step that may release
// something.

import ./bitmap { Bitmap }
import ./blocks { Blocks, Granule, Span, granule_bytes }
import ./layout { Layout }
import ./scan
import ./sparse { SparseBitmap }

pub const least_budget = 4096

// Listing and releasing only touch bitmaps, so a step of those covers this many times its budget.
const bitmap_reach = 8

pub type SteppedSweep {
  // This and the first three positions below are multiples of 64.
  end: Size,
  // How far each pass has come.
  listed_to: Size = 0,
  read_to: Size = 0,
  checked_to: Size = 0,
  // A block is released whole, so one that may go on past `checked_to` waits. It starts here.
  decided_to: Size = 0,
  // Something has pointed at that block since it was checked.
  is_waiting_held: Bool = false,
  // A bit for each granule before `listed_to`, which is set unless it's a suspect. It's also what
  // the scan skips, so more words that point at a held granule cost no more than live ones.
  kept: Bitmap,
  // The granules after `listed_to` that won't be suspects.
  unlisted: SparseBitmap,
  // Every suspect is in this.
  span: Span = Span { from: 0, to: 0 },
  // No block ends after this, except between `decided_to` and `end`. It saves the last step from
  // searching the whole heap for its new top.
  used_to: Size = 0,
}

// It reuses the memory of `spare`, and `into_spare` gives that back.
pub fn SteppedSweep.new(layout: Layout, take spare: Bitmap) -> SteppedSweep {
  var words = take spare.words
  words.clear()
  words.reserve(layout.capacity.ceil_div(64) + 1)
  end = layout.blocks.top.round_up(64)
  SteppedSweep { end, kept: Bitmap { words }, unlisted: SparseBitmap.new(end) }
}

pub fn SteppedSweep.into_spare(take self) -> Bitmap { take @kept }

pub fn SteppedSweep.is_finished(self) -> Bool { @checked_to == @end }

// Carries on with the pass that it's in, and returns how many granules that released.
pub fn SteppedSweep.step(
  edit self,
  edit layout: Layout,
  memory: [u8],
  base: u64,
  roots: [u64],
  budget: Int,
  plan: scan.Plan,
) -> Size {
  size = min(max(budget, least_budget) / (64 * granule_bytes) * 64, @end)
  if @listed_to < @end {
    @list(layout.blocks, min(@listed_to + bitmap_reach * size, @end))
    return 0
  }

  if @read_to < @end {
    part = Span { from: @read_to, to: min(@read_to + size, @end) }
    scan.mark_targets(memory, part, layout.blocks, base, @span, edit @kept, plan)
    @read_to = part.to
    return 0
  }

  for root in roots { @hold_target(root, base) }
  @release(edit layout, min(@checked_to + bitmap_reach * size, @end))
}

fn SteppedSweep.list(edit self, blocks: Blocks, to: Size) {
  from = @listed_to
  for i in from / 64..to / 64 {
    @kept.words.push(~blocks.quarantined_word(i) | @unlisted.word(i))
  }

  @listed_to = to
  @unlisted.drop_pages(from, to)

  first = bitmap.first_set(from, to, i => ~@kept.word(i)) else return
  last = bitmap.last_set(to, i => ~@kept.word(i)) else never
  @span = Span { from: if @span.size() == 0 { first } else { @span.from }, to: last + 1 }
}

fn SteppedSweep.release(edit self, edit layout: Layout, to: Size) -> Size {
  from = @checked_to
  if @is_waiting_held { @kept.set(from) }
  @kept.fill_runs_within(layout.blocks.joined, from / 64, to / 64)
  start = if @kept.has(from) { from } else { @decided_to }
  @checked_to = to
  @is_waiting_held = false

  // A block that goes on into the next part waits for it, unless it's already known to stay.
  var end = to
  if to < @end and layout.blocks.joined.has(to) {
    if @kept.has(to - 1) {
      @kept.set(to)
    } else {
      end = last_from(from, to, i => ~layout.blocks.joined.word(i)) else return 0
    }
  }

  if last_from(from, to, i => layout.blocks.used_word(i) & @kept.word(i)) is some(last) {
    @used_to = max(@used_to, last + 1)
  }

  @decided_to = end
  layout.release_part(
    start,
    from,
    end,
    @kept,
    if to == @end { @used_to } else { layout.blocks.top },
  )
}

// Returns the last set bit in from..to.
inline fn last_from(from: Size, to: Size, word_at: fn(Size) -> u64) -> Size? {
  from + try bitmap.last_set(to - from, i => word_at(from / 64 + i))
}

// The heap calls this with the end of each block that it allocates.
pub fn SteppedSweep.note_block(edit self, end: Size) { @used_to = max(@used_to, end) }

// The heap calls this for each block that's freed, which has to wait for the next sweep. If it had
// been listed, it was live or free then, so it's no suspect.
pub fn SteppedSweep.note_freed(edit self, block: Span) {
  @unlisted.set_range(max(block.from, @listed_to), min(block.to, @end))
}

// The heap calls this once it has written the bytes at the offsets from..to.
pub fn SteppedSweep.note_written(edit self, memory: [u8], base: u64, from: Size, to: Size) {
  is_still_to_be_read = @read_to * granule_bytes <= from and to <= @end * granule_bytes
  if is_still_to_be_read { return }
  for i in from / 8..to.ceil_div(8) { @hold_target(memory.load_le64(8 * i), base) }
}

// An address below the base wraps to a granule beyond any heap's end.
inline fn SteppedSweep.hold_target(edit self, word: u64, base: u64) {
  @hold(Int((word -% base) / granule_bytes))
}

// Makes sure that this sweep releases no block that `at` is in.
inline fn SteppedSweep.hold(edit self, at: Granule) {
  if not @decided_to <= at < @end { return }

  if at >= @listed_to {
    @unlisted.set_range(at, at + 1)
  } else {
    @kept.set(at)
    if at < @checked_to { @is_waiting_held = true }
  }
}
