// Finds the aligned words that point at quarantined granules, 16 words at a time.
//
// Most words aren't addresses, and a lookup costs far more than a read. So the words that point
// into the right part of the heap are first packed together, and only those are looked up.

part proofs/scan

import masks { Lane16, Lane64 }
import cpu/filters
import cpu/simd
import ./bitmap { Bitmap }
import ./blocks { Blocks, Span, granule_bytes }
import ./skips { Skips }

// Memory is read or skipped a chunk at a time.
pub const chunk_bytes = 512
const chunk_words = chunk_bytes / 8

// The processor's own prefetching falls behind while it's busy with lookups.
const prefetch_distance = 4096

// A sweep's batches may grow to one reference for this many granules, all told. They can overshoot
// to twice that, which takes 0.8% of the heap's size.
const granules_per_waiting = 256

// How a scan is divided into passes, which doesn't change a sweep or a report. A pass reads one
// part of the words, and looks for references into one window of the heap. Lanes have 32 bits, so a
// quarantine that's spread over more than 64 GiB takes several windows.
pub data Plan {
  part_words: Int where 0 < it <= 1 << 16 and it % chunk_words == 0 = 1 << 16,
  // The heap's parts are shared among the cores a round at a time, which limits how many references
  // are waiting to be passed on.
  round_parts: Int where 0 < it <= 1 << 16 = 128,
  window_granules: Int where 0 < it <= 1 << 32 and it % 64 == 0 = 1 << 32,
  // If only blocks are wanted, a pass stops soon after it has found this many references. The rest
  // of its part waits for the next round, by when the block that they point at may be skipped.
  batch_size: Int where 0 < it <= 1 << 16 = 64,
}

// A report has to name every reference, but one to each block is enough for a sweep.
pub type Wanted = every_reference | every_block

// How many references a pass may stop at.
fn Wanted.batch(self, size: Size) -> Size? {
  if self is :every_block { size } else { none }
}

// The word points at a quarantined granule that's in from..to.
pub spec fn is_stale(word: u64, blocks: Blocks, base: u64, from: Int, to: Int) -> Bool {
  at = (word - base) / granule_bytes
  word >= base and from <= at < to and blocks.in_quarantine(at)
}

// What a scan tells of each reference that it finds: where the word is, and the offset in the heap
// that it points at. It isn't a closure, so that a claim can say what it has been told.
pub trait Finder {
  spec has_noted(self, position: Size, target: Size) -> Bool

  // It has room for any target below this.
  spec limit(self) -> Int
  note(edit self, position: Size, target: Size)
    proved require target < @limit()
    claim @limit() == (old self).limit()
    claim every other: Size {
      every its_target: Size {
        @has_noted(other, its_target)
          == ((old self).has_noted(other, its_target)
            or (other == position and its_target == target))
      }
    }
}

// The root at `index` points at the offset `target`, which is in quarantine.
pub spec fn is_stale_root(
  words: [u64],
  blocks: Blocks,
  base: u64,
  index: Size,
  target: Size,
) -> Bool {
  index < words.size
    and words[index] == base + target
    and blocks.in_quarantine(target / granule_bytes)
}

// The same for the aligned word at `offset`, which is in a live block.
pub spec fn is_stale_link(
  memory: [u8],
  blocks: Blocks,
  base: u64,
  offset: Size,
  target: Size,
) -> Bool {
  offset % 8 == 0
    and offset + 8 <= memory.size
    and blocks.is_live(offset / granule_bytes)
    and memory.load_le64(offset) == base + target
    and blocks.in_quarantine(target / granule_bytes)
}

pub spec fn is_zero_unless_live(memory: [u8], blocks: Blocks) -> Bool {
  every offset, byte in memory { byte == 0 or blocks.is_live(offset / granule_bytes) }
}

// A scan can read this heap, and its addresses don't wrap.
pub spec fn is_heap(memory: [u8], blocks: Blocks, base: u64) -> Bool {
  can_scan(memory, blocks) and base > 0 and base + blocks.top * granule_bytes <= u64.max_value()
}

// Each live word at the offsets first..end that points at a quarantined granule in from..to has
// that granule's bit set.
pub spec fn has_marked(
  kept: Bitmap,
  memory: [u8],
  blocks: Blocks,
  base: u64,
  first: Int,
  end: Int,
  from: Int,
  to: Int,
) -> Bool {
  every offset: Size {
    every target: Size {
      if first <= offset < end
          and from <= target / granule_bytes < to
          and is_stale_link(memory, blocks, base, offset, target) {
        kept.is_set(target / granule_bytes)
      }
    }
  }
}

// No bit has been cleared since `before`, and each new one is in a block that a live word points
// at.
pub spec fn has_marked_only_targets(
  before: Bitmap,
  now: Bitmap,
  memory: [u8],
  blocks: Blocks,
  base: u64,
) -> Bool {
  now.words.size == before.words.size and every at: Int {
    now.is_set(at) == before.is_set(at)
      or (now.is_set(at) and any offset: Size {
        any target: Size {
          is_stale_link(memory, blocks, base, offset, target)
            and is_marked_with(blocks, target / granule_bytes, at)
        }
      })
  }
}

pub spec fn is_marked_with(blocks: Blocks, target: Int, at: Int) -> Bool {
  first = target - target % 64
  at == target or (first <= at < first + 64 and blocks.joined.word(target / 64) == u64.max_value())
}

// The finder has forgotten nothing since `before`, and all that it's been told is true.
pub spec fn has_added_only_roots<F: Finder>(
  before: F,
  now: F,
  words: [u64],
  blocks: Blocks,
  base: u64,
) -> Bool {
  every index: Size {
    every target: Size {
      before.has_noted(index, target) == now.has_noted(index, target)
        or (now.has_noted(index, target) and is_stale_root(words, blocks, base, index, target))
    }
  }
}

pub spec fn has_added_only_links<F: Finder>(
  before: F,
  now: F,
  memory: [u8],
  blocks: Blocks,
  base: u64,
) -> Bool {
  every offset: Size {
    every target: Size {
      before.has_noted(offset, target) == now.has_noted(offset, target)
        or (now.has_noted(offset, target) and is_stale_link(memory, blocks, base, offset, target))
    }
  }
}

// The finder has been told of that reference, or of another to the same block if that will do.
pub spec fn knows<F: Finder>(
  finder: F,
  wanted: Wanted,
  blocks: Blocks,
  position: Size,
  target: Size,
) -> Bool {
  finder.has_noted(position, target)
    or (wanted is :every_block and knows_block(finder, blocks, target / granule_bytes))
}

pub spec fn knows_block<F: Finder>(finder: F, blocks: Blocks, at: Size) -> Bool {
  any position: Size {
    any target: Size {
      finder.has_noted(position, target)
        and blocks.start_of(target / granule_bytes) == blocks.start_of(at)
    }
  }
}

// Notes the roots that point into quarantine, by their indexes. If every reference is wanted, those
// for each window come in order.
internal fn roots<F: Finder>(
  words: [u64],
  blocks: Blocks,
  base: u64,
  wanted: Wanted,
  edit finder: F,
  plan: Plan = Plan {},
) {
  require base > 0, base + blocks.top * granule_bytes <= u64.max_value()
  proved require blocks.top * granule_bytes <= min(finder.limit(), 1 << 56)
  claim finder.limit() == (old finder).limit()
  claim has_added_only_roots(old finder, finder, words, blocks, base)
  claim every index: Size {
    every target: Size {
      if is_stale_root(words, blocks, base, index, target) {
        knows(finder, wanted, blocks, index, target)
      }
    }
  }

  span = blocks.quarantined_span() else return
  batch = wanted.batch(plan.batch_size)
  var window = window_at(span.from.round_down(64), span, plan), skips = Skips.new()
  while window.from < span.to {
    decreases span.to - window.from
    invariant has_added_only_roots(old finder, finder, words, blocks, base)
    invariant may_skip(skips, finder, wanted, blocks)
    invariant knows_roots(finder, wanted, words, blocks, base, window, 0)

    var from: Size = 0
    while from < words.size {
      decreases words.size - from
      invariant has_added_only_roots(old finder, finder, words, blocks, base)
      invariant may_skip(skips, finder, wanted, blocks)
      invariant knows_roots(finder, wanted, words, blocks, base, window, from)

      part = words[from..min(from + plan.part_words, words.size)]
      (hits, size) = scan_roots(part, blocks, skips.bitmap(blocks), base, window, batch)
      references = hits.map(((k, _)) => (Size(from + k), Size(part[k] - base)))
      spec (before, earlier_skips) = (finder, skips)
      proof roots_are_read(
        hits,
        references,
        words,
        from,
        part.size,
        size,
        blocks,
        skips.bitmap(blocks),
        base,
        window,
      )
      _ = pass_on(references, blocks, wanted, plan, edit finder, edit skips)
      proof still_knows(before, finder, blocks)
      prove may_skip(earlier_skips, finder, wanted, blocks)
      from += size
    }

    window = window_at(window.to, span, plan)
  }
}

// Does the same for the live words, which it names by their offsets. It reads all of each chunk
// that has a live granule.
internal fn live_blocks<F: Finder>(
  memory: [u8],
  blocks: Blocks,
  base: u64,
  wanted: Wanted,
  edit finder: F,
  plan: Plan = Plan {},
) {
  require base > 0, base + blocks.top * granule_bytes <= u64.max_value()
  require memory.size >= (blocks.top * granule_bytes).round_up(chunk_bytes)
  proved require is_zero_unless_live(memory, blocks)
  proved require blocks.top * granule_bytes <= min(finder.limit(), 1 << 56)
  claim finder.limit() == (old finder).limit()
  claim has_added_only_links(old finder, finder, memory, blocks, base)
  claim every offset: Size {
    every target: Size {
      if is_stale_link(memory, blocks, base, offset, target) {
        knows(finder, wanted, blocks, offset, target)
      }
    }
  }

  span = blocks.quarantined_span() else return
  var window = window_at(span.from.round_down(64), span, plan)
  while window.from < span.to {
    decreases span.to - window.from
    invariant knows_links(finder, wanted, memory, blocks, base, 0, window.from)

    scan_window(memory, blocks, base, window, wanted, edit finder, plan)
    window = window_at(window.to, span, plan)
  }
}

// Notes the live words that point into one window.
fn scan_window<F: Finder>(
  memory: [u8],
  blocks: Blocks,
  base: u64,
  window: Span,
  wanted: Wanted,
  edit finder: F,
  plan: Plan,
) {
  proved require is_window(window, blocks, base) and can_scan(memory, blocks)
  proved require blocks.top * granule_bytes <= min(finder.limit(), 1 << 56)
  claim finder.limit() == (old finder).limit()
  claim has_added_only_links(old finder, finder, memory, blocks, base)
  claim knows_links(finder, wanted, memory, blocks, base, window.from, window.to)

  // A round has what the last one left unread, and then new parts from `start` on.
  end = (blocks.top * granule_bytes).round_up(chunk_bytes)
  var round = List<Part>(), start: Size = 0, skips = Skips.new()
  spec var lowest = 0
  while start < end or not round.is_empty() {
    decreases end - lowest
    invariant lowest <= start <= end and is_round(round, lowest, start)
    invariant knows_all_but(round, start, finder, wanted, memory, blocks, base, window)

    // A block is skipped only after a reference to it has been noted.
    invariant finder.limit() == (old finder).limit() and may_skip(skips, finder, wanted, blocks)

    while start < end and round.size < plan.round_parts {
      decreases end - start
      invariant lowest <= start <= end and is_round(round, lowest, start)

      to = min(start + 8 * plan.part_words, end)
      round.push(Part { from: start, to, batch_size: plan.batch_size })
      start = to
    }

    spec (unread, before) = (round, finder)
    skipped = skips.bitmap(blocks)
    round.parallel_each((_, edit part) => part.read(memory, blocks, skipped, base, window, wanted))
    prove round.size == unread.size and every i, part in round {
      part.has_read(unread[i], memory, blocks, skipped, base, window)
    }

    spec earlier_skips = skips
    spec found = round
    share = blocks.top / granules_per_waiting / max(round.count(part => part.from < part.to), 1)
    for done, edit part in round {
      invariant has_noted_parts(finder, found[..done])
      invariant every i, other in round {
        identical(other, Part { ..found[i], batch_size: other.batch_size })
      }

      // Where stopping doesn't help, as in an index, the batches grow as far as memory allows.
      has_helped = pass_on(part.references, blocks, wanted, plan, edit finder, edit skips)
      part.batch_size =
        max(plan.batch_size, if has_helped { 0 } else { min(8 * part.batch_size, share) })
    }

    proof round_is_read(
      unread, round, start, before, finder, earlier_skips, wanted, memory, blocks, base, window,
    )
    round.retain(part => part.from < part.to)
    spec lowest += 1
  }
}

// Reads the granules of `part` on one core. For each live word that points at a quarantined granule
// in `span`, it sets that granule's bit in `kept`, and maybe others of the same block.
internal fn mark_targets(
  memory: [u8],
  part: Span,
  blocks: Blocks,
  base: u64,
  span: Span,
  edit kept: Bitmap,
  plan: Plan,
) {
  spec first = part.from * granule_bytes

  proved require is_heap(memory, blocks, base) and part.from % 64 == 0 and part.to % 64 == 0
  proved require span.to <= min(blocks.top, 64 * kept.words.size) and part.to <= 1 << 52
  claim has_marked_only_targets(old kept, kept, memory, blocks, base)
  claim has_marked(kept, memory, blocks, base, first, part.to * granule_bytes, span.from, span.to)

  end = min(part.to * granule_bytes, (blocks.top * granule_bytes).round_up(chunk_bytes))
  var window = window_at(span.from.round_down(64), span, plan)
  while window.from < span.to {
    decreases span.to - window.from

    // The earlier windows are finished.
    invariant has_marked(kept, memory, blocks, base, first, end, span.from, window.from)

    var from = part.from * granule_bytes
    while from < end {
      decreases end - from
      invariant has_marked(kept, memory, blocks, base, first, from, window.from, window.to)

      to = min(from + 8 * plan.part_words, end)
      var unread = Part { from, to, batch_size: 4 * plan.batch_size }
      unread.read(memory, blocks, kept, base, window, :every_block)
      mark(unread.references, memory, blocks, base, edit kept)
      from = unread.from
    }

    window = window_at(window.to, span, plan)
  }
}

// Marking all of a huge block would take too long, and marking it a bit at a time would let most of
// the words that point into it get past the skipping. So this fills a word that's all one block's.
fn mark(references: [(Size, Size)], memory: [u8], blocks: Blocks, base: u64, edit kept: Bitmap) {
  proved require every (offset, target) in references {
    is_stale_link(memory, blocks, base, offset, target)
      and target / granule_bytes < 64 * kept.words.size
  }

  claim has_marked_only_targets(old kept, kept, memory, blocks, base)
  claim every (_, target) in references { kept.is_set(target / granule_bytes) }

  for done, (_, target) in references {
    invariant has_marked_only_targets(old kept, kept, memory, blocks, base)
    invariant every (_, earlier) in references[..done] { kept.is_set(earlier / granule_bytes) }

    at = target / granule_bytes
    spec before = kept
    if blocks.joined.words[at >> 6] == u64.max_value() {
      kept.words[at >> 6] = u64.max_value()
    } else {
      kept.set(at)
    }

    prove every other: Int {
      kept.is_set(other) == (before.is_set(other) or is_marked_with(blocks, at, other))
    }
  }
}

// The offsets from..to are still to be read. The references are what the last pass found, as each
// word's offset and its target.
type Part { from: Size, to: Size, batch_size: Size, references: List<(Size, Size)> = [] }

fn Part.read(
  edit self,
  memory: [u8],
  blocks: Blocks,
  skipped: Bitmap,
  base: u64,
  window: Span,
  wanted: Wanted,
) {
  proved require is_window(window, blocks, base) and can_scan(memory, blocks)
  proved require window.to <= 64 * skipped.words.size
  proved require @is_within(0, (blocks.top * granule_bytes).round_up(chunk_bytes))
  claim @has_read(old self, memory, blocks, skipped, base, window)

  (from, batch) = (@from, wanted.batch(@batch_size))
  (hits, size) = scan_part(memory[from..@to], from, blocks, skipped, base, window, batch)
  proof part_is_read(hits, memory, from, @to, size, blocks, skipped, base, window)
  @from += size
  @references = hits.map(((k, _)) => {
    offset: Size = from + 8 * Int(k)
    (offset, Size(memory.load_le64(offset) - base))
  })
}

// Tells the finder what a pass found. If that's a full batch, it offers their blocks to be
// skipped, and returns whether that was any use.
fn pass_on<F: Finder>(
  references: [(Size, Size)],
  blocks: Blocks,
  wanted: Wanted,
  plan: Plan,
  edit finder: F,
  edit skips: Skips,
) -> Bool {
  proved require may_skip(skips, finder, wanted, blocks)
  proved require every (_, target) in references {
    target < finder.limit() and blocks.in_quarantine(target / granule_bytes)
  }

  claim finder.limit() == (old finder).limit() and may_skip(skips, finder, wanted, blocks)
  claim has_added(old finder, finder, references)

  for done, (position, target) in references {
    invariant has_added(old finder, finder, references[..done])

    finder.note(position, target)
  }

  prove every (position, target) in references { finder.has_noted(position, target) }
  wanted is :every_block and references.size >= plan.batch_size and skips.offer(blocks, references)
}

// The windows cover the granules from the first quarantined one to the last, which are `span`.
fn window_at(from: Size, span: Span, plan: Plan) -> Span {
  require from <= span.to

  Span { from, to: min(from + plan.window_granules, span.to) }
}

// A pass can look for references into this. A zero is never one, and its addresses don't wrap.
fn is_window(window: Span, blocks: Blocks, base: u64) -> Bool {
  window.from % 64 == 0
    and window.from < window.to <= min(window.from + (1 << 32), blocks.top)
    and base > 0
    and u64(window.to * granule_bytes) <= u64.max_value() - base
}

// Returns the positions of the words that point at the window's quarantined granules, apart from
// those in `skipped`. It may stop once it has a `batch` of them, so it also says how much it read.
simd fn scan_roots(
  words: [u64],
  blocks: Blocks,
  skipped: Bitmap,
  base: u64,
  window: Span,
  batch: Size?,
) -> (List<Hit>, Size) {
  require words.size <= 1 << 16, is_window(window, blocks, base)
  proved require window.to <= 64 * skipped.words.size
  claim min(words.size, 1) <= result.1 <= words.size
  claim has_stale_roots(result.0, words, result.1, blocks, skipped, base, window)

  simd.enable_gathers()
  simd.enable_short_gathers()

  var pass = Pass.new(base, window), size = words.size
  whole = words.size - words.size % chunk_words
  for from in 0..whole by chunk_words {
    invariant pass.is_for(base, window) and pass.has_read(blocks, skipped, words, from)

    chunk = words[from..from + chunk_words]
    pass.read_chunk(blocks, skipped, u16(from), k => chunk[k])
    if pass.has_full_batch(blocks, batch) {
      size = from + chunk_words
      break
    }
  }

  if whole < size {
    var rest = [u64(0); chunk_words]
    rest[..words.size - whole].copy_from(words[whole..])
    pass.read_chunk(blocks, skipped, u16(whole), k => rest[k])
  }

  (pass.finish(blocks, skipped), size)
}

// Does the same for the part of memory that begins at the offset `start`.
simd fn scan_part(
  part: [u8],
  start: Size,
  blocks: Blocks,
  skipped: Bitmap,
  base: u64,
  window: Span,
  batch: Size?,
) -> (List<Hit>, Size) {
  require part.size <= 8 << 16, start % chunk_bytes == 0, part.size % chunk_bytes == 0
  require start + part.size <= (blocks.top * granule_bytes).round_up(chunk_bytes)
  require is_window(window, blocks, base)
  proved require window.to <= 64 * skipped.words.size
  claim min(part.size, 1) <= result.1 <= part.size and result.1 % chunk_bytes == 0
  claim has_stale_words(result.0, part, start, result.1, blocks, skipped, base, window)

  simd.enable_gathers()
  simd.enable_short_gathers()

  var pass = Pass.new(base, window), size = part.size
  for number in 0..part.size / chunk_bytes {
    invariant pass.is_for(base, window)
      and pass.has_read_part(blocks, skipped, part, start, number * chunk_words)

    // A chunk has 32 granules, so its bits are half of a word.
    from = number * chunk_bytes
    first = (start + from) / granule_bytes
    if u32.wrap(blocks.live.words[first >> 6] >> (first & 63)) == 0 { continue }

    chunk = part[from..from + chunk_bytes]
    for line in 0..8 { part.prefetch(from + prefetch_distance + 64 * line) }
    pass.read_chunk(blocks, skipped, u16(number * chunk_words), k => chunk.load_le64(8 * k))
    prove pass.has_read_part(blocks, skipped, part, start, (number + 1) * chunk_words)
    if pass.has_full_batch(blocks, batch) {
      size = from + chunk_bytes
      break
    }
  }

  prove pass.is_for(base, window) and pass.has_read_part(blocks, skipped, part, start, size / 8)
  (pass.finish(blocks, skipped), size)
}

// Which of a part's words it is, and which granule of the window that points at.
type Hit = (u32, u32)

const queue_size = 384

// A word's bit in the bitmap is prefetched when this many others are ahead of it in the queue.
const lookup_distance = 48

type Pass {
  first_address: u64,
  first_granule: Size,
  window_bytes: u64,
  // A queue of the words that point into the window: where each is, and which granule of the
  // window it points at. Those in front..back haven't been looked up yet.
  positions: [u32; queue_size] = [0; queue_size],
  granules: [u32; queue_size] = [0; queue_size],
  front: Size = 0,
  back: Size = 0,
  // Those that turned out not to point at a skipped granule.
  suspects: List<Hit> = [],
}
  claim @front <= @back <= queue_size
  claim @first_granule % 64 == 0 and @window_bytes <= granule_bytes << 32
  claim every method {
    @first_address == old @first_address
      and @first_granule == old @first_granule
      and @window_bytes == old @window_bytes
  }

inline fn Pass.new(base: u64, window: Span) -> Pass {
  require window.from % 64 == 0, window.size() <= 1 << 32
  require base + window.to * granule_bytes <= u64.max_value()
  claim result.is_for(base, window)
    and result.front == 0
    and result.back == 0
    and result.suspects.is_empty()

  Pass {
    first_address: base + u64(window.from * granule_bytes),
    first_granule: window.from,
    window_bytes: u64(window.size() * granule_bytes),
  }
}

inline fn Pass.read_chunk(
  edit self,
  blocks: Blocks,
  skipped: Bitmap,
  position: u16,
  word_at: fn(Lane64) -> u64,
) {
  proved require @first_granule < 64 * skipped.words.size and @back + chunk_words <= queue_size
  claim @back + chunk_words <= queue_size
  claim every at: u32 {
    every granule: u32 {
      is_new =
        position <= at < position + chunk_words and @points_at(word_at(at - position), granule)
      @keeps(blocks, skipped, at, granule, (old self).holds(at, granule) or is_new)
    }
  }

  var back: Int = @back
  for row in 0..4 {
    invariant old @back <= back <= old @back + 16 * row
    invariant every at: u32 {
      every granule: u32 {
        is_new =
          position <= at < position + 16 * row and @points_at(word_at(at - position), granule)
        is_queued(@positions, @granules, @front, back, at, granule)
          == (is_queued(old @positions, old @granules, @front, @back, at, granule) or is_new)
      }
    }

    back = @queue_row(back, u32(position) + u32(16 * row), k => word_at(16 * row + k))
  }

  @back = back
  spec queued = self
  bits = skipped.words[@first_granule >> 6..]
  while @front + lookup_distance + 16 <= @back {
    invariant @narrows(queued, blocks, skipped)

    later = @granules[@front + lookup_distance..][..16]
    for k in 0..16 { bits.prefetch(later[k] >> 6) }
    @look_up(blocks, skipped, 16)
  }

  if @back + chunk_words > queue_size {
    spec unmoved = self
    @positions.copy_items(@front, 0, @back - @front)
    @granules.copy_items(@front, 0, @back - @front)
    (@front, @back) = (0, @back - @front)
    proof queue_is_moved(unmoved, self)
  }

  prove @narrows(queued, blocks, skipped)
}

// Queues those of 16 words that point into the window, and returns the queue's new back.
inline fn Pass.queue_row(edit self, back: Int, position: u32, word_at: fn(Lane16) -> u64) -> Int {
  proved require @front <= back <= queue_size - 16 and position < 1 << 17
  claim back <= result <= back + 16
  claim @front == old @front and @back == old @back and @suspects == old @suspects
  claim every at: u32 {
    every granule: u32 {
      is_new = position <= at < position + 16 and @points_at(word_at(at - position), granule)
      is_queued(@positions, @granules, @front, result, at, granule)
        == (is_queued(old @positions, old @granules, @front, back, at, granule) or is_new)
    }
  }

  // An address below the window wraps to a huge offset. Only lanes that `inside` drops lose bits.
  var offsets = [u64(0); 16], granules = [u32(0); 16], positions = [u32(0); 16]
  for k in 0..16 { offsets[k] = word_at(k) -% @first_address }
  for k in 0..16 { granules[k] = u32.wrap(offsets[k] / granule_bytes) }
  for k in 0..16 { positions[k] = position + u32(k) }
  inside = u64(masks.bitmask_x16(k => offsets[k] < @window_bytes))

  prove every at: u32 {
    every granule: u32 {
      has_lane(positions, granules, inside, at, granule)
        == (position <= at < position + 16 and @points_at(word_at(at - position), granule))
    }
  }

  _ = append_lanes(positions, inside, edit @positions, back)
  end = append_lanes(granules, inside, edit @granules, back)
  proof lanes_are_queued(
    old @positions,
    old @granules,
    @positions,
    @granules,
    positions,
    granules,
    inside,
    @front,
    back,
    end,
  )
  end
}

inline fn append_lanes(
  lanes: [u32; 16],
  mask: u64,
  edit queue: [u32; queue_size],
  back: Int,
) -> Int {
  proved require mask < 1 << 16
  claim has_appended(old queue, queue, lanes, mask, back, result)

  filters.append_selected_u32(lanes, mask, edit queue, back)
}

// Waiting for twice as many suspects as it needs keeps this from going through the same ones after
// every chunk.
inline fn Pass.has_full_batch(edit self, blocks: Blocks, batch: Size?) -> Bool {
  claim @keeps_quarantined(old self, blocks)

  size = batch else return false
  if @suspects.size < 2 * size { return false }

  @sift(blocks)
  @suspects.size >= size
}

// Drops the suspects that point at free granules.
inline fn Pass.sift(edit self, blocks: Blocks) {
  claim @keeps_quarantined(old self, blocks)
  claim every hit in @suspects { blocks.in_quarantine(@first_granule + hit.1) }

  first = @first_granule
  @suspects.retain(((_, granule)) => blocks.is_quarantined(first + granule))
}

// Returns the words that point at quarantined granules.
inline fn Pass.finish(edit self, blocks: Blocks, skipped: Bitmap) -> List<Hit> {
  proved require @first_granule < 64 * skipped.words.size and @back + chunk_words <= queue_size
  claim every hit in result {
    (old self).holds(hit.0, hit.1) and blocks.in_quarantine(@first_granule + hit.1)
  }

  claim every hit: Hit {
    if (old self).holds(hit.0, hit.1) and is_wanted(@first_granule + hit.1, blocks, skipped) {
      result.has(hit)
    }
  }

  while @front < @back {
    invariant @narrows(old self, blocks, skipped) and @back == old @back

    @look_up(blocks, skipped, min(@back - @front, 16))
  }

  @sift(blocks)
  replace(edit @suspects, [])
}

// Takes `count` words off the queue. Nearly all will point at live blocks, so one branch serves
// them all.
inline fn Pass.look_up(edit self, blocks: Blocks, skipped: Bitmap, count: Int) {
  require 0 < count <= 16
  proved require @front + count <= @back
    and @front + 16 <= queue_size
    and @first_granule < 64 * skipped.words.size
  claim @narrows(old self, blocks, skipped) and @front == old @front + count and @back == old @back

  // Lanes past `count` hold anything, so their indexes have to be kept in range.
  bits = skipped.words[@first_granule >> 6..]
  last = u64(bits.size - 1)
  queued = @granules[@front..@front + 16]
  var granules = [u64(0); 16], indexes = [u64(0); 16], words = [u64(0); 16]
  for k in 0..16 { granules[k] = queued[k] }
  for k in 0..16 { indexes[k] = min(granules[k] >> 6, last) }
  for k in 0..16 { words[k] = bits[Int(indexes[k])] }

  var dead = u64(masks.bitmask_x16(k => (words[k] >> Int(granules[k] & 63)) & 1 == 0))
  dead &= (u64(1) << count) - 1

  while dead != 0 {
    invariant every k in count..64 { not has_bit(dead, k) }
    invariant every suspect in @suspects { (old self).holds(suspect.0, suspect.1) }
    invariant every i in @front..@front + count {
      if is_wanted(@first_granule + @granules[i], blocks, skipped) {
        has_bit(dead, i - @front) or @suspects.has((@positions[i], @granules[i]))
      }
    }

    at = @front + masks.first_set_bit(dead)
    @suspects.push((@positions[at], @granules[at]))
    dead = masks.clear_first_set_bit(dead)
  }

  @front += count
}
