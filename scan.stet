// Finds the aligned words that point at quarantined granules. This file divides that work into
// windows, parts and rounds, and scan/pass.stet reads each part.

part scan/marking, scan/pass, scan/terms, proofs/pass, proofs/scan

import masks { Lane16, Lane64 }
import cpu/filters
import cpu/simd
import ./bitmap { Bitmap }
import ./blocks { Blocks, Span, granule_bytes }
import ./skips { Skips }
import ./stale { StaleWord }

// Memory is read or skipped a chunk at a time.
pub const chunk_bytes = 512
const chunk_words = chunk_bytes / 8

// A sweep's quotas may grow to one reference for this many granules, all told. They can overshoot
// to twice that, which takes 0.8% of the heap's size.
const granules_per_waiting = 256

// How a scan is divided into passes, which doesn't change a sweep or a report. A pass reads one
// part of the words, and looks for references into one window of the heap. Lanes have 32 bits, so a
// quarantine that's spread over more than 64 GiB takes several windows.
pub data Plan {
  part_words: Int where 0 < it <= 1 << 16 and it % chunk_words == 0 = 1 << 16,
  // The heap's parts are shared among the cores a round at a time, which limits how many references
  // are waiting to be passed on.
  round_parts: Int where 0 < it <= 1 << 16 = 128,
  window_granules: Int where 0 < it <= 1 << 32 and it % 64 == 0 = 1 << 32,
  // If only blocks are wanted, a pass stops soon after it has found this many references. The rest
  // of its part waits for the next round, by when the block that they point at may be skipped.
  quota: Int where 0 < it <= 1 << 16 = 64,
}

// A report has to name every reference, but one to each block is enough for a sweep.
pub type Wanted = every_reference | every_block

// A pass for a report never stops early, so it has no quota.
fn Wanted.stops_at(self, quota: Size) -> Size? {
  if self is :every_block { quota } else { none }
}

// What a scan tells of each stale word that it finds. It isn't a closure, so that a claim can say
// what it has been told.
pub trait Finder {
  spec has_noted(self, position: Size, target: Size) -> Bool

  // It has room for any target below this.
  spec limit(self) -> Int
  note(edit self, word: StaleWord)
    proved require word.target < @limit()
    claim @limit() == (old self).limit()
    claim every position: Size {
      every target: Size {
        @has_noted(position, target)
          == ((old self).has_noted(position, target) or word == StaleWord { position, target })
      }
    }
}

// Notes the roots that point into quarantine, by their indexes. If every reference is wanted, those
// for each window come in order.
internal fn roots<F: Finder>(
  words: [u64],
  blocks: Blocks,
  base: u64,
  wanted: Wanted,
  edit finder: F,
  plan: Plan = Plan {},
) {
  require base > 0, base + blocks.top * granule_bytes <= u64.max_value()
  proved require blocks.top * granule_bytes <= min(finder.limit(), 1 << 56)
  claim finder.limit() == (old finder).limit()
  claim has_added_only_roots(old finder, finder, words, blocks, base)
  claim every index: Size {
    every target: Size {
      if is_stale_root(words, blocks, base, index, target) {
        knows(finder, wanted, blocks, index, target)
      }
    }
  }

  span = blocks.quarantined_span() else return
  quota = wanted.stops_at(plan.quota)
  var window = window_at(span.from.round_down(64), span, plan), skips = Skips.new()
  while window.from < span.to {
    decreases span.to - window.from
    invariant has_added_only_roots(old finder, finder, words, blocks, base)
    invariant may_skip(skips, finder, wanted, blocks)

    // The earlier windows are finished.
    invariant knows_roots(finder, wanted, words, blocks, base, window, 0)

    var from: Size = 0
    while from < words.size {
      decreases words.size - from
      invariant has_added_only_roots(old finder, finder, words, blocks, base)
      invariant knows_roots(finder, wanted, words, blocks, base, window, from)

      // A block is skipped only after a reference to it has been noted.
      invariant may_skip(skips, finder, wanted, blocks)

      part = words[from..min(from + plan.part_words, words.size)]
      Reading { hits, size } = scan_roots(part, blocks, skips.bitmap(blocks), base, window, quota)
      references = hits.map(hit => StaleWord {
        position: from + hit.position,
        target: Size(part[hit.position] - base),
      })

      spec before = finder
      proof roots_are_read(
        hits,
        references,
        words,
        from,
        part.size,
        size,
        blocks,
        skips.bitmap(blocks),
        base,
        window,
      )
      _ = pass_on(references, blocks, wanted, plan, edit finder, edit skips)
      proof still_knows(before, finder, blocks)
      from += size
    }

    window = window_at(window.to, span, plan)
  }
}

// Does the same for the live words, which it names by their offsets. It reads all of each chunk
// that has a live granule.
internal fn live_blocks<F: Finder>(
  memory: [u8],
  blocks: Blocks,
  base: u64,
  wanted: Wanted,
  edit finder: F,
  plan: Plan = Plan {},
) {
  require base > 0, base + blocks.top * granule_bytes <= u64.max_value()
  require memory.size >= (blocks.top * granule_bytes).round_up(chunk_bytes)
  proved require is_zero_unless_live(memory, blocks)
  proved require blocks.top * granule_bytes <= min(finder.limit(), 1 << 56)
  claim finder.limit() == (old finder).limit()
  claim has_added_only_links(old finder, finder, memory, blocks, base)
  claim every offset: Size {
    every target: Size {
      if is_stale_link(memory, blocks, base, offset, target) {
        knows(finder, wanted, blocks, offset, target)
      }
    }
  }

  span = blocks.quarantined_span() else return
  var window = window_at(span.from.round_down(64), span, plan)
  while window.from < span.to {
    decreases span.to - window.from
    invariant knows_links(finder, wanted, memory, blocks, base, 0, window.from)

    scan_window(memory, blocks, base, window, wanted, edit finder, plan)
    window = window_at(window.to, span, plan)
  }
}

// Notes the live words that point into one window.
fn scan_window<F: Finder>(
  memory: [u8],
  blocks: Blocks,
  base: u64,
  window: Span,
  wanted: Wanted,
  edit finder: F,
  plan: Plan,
) {
  proved require is_window(window, blocks, base) and can_scan(memory, blocks)
  proved require blocks.top * granule_bytes <= min(finder.limit(), 1 << 56)
  claim finder.limit() == (old finder).limit()
  claim has_added_only_links(old finder, finder, memory, blocks, base)
  claim knows_links(finder, wanted, memory, blocks, base, window.from, window.to)

  // A round has what the last one left unread, and then new parts from `start` on.
  end = (blocks.top * granule_bytes).round_up(chunk_bytes)
  var round = List<Part>(), start: Size = 0, skips = Skips.new()
  spec var lowest = 0
  while start < end or not round.is_empty() {
    decreases end - lowest
    invariant lowest <= start <= end and is_round(round, lowest, start)
    invariant knows_all_but(round, start, finder, wanted, memory, blocks, base, window)

    // A block is skipped only after a reference to it has been noted.
    invariant finder.limit() == (old finder).limit() and may_skip(skips, finder, wanted, blocks)

    while start < end and round.size < plan.round_parts {
      decreases end - start
      invariant lowest <= start <= end and is_round(round, lowest, start)

      to = min(start + 8 * plan.part_words, end)
      round.push(Part { from: start, to, quota: plan.quota })
      start = to
    }

    spec (unread, before) = (round, finder)
    skipped = skips.bitmap(blocks)
    round.parallel_each((_, edit part) => part.read(memory, blocks, skipped, base, window, wanted))
    prove round.size == unread.size and every i, part in round {
      part.has_read(unread[i], memory, blocks, skipped, base, window)
    }

    spec earlier_skips = skips
    spec found = round
    share = blocks.top / granules_per_waiting / max(round.count(part => part.from < part.to), 1)
    for done, edit part in round {
      invariant has_noted_parts(finder, found[..done])
      invariant every i, other in round {
        identical(other, Part { ..found[i], quota: other.quota })
      }

      // Where stopping doesn't help, as in an index, the quotas grow as far as memory allows.
      has_helped = pass_on(part.references, blocks, wanted, plan, edit finder, edit skips)
      part.quota = max(plan.quota, if has_helped { 0 } else { min(8 * part.quota, share) })
    }

    proof round_is_read(
      unread, round, start, before, finder, earlier_skips, wanted, memory, blocks, base, window,
    )
    round.retain(part => part.from < part.to)
    spec lowest += 1
  }
}

// The offsets from..to are still to be read. The references are what the last pass found.
type Part { from: Size, to: Size, quota: Size, references: List<StaleWord> = [] }

fn Part.read(
  edit self,
  memory: [u8],
  blocks: Blocks,
  skipped: Bitmap,
  base: u64,
  window: Span,
  wanted: Wanted,
) {
  proved require is_window(window, blocks, base) and can_scan(memory, blocks)
  proved require window.to <= 64 * skipped.words.size
  proved require @is_within(0, (blocks.top * granule_bytes).round_up(chunk_bytes))
  claim @has_read(old self, memory, blocks, skipped, base, window)

  (from, quota) = (@from, wanted.stops_at(@quota))
  Reading { hits, size } = scan_part(memory[from..@to], from, blocks, skipped, base, window, quota)
  proof part_is_read(hits, memory, from, @to, size, blocks, skipped, base, window)
  @from += size
  @references = hits.map(hit => {
    position: Size = from + 8 * Int(hit.position)
    StaleWord { position, target: Size(memory.load_le64(position) - base) }
  })
}

// Tells the finder what a pass found. If that met the quota, it offers their blocks to be
// skipped, and returns whether that was any use.
fn pass_on<F: Finder>(
  references: [StaleWord],
  blocks: Blocks,
  wanted: Wanted,
  plan: Plan,
  edit finder: F,
  edit skips: Skips,
) -> Bool {
  proved require may_skip(skips, finder, wanted, blocks)
  proved require every word in references {
    word.target < finder.limit() and blocks.in_quarantine(word.target / granule_bytes)
  }

  claim finder.limit() == (old finder).limit() and may_skip(skips, finder, wanted, blocks)
  claim has_added(old finder, finder, references)

  for done, word in references {
    invariant has_added(old finder, finder, references[..done])

    finder.note(word)
  }

  prove every word in references { finder.has_noted(word.position, word.target) }
  wanted is :every_block and references.size >= plan.quota and skips.offer(blocks, references)
}

// The windows cover the granules from the first quarantined one to the last, which are `span`.
fn window_at(from: Size, span: Span, plan: Plan) -> Span {
  require from <= span.to

  Span { from, to: min(from + plan.window_granules, span.to) }
}

// A pass can look for references into this. A zero is never one, and its addresses don't wrap.
fn is_window(window: Span, blocks: Blocks, base: u64) -> Bool {
  window.from % 64 == 0
    and window.from < window.to <= min(window.from + (1 << 32), blocks.top)
    and base > 0
    and u64(window.to * granule_bytes) <= u64.max_value() - base
}
