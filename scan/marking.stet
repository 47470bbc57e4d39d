// The scan that a step does. It has no finder, and marks the stepped sweep's own bitmap instead.

part of scan

// A pass stops at its quota so that the blocks that it found can be skipped. Where that doesn't
// help, as in an index, a whole sweep raises the quota as it goes. A step's stays the same, so it
// starts higher. No answer depends on this, but with 1 the steps take a tenth longer in such an
// index.
const step_quota_factor = 4

// Reads the granules of `part` on one core. For each live word that points at a quarantined granule
// in `span`, it sets that granule's bit in `kept`, and maybe others of the same block.
internal fn mark_targets(
  memory: [u8],
  part: Span,
  blocks: Blocks,
  base: u64,
  span: Span,
  edit kept: Bitmap,
  plan: Plan,
) {
  spec first = part.from * granule_bytes

  proved require is_heap(memory, blocks, base) and part.from % 64 == 0 and part.to % 64 == 0
  proved require span.to <= min(blocks.top, 64 * kept.words.size) and part.to <= 1 << 52
  claim has_marked_only_targets(old kept, kept, memory, blocks, base)
  claim has_marked(kept, memory, blocks, base, first, part.to * granule_bytes, span.from, span.to)

  end = min(part.to * granule_bytes, (blocks.top * granule_bytes).round_up(chunk_bytes))
  var window = window_at(span.from.round_down(64), span, plan)
  while window.from < span.to {
    decreases span.to - window.from

    // The earlier windows are finished.
    invariant has_marked(kept, memory, blocks, base, first, end, span.from, window.from)

    var from = part.from * granule_bytes
    while from < end {
      decreases end - from
      invariant has_marked(kept, memory, blocks, base, first, from, window.from, window.to)

      to = min(from + 8 * plan.part_words, end)
      var unread = Part { from, to, quota: step_quota_factor * plan.quota }
      unread.read(memory, blocks, kept, base, window, :every_block)
      mark(unread.references, memory, blocks, base, edit kept)
      from = unread.from
    }

    window = window_at(window.to, span, plan)
  }
}

// Marking all of a huge block would take too long, and marking it a bit at a time would let most of
// the words that point into it get past the skipping. So this fills a word that's all one block's.
fn mark(references: [StaleWord], memory: [u8], blocks: Blocks, base: u64, edit kept: Bitmap) {
  proved require every word in references {
    is_stale_link(memory, blocks, base, word.position, word.target)
      and word.target / granule_bytes < 64 * kept.words.size
  }

  claim has_marked_only_targets(old kept, kept, memory, blocks, base)
  claim every word in references { kept.is_set(word.target / granule_bytes) }

  for done, word in references {
    invariant has_marked_only_targets(old kept, kept, memory, blocks, base)
    invariant every earlier in references[..done] { kept.is_set(earlier.target / granule_bytes) }

    at = word.target / granule_bytes
    spec before = kept
    if blocks.joined.words[at >> 6] == u64.max_value() {
      kept.words[at >> 6] = u64.max_value()
    } else {
      kept.set(at)
    }

    prove every other: Int {
      kept.is_set(other) == (before.is_set(other) or is_marked_with(blocks, at, other))
    }
  }
}
