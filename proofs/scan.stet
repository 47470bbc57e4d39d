// Terms and lemmas for the claims in scan.stet.

part of scan

// The scan has dealt with the earlier windows, and with this one for the roots before `end`.
spec fn knows_roots<F: Finder>(
  finder: F,
  wanted: Wanted,
  words: [u64],
  blocks: Blocks,
  base: u64,
  window: Span,
  end: Int,
) -> Bool {
  every index: Size {
    every target: Size {
      is_done = target / granule_bytes < if index < end { window.to } else { window.from }
      if is_done and is_stale_root(words, blocks, base, index, target) {
        knows(finder, wanted, blocks, index, target)
      }
    }
  }
}

// It has dealt with the live words that point at the granules from..to.
spec fn knows_links<F: Finder>(
  finder: F,
  wanted: Wanted,
  memory: [u8],
  blocks: Blocks,
  base: u64,
  from: Int,
  to: Int,
) -> Bool {
  every offset: Size {
    every target: Size {
      if from <= target / granule_bytes < to
          and is_stale_link(memory, blocks, base, offset, target) {
        knows(finder, wanted, blocks, offset, target)
      }
    }
  }
}

// A block is only skipped once the finder has all that it wants to know of it.
spec fn may_skip<F: Finder>(skips: Skips, finder: F, wanted: Wanted, blocks: Blocks) -> Bool {
  skips.is_for(blocks) and every at: Size {
    if skips.has(blocks, at) { wanted is :every_block and knows_block(finder, blocks, at) }
  }
}

spec fn can_scan(memory: [u8], blocks: Blocks) -> Bool {
  memory.size >= (blocks.top * granule_bytes).round_up(chunk_bytes)
    and is_zero_unless_live(memory, blocks)
}

// A pass has to find the words that point at this granule.
spec fn is_wanted(at: Int, blocks: Blocks, skipped: Bitmap) -> Bool {
  blocks.in_quarantine(at) and at < 64 * skipped.words.size and not skipped.is_set(at)
}

spec fn is_sought(word: u64, blocks: Blocks, skipped: Bitmap, base: u64, window: Span) -> Bool {
  is_stale(word, blocks, base, window.from, window.to)
    and not skipped.is_set((word - base) / granule_bytes)
}

// The hits are words of the part that point at the window's quarantined granules. They include all
// the live ones in its first `size` bytes, unless their targets are skipped.
spec fn has_stale_words(
  hits: [Hit],
  part: [u8],
  start: Int,
  size: Int,
  blocks: Blocks,
  skipped: Bitmap,
  base: u64,
  window: Span,
) -> Bool {
  size <= part.size
    and (every hit in hits {
      8 * hit.position + 8 <= part.size
        and is_stale(part.load_le64(8 * hit.position), blocks, base, window.from, window.to)
    })
    and every k in 0..size / 8 {
      is_live = blocks.is_live((start + 8 * k) / granule_bytes)
      if is_live and is_sought(part.load_le64(8 * k), blocks, skipped, base, window) {
        any hit in hits { hit.position == k }
      }
    }
}

// The same for some roots.
spec fn has_stale_roots(
  hits: [Hit],
  words: [u64],
  size: Int,
  blocks: Blocks,
  skipped: Bitmap,
  base: u64,
  window: Span,
) -> Bool {
  size <= words.size
    and (every hit in hits {
      hit.position < words.size
        and is_stale(words[hit.position], blocks, base, window.from, window.to)
    })
    and every k in 0..size {
      if is_sought(words[k], blocks, skipped, base, window) {
        any hit in hits { hit.position == k }
      }
    }
}

proof fn roots_are_read(
  hits: [Hit],
  references: [StaleWord],
  words: [u64],
  from: Size,
  count: Size,
  size: Size,
  blocks: Blocks,
  skipped: Bitmap,
  base: u64,
  window: Span,
) {
  require from + count <= words.size
  require has_stale_roots(hits, words[from..from + count], size, blocks, skipped, base, window)
  require references.size == hits.size,
    every i, hit in hits {
      references[i].position == from + hit.position
        and base + references[i].target == words[from + hit.position]
    }

  claim every word in references {
    is_stale_root(words, blocks, base, word.position, word.target)
  }

  claim every index in from..from + size {
    every target: Size {
      if is_stale_root(words, blocks, base, index, target)
          and is_sought(words[index], blocks, skipped, base, window) {
        references.has(StaleWord { position: index, target })
      }
    }
  } by {
    prove words[from..from + count][index - from] == words[index]
  }
}

proof fn part_is_read(
  hits: [Hit],
  memory: [u8],
  from: Size,
  to: Size,
  size: Size,
  blocks: Blocks,
  skipped: Bitmap,
  base: u64,
  window: Span,
) {
  require from <= to <= memory.size, from % chunk_bytes == 0, size % chunk_bytes == 0, base > 0
  require is_zero_unless_live(memory, blocks)
  require has_stale_words(hits, memory[from..to], from, size, blocks, skipped, base, window)
  claim every hit in hits {
    from + 8 * hit.position + 8 <= to
      and blocks.is_live((from + 8 * hit.position) / granule_bytes)
      and is_stale(memory.load_le64(from + 8 * hit.position), blocks, base, window.from, window.to)
  }

  claim every offset in from..from + size {
    if offset % 8 == 0
        and blocks.is_live(offset / granule_bytes)
        and is_sought(memory.load_le64(offset), blocks, skipped, base, window) {
      any hit in hits { offset == from + 8 * hit.position }
    }
  }

  prove every offset in from..from + size {
    if offset % 8 == 0 {
      memory.load_le64(offset) == memory[from..to].load_le64(8 * ((offset - from) / 8))
    }
  }
}

spec fn Part.is_within(self, lowest: Int, end: Int) -> Bool {
  lowest <= @from < @to <= min(end, @from + (8 << 16))
    and @from % chunk_bytes == 0
    and @to % chunk_bytes == 0
}

spec fn is_round(round: [Part], lowest: Int, end: Int) -> Bool {
  end % chunk_bytes == 0 and every part in round { part.is_within(lowest, end) }
}

// A pass has read some of `before`, and found the references there that it had to.
spec fn Part.has_read(
  self,
  before: Part,
  memory: [u8],
  blocks: Blocks,
  skipped: Bitmap,
  base: u64,
  window: Span,
) -> Bool {
  before.from < @from <= @to == before.to
    and @from % chunk_bytes == 0
    and (every word in @references {
      is_stale_link(memory, blocks, base, word.position, word.target)
    })
    and every offset in before.from..@from {
      every target: Size {
        at = target / granule_bytes
        if window.from <= at < window.to
            and not skipped.is_set(at)
            and is_stale_link(memory, blocks, base, offset, target) {
          @references.has(StaleWord { position: offset, target })
        }
      }
    }
}

spec fn has_added<F: Finder>(before: F, now: F, references: [StaleWord]) -> Bool {
  every position: Size {
    every target: Size {
      now.has_noted(position, target)
        == (before.has_noted(position, target) or references.has(StaleWord { position, target }))
    }
  }
}

spec fn has_noted_parts<F: Finder>(finder: F, parts: [Part]) -> Bool {
  every part in parts {
    every word in part.references { finder.has_noted(word.position, word.target) }
  }
}

// The scan has dealt with this window for the words before `end`, except for those in the round.
spec fn knows_all_but<F: Finder>(
  round: [Part],
  end: Int,
  finder: F,
  wanted: Wanted,
  memory: [u8],
  blocks: Blocks,
  base: u64,
  window: Span,
) -> Bool {
  every offset: Size {
    every target: Size {
      if offset < end
          and window.from <= target / granule_bytes < window.to
          and is_stale_link(memory, blocks, base, offset, target) {
        knows(finder, wanted, blocks, offset, target)
          or any part in round { part.from <= offset < part.to }
      }
    }
  }
}

pub proof fn still_knows<F: Finder>(before: F, now: F, blocks: Blocks) {
  require every position: Size {
    every target: Size {
      now.has_noted(position, target) or not before.has_noted(position, target)
    }
  }

  claim every at: Size {
    knows_block(now, blocks, at) or not knows_block(before, blocks, at)
  }
}

proof fn round_is_read<F: Finder>(
  unread: [Part],
  round: [Part],
  end: Int,
  before: F,
  now: F,
  skips: Skips,
  wanted: Wanted,
  memory: [u8],
  blocks: Blocks,
  base: u64,
  window: Span,
) {
  require knows_all_but(unread, end, before, wanted, memory, blocks, base, window)
  require may_skip(skips, before, wanted, blocks)
  require round.size == unread.size,
    every i, part in round {
      part.has_read(unread[i], memory, blocks, skips.bitmap(blocks), base, window)
    }

  require has_added_only_links(before, now, memory, blocks, base), has_noted_parts(now, round)
  claim knows_all_but(round, end, now, wanted, memory, blocks, base, window)

  still_knows(before, now, blocks)
}
