// The words in which the scan's claims are written. None of this is compiled.

part of scan

// The word points at a quarantined granule that's in from..to.
pub spec fn is_stale(word: u64, blocks: Blocks, base: u64, from: Int, to: Int) -> Bool {
  at = (word - base) / granule_bytes
  word >= base and from <= at < to and blocks.in_quarantine(at)
}

// The root at `index` points at the offset `target`, which is in quarantine.
pub spec fn is_stale_root(
  words: [u64],
  blocks: Blocks,
  base: u64,
  index: Size,
  target: Size,
) -> Bool {
  index < words.size
    and words[index] == base + target
    and blocks.in_quarantine(target / granule_bytes)
}

// The same for the aligned word at `offset`, which is in a live block.
pub spec fn is_stale_link(
  memory: [u8],
  blocks: Blocks,
  base: u64,
  offset: Size,
  target: Size,
) -> Bool {
  offset % 8 == 0
    and offset + 8 <= memory.size
    and blocks.is_live(offset / granule_bytes)
    and memory.load_le64(offset) == base + target
    and blocks.in_quarantine(target / granule_bytes)
}

pub spec fn is_zero_unless_live(memory: [u8], blocks: Blocks) -> Bool {
  every offset, byte in memory { byte == 0 or blocks.is_live(offset / granule_bytes) }
}

// A scan can read this heap, and its addresses don't wrap.
pub spec fn is_heap(memory: [u8], blocks: Blocks, base: u64) -> Bool {
  can_scan(memory, blocks) and base > 0 and base + blocks.top * granule_bytes <= u64.max_value()
}

// Each live word at the offsets first..end that points at a quarantined granule in from..to has
// that granule's bit set.
pub spec fn has_marked(
  kept: Bitmap,
  memory: [u8],
  blocks: Blocks,
  base: u64,
  first: Int,
  end: Int,
  from: Int,
  to: Int,
) -> Bool {
  every offset: Size {
    every target: Size {
      if first <= offset < end
          and from <= target / granule_bytes < to
          and is_stale_link(memory, blocks, base, offset, target) {
        kept.is_set(target / granule_bytes)
      }
    }
  }
}

// No bit has been cleared since `before`, and each new one is in a block that a live word points
// at.
pub spec fn has_marked_only_targets(
  before: Bitmap,
  now: Bitmap,
  memory: [u8],
  blocks: Blocks,
  base: u64,
) -> Bool {
  now.words.size == before.words.size and every at: Int {
    now.is_set(at) == before.is_set(at)
      or (now.is_set(at) and any offset: Size {
        any target: Size {
          is_stale_link(memory, blocks, base, offset, target)
            and is_marked_with(blocks, target / granule_bytes, at)
        }
      })
  }
}

pub spec fn is_marked_with(blocks: Blocks, target: Int, at: Int) -> Bool {
  first = target - target % 64
  at == target or (first <= at < first + 64 and blocks.joined.word(target / 64) == u64.max_value())
}

// The finder has forgotten nothing since `before`, and all that it's been told is true.
pub spec fn has_added_only_roots<F: Finder>(
  before: F,
  now: F,
  words: [u64],
  blocks: Blocks,
  base: u64,
) -> Bool {
  every index: Size {
    every target: Size {
      before.has_noted(index, target) == now.has_noted(index, target)
        or (now.has_noted(index, target) and is_stale_root(words, blocks, base, index, target))
    }
  }
}

pub spec fn has_added_only_links<F: Finder>(
  before: F,
  now: F,
  memory: [u8],
  blocks: Blocks,
  base: u64,
) -> Bool {
  every offset: Size {
    every target: Size {
      before.has_noted(offset, target) == now.has_noted(offset, target)
        or (now.has_noted(offset, target) and is_stale_link(memory, blocks, base, offset, target))
    }
  }
}

// The finder has been told of that reference, or of another to the same block if that will do.
pub spec fn knows<F: Finder>(
  finder: F,
  wanted: Wanted,
  blocks: Blocks,
  position: Size,
  target: Size,
) -> Bool {
  finder.has_noted(position, target)
    or (wanted is :every_block and knows_block(finder, blocks, target / granule_bytes))
}

pub spec fn knows_block<F: Finder>(finder: F, blocks: Blocks, at: Size) -> Bool {
  any position: Size {
    any target: Size {
      finder.has_noted(position, target)
        and blocks.start_of(target / granule_bytes) == blocks.start_of(at)
    }
  }
}
