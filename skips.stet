// The bitmap in which a scan looks up each pointer, so as to skip most of them. At first that's the
// bitmap of live granules. If stale words keep turning up, it's copied, and the blocks that they
// point at are added. Any more words that point at those then cost no more than live ones.

import ./bitmap { Bitmap }
import ./blocks { Blocks }

// Passing on a batch of references takes about as long as copying the bits of this many granules.
const granules_per_batch = 1 << 18

pub type Skips { copied: Bitmap? = none, batches: Size = 0 }

// The granule is in a block that has been added.
pub spec fn Skips.has(self, blocks: Blocks, at: Int) -> Bool {
  @copied is some(bits) and bits.is_set(at) and not blocks.is_live(at)
}

pub spec fn Skips.is_for(self, blocks: Blocks) -> Bool {
  if @copied is some(bits) { bits.words.size == blocks.live.words.size }
}

pub fn Skips.new() -> Skips { Skips {} }

pub fn Skips.bitmap(self, blocks: Blocks) -> read Bitmap {
  if @copied is some(bits) { bits } else { blocks.live }
}

// Adds the block around `at`, which the last of a batch of references pointed at. Doing that for
// each reference would be slow, and a block that many point at will soon be the last in a batch.
pub fn Skips.offer(edit self, blocks: Blocks, at: Size) {
  proved require @is_for(blocks) and blocks.in_quarantine(at)
  claim @is_for(blocks)
  claim every other: Size {
    if @has(blocks, other) {
      (old self).has(blocks, other) or blocks.start_of(other) == blocks.start_of(at)
    }
  }

  if @batches < blocks.top / granules_per_batch {
    @batches += 1
    return
  }

  if @copied is none { @copied = blocks.live.duplicate() }
  if edit @copied is some(bits) and not bits.has(at) {
    block = blocks.block_around(at)
    bits.set_range(block.from, block.to)
  }
}
