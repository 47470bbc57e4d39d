// The bitmap in which a scan looks up each pointer, so as to skip most of them. At first that's the
// bitmap of live granules. If stale words keep turning up, it's copied, and the blocks that they
// point at are added. Any more words that point at those then cost no more than live ones.

import ./bitmap { Bitmap }
import ./blocks { Blocks, Span, granule_bytes }
import ./stale { StaleWord }

// Passing on one offer's words takes about as long as copying the bits of this many granules.
const granules_per_offer = 1 << 17

const most_tried = 4096

pub type Skips {
  copied: Bitmap? = none,
  // The copy is made once this would have paid for it. It counts granules.
  spent: Size = 0,
  // Where the blocks start that were tried lately, and seemed not to be worth adding.
  tried: Set<Size> = Set(),
  draws: u64 = 0,
}

// The granule is in a block that has been added.
pub spec fn Skips.has(self, blocks: Blocks, at: Int) -> Bool {
  @copied is some(bits) and bits.is_set(at) and not blocks.is_live(at)
}

pub spec fn Skips.is_for(self, blocks: Blocks) -> Bool {
  if @copied is some(bits) { bits.words.size == blocks.live.words.size }
}

pub fn Skips.new() -> Skips { Skips {} }

pub fn Skips.bitmap(self, blocks: Blocks) -> read Bitmap {
  if @copied is some(bits) { bits } else { blocks.live }
}

// Adds the blocks that these words point at, unless it's too soon for that to pay. If it seems that
// skipping wouldn't help, it adds none and returns false.
pub fn Skips.offer(edit self, blocks: Blocks, found: [StaleWord]) -> Bool {
  proved require @is_for(blocks) and found.size > 0
  proved require every word in found { blocks.in_quarantine(word.target / granule_bytes) }
  claim @is_for(blocks)
  claim every at: Size {
    if @has(blocks, at) {
      (old self).has(blocks, at) or points_at_block(found, blocks, at)
    }
  }

  // Only one is tried. It's drawn, so that a block that many point at comes up in any order.
  drawn = found[@draw_below(found.size)].target / granule_bytes
  if not @bitmap(blocks).has(drawn) {
    // Finding a block's ends takes about as long as copying its bits.
    block = blocks.block_around(drawn)
    @spent = min(@spent + granules_per_offer + block.size(), blocks.top)
    if not @try_block(block, found) { return false }
    if @spent < blocks.top { return true }
  }

  var bits = @copied.take() else blocks.live.duplicate()
  for word in found {
    invariant every at: Size {
      if bits.is_set(at) and not blocks.is_live(at) {
        (old self).has(blocks, at) or points_at_block(found, blocks, at)
      }
    }

    if bits.has(word.target / granule_bytes) { continue }
    block = blocks.block_around(word.target / granule_bytes)
    bits.set_range(block.from, block.to)
  }

  @copied = bits
  true
}

// Says whether a block seems worth skipping. It is if other words point at it, in this offer or in
// an earlier one, or if it's so large that finding its ends again would cost more than an offer.
fn Skips.try_block(edit self, block: Span, found: [StaleWord]) -> Bool {
  claim identical(@copied, old @copied)

  sharing = found.count(word => block.from <= word.target / granule_bytes < block.to)
  if sharing > 1 or block.size() >= granules_per_offer { return true }
  if @tried.size >= most_tried { @tried.clear() }
  not @tried.add(block.from)
}

// A draw never changes an answer, so a fixed series will do.
fn Skips.draw_below(edit self, size: Size) -> Size {
  proved require size > 0
  claim result < size and identical(@copied, old @copied)

  @draws = @draws *% 6_364_136_223_846_793_005 +% 1_442_695_040_888_963_407
  Int(@draws >> 32) % size
}

pub spec fn points_at_block(found: [StaleWord], blocks: Blocks, at: Size) -> Bool {
  any word in found {
    blocks.start_of(word.target / granule_bytes) == blocks.start_of(at)
  }
}
