// Finds the aligned words that point at quarantined granules.

import ./layout { Layout, granule_bytes }

// Calls `found` with the index of each root that points into quarantine, and the offset in the heap
// that it points at.
pub fn roots(words: [u64], layout: Layout, base: u64, found: fn(Size, Size)) {
  for index, word in words {
    if target_of(word, layout, base) is some(target) { found(index, target) }
  }
}

// Calls `found` with the offset of each live word that points into quarantine, in order, and the
// offset that it points at.
pub fn live_blocks(memory: [u8], layout: Layout, base: u64, found: fn(Size, Size)) {
  for offset in 0..layout.top * granule_bytes by 8 {
    if not layout.live.has(offset / granule_bytes) { continue }
    if target_of(memory.load_le64(offset), layout, base) is some(target) { found(offset, target) }
  }
}

fn target_of(word: u64, layout: Layout, base: u64) -> Size? {
  offset = word -% base
  if offset >= u64(layout.top * granule_bytes) { return none }
  if layout.quarantined.has(Int(offset) / granule_bytes) { Int(offset) } else { none }
}
