// Finds the aligned words that point at quarantined granules, 64 words at a time.

import masks { Lane64 }
import cpu/simd
import ./bitmap
import ./layout { Layout, granule_bytes }

// Memory is read or skipped a chunk at a time.
pub const chunk_bytes = 512

// The processor's own prefetching falls behind while it's busy with lookups.
const prefetch_distance = 4096

// The stretch of the quarantine's bitmap that has any bits set, and then one word of zeros. Every
// address outside the stretch is looked up in that word, so a lookup needs no branch.
type Targets { words: List<u64>, first_address: u64, base: u64 } where words.size > 0

fn targets_in(layout: Layout, base: u64) -> Targets? {
  first = (try bitmap.first_set(0, layout.top, i => layout.quarantined_word(i))) / 64
  last = (try bitmap.last_set(layout.top, i => layout.quarantined_word(i))) / 64
  first_address = base + u64(first * 64 * granule_bytes)
  var words = List<u64>()
  words.reserve(last + 2 - first)
  for i in first..=last { words.push(layout.quarantined_word(i)) }
  words.push(0)
  Targets { words, first_address, base }
}

// Calls `found` with the index of each root that points into quarantine, and the offset in the heap
// that it points at.
pub simd fn roots(words: [u64], layout: Layout, base: u64, found: fn(Size, Size)) {
  simd.enable_gathers()
  targets = targets_in(layout, base) else return

  whole = words.size - words.size % 64
  for from in 0..whole by 64 {
    chunk = words[from..from + 64]
    each_reference(targets, k => chunk[k], (k, target) => found(from + k, target))
  }

  var rest = [u64(0); 64]
  rest[..words.size - whole].copy_from(words[whole..])
  each_reference(targets, k => rest[k], (k, target) => found(whole + k, target))
}

// Calls `found` with the offset of each live word that points into quarantine, in order, and the
// offset that it points at. It reads all of each chunk that has a live granule, and relies on the
// chunk's other granules being zero.
pub simd fn live_blocks(memory: [u8], layout: Layout, base: u64, found: fn(Size, Size)) {
  require memory.size >= (layout.top * granule_bytes).round_up(chunk_bytes)

  simd.enable_gathers()
  targets = targets_in(layout, base) else return

  for number in 0..(layout.top * granule_bytes).ceil_div(chunk_bytes) {
    // A chunk has 32 granules, so its bits are half of a word.
    if u32.wrap(layout.live.words[number >> 1] >> (32 * (number & 1))) == 0 { continue }

    from = number * chunk_bytes
    chunk = memory[from..from + chunk_bytes]
    for line in 0..8 { memory.prefetch(from + prefetch_distance + 64 * line) }
    each_reference(targets, k => chunk.load_le64(8 * k), (k, target) => found(from + 8 * k, target))
  }
}

// Calls `found` with the position of each of 64 words that points at a target, and the offset in
// the heap that it points at.
inline fn each_reference(targets: Targets, word_at: fn(Lane64) -> u64, found: fn(Lane64, Size)) {
  if not has_word_in_range(targets, word_at) { return }

  var hits = look_up(targets, word_at)
  while hits != 0 {
    k = masks.first_set_bit(hits)
    found(k, Int(word_at(k) - targets.base))
    hits = masks.clear_first_set_bit(hits)
  }
}

// This spares text and numbers the lookups, which cost far more.
inline fn has_word_in_range(targets: Targets, word_at: fn(Lane64) -> u64) -> Bool {
  range = u64(targets.words.size - 1) * 64 * granule_bytes
  masks.bitmask_x64(k => word_at(k) -% targets.first_address < range) != 0
}

// Returns a bit for each of 64 words, which is set if the word points at a target. Nothing here
// depends on a branch, so the lookups' cache misses overlap.
inline fn look_up(targets: Targets, word_at: fn(Lane64) -> u64) -> u64 {
  zero_word = u64(targets.words.size - 1)
  var lanes = [u64(0); 8]
  for row in 0..8 {
    var granule = [u64(0); 8], index = [u64(0); 8], bits = [u64(0); 8]
    for k in 0..8 {
      granule[k] = (word_at(8 * row + k) -% targets.first_address) / granule_bytes
    }

    for k in 0..8 { index[k] = min(granule[k] >> 6, zero_word) }
    for k in 0..8 { bits[k] = targets.words[Int(index[k])] }
    for k in 0..8 {
      lanes[k] |= ((bits[k] >> Int(granule[k] & 63)) & 1) << (8 * row)
    }
  }

  var hits: u64 = 0
  for k in 0..8 { hits |= lanes[k] <<% k }
  hits
}
