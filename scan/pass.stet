// One pass over a part of the heap or the roots, 16 words at a time.
//
// Most words aren't addresses, and a lookup costs far more than a read. So the words that point
// into the window are first packed together, and only those are looked up.

part of scan

// The processor's own prefetching falls behind while it's busy with lookups.
const prefetch_distance = 4096

// Returns the positions of the words that point at the window's quarantined granules, apart from
// those in `skipped`. It may stop once it has its `quota` of them, so it also says how much it
// read.
simd fn scan_roots(
  words: [u64],
  blocks: Blocks,
  skipped: Bitmap,
  base: u64,
  window: Span,
  quota: Size?,
) -> Reading {
  require words.size <= 1 << 16, is_window(window, blocks, base)
  proved require window.to <= 64 * skipped.words.size
  claim min(words.size, 1) <= result.size <= words.size
  claim has_stale_roots(result.hits, words, result.size, blocks, skipped, base, window)

  simd.enable_gathers()
  simd.enable_short_gathers()

  var pass = Pass.new(base, window), size = words.size
  whole = words.size - words.size % chunk_words
  for from in 0..whole by chunk_words {
    invariant pass.is_for(base, window) and pass.has_read(blocks, skipped, words, from)

    chunk = words[from..from + chunk_words]
    pass.read_chunk(blocks, skipped, u16(from), k => chunk[k])
    if pass.has_met_quota(blocks, quota) {
      size = from + chunk_words
      break
    }
  }

  if whole < size {
    var rest = [u64(0); chunk_words]
    rest[..words.size - whole].copy_from(words[whole..])
    pass.read_chunk(blocks, skipped, u16(whole), k => rest[k])
  }

  Reading { hits: pass.finish(blocks, skipped), size }
}

// Does the same for the part of memory that begins at the offset `start`.
simd fn scan_part(
  part: [u8],
  start: Size,
  blocks: Blocks,
  skipped: Bitmap,
  base: u64,
  window: Span,
  quota: Size?,
) -> Reading {
  require part.size <= 8 << 16, start % chunk_bytes == 0, part.size % chunk_bytes == 0
  require start + part.size <= (blocks.top * granule_bytes).round_up(chunk_bytes)
  require is_window(window, blocks, base)
  proved require window.to <= 64 * skipped.words.size
  claim min(part.size, 1) <= result.size <= part.size and result.size % chunk_bytes == 0
  claim has_stale_words(result.hits, part, start, result.size, blocks, skipped, base, window)

  simd.enable_gathers()
  simd.enable_short_gathers()

  var pass = Pass.new(base, window), size = part.size
  for number in 0..part.size / chunk_bytes {
    // The pass still holds each live word of the earlier chunks that it has to find.
    invariant pass.is_for(base, window)
      and pass.has_read_part(blocks, skipped, part, start, number * chunk_words)

    // A chunk has 32 granules, so its bits are half of a word.
    from = number * chunk_bytes
    first = (start + from) / granule_bytes
    if u32.wrap(blocks.live.words[first >> 6] >> (first & 63)) == 0 { continue }

    chunk = part[from..from + chunk_bytes]
    for line in 0..8 { part.prefetch(from + prefetch_distance + 64 * line) }
    pass.read_chunk(blocks, skipped, u16(number * chunk_words), k => chunk.load_le64(8 * k))
    if pass.has_met_quota(blocks, quota) {
      size = from + chunk_bytes
      break
    }
  }

  prove pass.is_for(base, window) and pass.has_read_part(blocks, skipped, part, start, size / 8)
  Reading { hits: pass.finish(blocks, skipped), size }
}

// What a pass found, and how much of its part it read.
data Reading { hits: List<Hit>, size: Size }

// Which of a part's words it is, and which granule of the window that points at.
data Hit { position: u32, granule: u32 }

const queue_size = 384

// A word's bit in the bitmap is prefetched when this many others are ahead of it in the queue.
const lookup_distance = 48

type Pass {
  first_address: u64,
  first_granule: Size,
  window_bytes: u64,
  // A queue of the words that point into the window: where each is, and which granule of the
  // window it points at. Those in front..back haven't been looked up yet.
  positions: [u32; queue_size] = [0; queue_size],
  granules: [u32; queue_size] = [0; queue_size],
  front: Size = 0,
  back: Size = 0,
  // Those that turned out not to point at a skipped granule.
  candidates: List<Hit> = [],
}
  claim @front <= @back <= queue_size
  claim @first_granule % 64 == 0 and @window_bytes <= granule_bytes << 32
  claim every method {
    @first_address == old @first_address
      and @first_granule == old @first_granule
      and @window_bytes == old @window_bytes
  }

inline fn Pass.new(base: u64, window: Span) -> Pass {
  require window.from % 64 == 0, window.size() <= 1 << 32
  require base + window.to * granule_bytes <= u64.max_value()
  claim result.is_for(base, window)
    and result.front == 0
    and result.back == 0
    and result.candidates.is_empty()

  Pass {
    first_address: base + u64(window.from * granule_bytes),
    first_granule: window.from,
    window_bytes: u64(window.size() * granule_bytes),
  }
}

inline fn Pass.read_chunk(
  edit self,
  blocks: Blocks,
  skipped: Bitmap,
  position: u16,
  word_at: fn(Lane64) -> u64,
) {
  proved require @first_granule < 64 * skipped.words.size and @back + chunk_words <= queue_size
  claim @back + chunk_words <= queue_size
  claim every at: u32 {
    every granule: u32 {
      is_new =
        position <= at < position + chunk_words and @points_at(word_at(at - position), granule)
      @keeps(blocks, skipped, at, granule, (old self).holds(at, granule) or is_new)
    }
  }

  var back: Int = @back
  for row in 0..4 {
    invariant old @back <= back <= old @back + 16 * row
    invariant every at: u32 {
      every granule: u32 {
        is_new =
          position <= at < position + 16 * row and @points_at(word_at(at - position), granule)
        is_queued(@positions, @granules, @front, back, at, granule)
          == (is_queued(old @positions, old @granules, @front, @back, at, granule) or is_new)
      }
    }

    back = @queue_row(back, u32(position) + u32(16 * row), k => word_at(16 * row + k))
  }

  @back = back
  spec queued = self
  bits = skipped.words[@first_granule >> 6..]
  while @front + lookup_distance + 16 <= @back {
    invariant @narrows(queued, blocks, skipped)

    later = @granules[@front + lookup_distance..][..16]
    for k in 0..16 { bits.prefetch(later[k] >> 6) }
    @look_up(blocks, skipped, 16)
  }

  if @back + chunk_words > queue_size {
    spec unmoved = self
    @positions.copy_items(@front, 0, @back - @front)
    @granules.copy_items(@front, 0, @back - @front)
    (@front, @back) = (0, @back - @front)
    proof queue_is_moved(unmoved, self)
  }

  prove @narrows(queued, blocks, skipped)
}

// Queues those of 16 words that point into the window, and returns the queue's new back.
inline fn Pass.queue_row(edit self, back: Int, position: u32, word_at: fn(Lane16) -> u64) -> Int {
  proved require @front <= back <= queue_size - 16 and position < 1 << 17
  claim back <= result <= back + 16
  claim @front == old @front and @back == old @back and @candidates == old @candidates
  claim every at: u32 {
    every granule: u32 {
      is_new = position <= at < position + 16 and @points_at(word_at(at - position), granule)
      is_queued(@positions, @granules, @front, result, at, granule)
        == (is_queued(old @positions, old @granules, @front, back, at, granule) or is_new)
    }
  }

  // An address below the window wraps to a huge offset. Only lanes that `inside` drops lose bits.
  var offsets = [u64(0); 16], granules = [u32(0); 16], positions = [u32(0); 16]
  for k in 0..16 { offsets[k] = word_at(k) -% @first_address }
  for k in 0..16 { granules[k] = u32.wrap(offsets[k] / granule_bytes) }
  for k in 0..16 { positions[k] = position + u32(k) }
  inside = u64(masks.bitmask_x16(k => offsets[k] < @window_bytes))

  prove every at: u32 {
    every granule: u32 {
      has_lane(positions, granules, inside, at, granule)
        == (position <= at < position + 16 and @points_at(word_at(at - position), granule))
    }
  }

  _ = append_lanes(positions, inside, edit @positions, back)
  end = append_lanes(granules, inside, edit @granules, back)
  proof lanes_are_queued(
    old @positions,
    old @granules,
    @positions,
    @granules,
    positions,
    granules,
    inside,
    @front,
    back,
    end,
  )
  end
}

inline fn append_lanes(
  lanes: [u32; 16],
  mask: u64,
  edit queue: [u32; queue_size],
  back: Int,
) -> Int {
  proved require mask < 1 << 16
  claim has_appended(old queue, queue, lanes, mask, back, result)

  filters.append_selected_u32(lanes, mask, edit queue, back)
}

// Waiting for twice as many candidates as it needs keeps this from going through the same ones
// after every chunk.
inline fn Pass.has_met_quota(edit self, blocks: Blocks, quota: Size?) -> Bool {
  claim @keeps_quarantined(old self, blocks)

  size = quota else return false
  if @candidates.size < 2 * size { return false }

  @sift(blocks)
  @candidates.size >= size
}

// Drops the candidates that point at free granules.
inline fn Pass.sift(edit self, blocks: Blocks) {
  claim @keeps_quarantined(old self, blocks)
  claim every hit in @candidates { blocks.in_quarantine(@first_granule + hit.granule) }

  first = @first_granule
  @candidates.retain(hit => blocks.is_quarantined(first + hit.granule))
}

// Returns the words that point at quarantined granules.
inline fn Pass.finish(edit self, blocks: Blocks, skipped: Bitmap) -> List<Hit> {
  proved require @first_granule < 64 * skipped.words.size and @back + chunk_words <= queue_size
  claim every hit in result {
    (old self).holds(hit.position, hit.granule)
      and blocks.in_quarantine(@first_granule + hit.granule)
  }

  claim every hit: Hit {
    if (old self).holds(hit.position, hit.granule)
        and is_wanted(@first_granule + hit.granule, blocks, skipped) {
      result.has(hit)
    }
  }

  while @front < @back {
    invariant @narrows(old self, blocks, skipped) and @back == old @back

    @look_up(blocks, skipped, min(@back - @front, 16))
  }

  @sift(blocks)
  replace(edit @candidates, [])
}

// Takes `count` words off the queue. Nearly all will point at live blocks, so one branch serves
// them all.
inline fn Pass.look_up(edit self, blocks: Blocks, skipped: Bitmap, count: Int) {
  require 0 < count <= 16
  proved require @front + count <= @back
    and @front + 16 <= queue_size
    and @first_granule < 64 * skipped.words.size
  claim @narrows(old self, blocks, skipped) and @front == old @front + count and @back == old @back

  // Lanes past `count` hold anything, so their indexes have to be kept in range.
  bits = skipped.words[@first_granule >> 6..]
  last = u64(bits.size - 1)
  queued = @granules[@front..@front + 16]
  var granules = [u64(0); 16], indexes = [u64(0); 16], words = [u64(0); 16]
  for k in 0..16 { granules[k] = queued[k] }
  for k in 0..16 { indexes[k] = min(granules[k] >> 6, last) }
  for k in 0..16 { words[k] = bits[Int(indexes[k])] }

  var dead = u64(masks.bitmask_x16(k => (words[k] >> Int(granules[k] & 63)) & 1 == 0))
  dead &= (u64(1) << count) - 1

  while dead != 0 {
    invariant every k in count..64 { not has_bit(dead, k) }
    invariant every candidate in @candidates {
      (old self).holds(candidate.position, candidate.granule)
    }

    invariant every i in @front..@front + count {
      if is_wanted(@first_granule + @granules[i], blocks, skipped) {
        has_bit(dead, i - @front)
          or @candidates.has(Hit { position: @positions[i], granule: @granules[i] })
      }
    }

    at = @front + masks.first_set_bit(dead)
    @candidates.push(Hit { position: @positions[at], granule: @granules[at] })
    dead = masks.clear_first_set_bit(dead)
  }

  @front += count
}
