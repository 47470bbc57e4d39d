// Terms and lemmas for the claims in scan/pass.stet.

part of scan

spec fn Pass.is_for(self, base: u64, window: Span) -> Bool {
  @first_address == base + window.from * granule_bytes
    and @first_granule == window.from
    and @window_bytes == (window.to - window.from) * granule_bytes
}

// The word points at this granule of the window.
spec fn Pass.points_at(self, word: u64, granule: u32) -> Bool {
  offset = word -% @first_address
  offset < @window_bytes and offset / granule_bytes == granule
}

type Queue = [u32; queue_size]

spec fn is_queued(
  positions: Queue,
  granules: Queue,
  front: Int,
  back: Int,
  at: u32,
  granule: u32,
) -> Bool {
  any i in 0..queue_size {
    front <= i < back and positions[i] == at and granules[i] == granule
  }
}

// The pass remembers that the word at this position points at this granule.
spec fn Pass.holds(self, at: u32, granule: u32) -> Bool {
  is_queued(@positions, @granules, @front, @back, at, granule)
    or @candidates.has(Hit { position: at, granule })
}

// It only remembers that if it was told so, and then only forgets it if it isn't wanted.
spec fn Pass.keeps(
  self,
  blocks: Blocks,
  skipped: Bitmap,
  at: u32,
  granule: u32,
  was_told: Bool,
) -> Bool {
  if @holds(at, granule) {
    was_told
  } else {
    not (was_told and is_wanted(@first_granule + granule, blocks, skipped))
  }
}

spec fn Pass.narrows(self, before: Pass, blocks: Blocks, skipped: Bitmap) -> Bool {
  @first_address == before.first_address
    and @first_granule == before.first_granule
    and @window_bytes == before.window_bytes
    and every at: u32 {
      every granule: u32 {
        @keeps(blocks, skipped, at, granule, before.holds(at, granule))
      }
    }
}

// It has dropped only words that don't point at quarantined granules.
spec fn Pass.keeps_quarantined(self, before: Pass, blocks: Blocks) -> Bool {
  @front == before.front and @back == before.back and every at: u32 {
    every granule: u32 {
      if @holds(at, granule) {
        before.holds(at, granule)
      } else {
        not (before.holds(at, granule) and blocks.in_quarantine(@first_granule + granule))
      }
    }
  }
}

// The pass has read the words before `end`, with zeros for any that are missing.
spec fn Pass.has_read(self, blocks: Blocks, skipped: Bitmap, words: [u64], end: Int) -> Bool {
  every at: u32 {
    every granule: u32 {
      @keeps(blocks, skipped, at, granule, at < end and @points_at(words.get(at) else 0, granule))
    }
  }
}

// The same for a part of memory, where it may have skipped words that aren't live.
spec fn Pass.has_read_part(
  self,
  blocks: Blocks,
  skipped: Bitmap,
  part: [u8],
  start: Int,
  end: Int,
) -> Bool {
  every at: u32 {
    every granule: u32 {
      is_read = at < end and 8 * at + 8 <= part.size and @points_at(part.load_le64(8 * at), granule)
      if @holds(at, granule) {
        is_read
      } else {
        not (is_read
          and blocks.is_live((start + 8 * at) / granule_bytes)
          and is_wanted(@first_granule + granule, blocks, skipped))
      }
    }
  }
}

// How many of the lanes before `k` the mask selects.
spec fn rank(mask: u64, k: Int) -> Int {
  require 0 <= k <= 16

  (mask & ((u64(1) << k) - 1)).count_ones()
}

spec fn has_appended(
  before: Queue,
  now: Queue,
  lanes: [u32; 16],
  mask: u64,
  back: Int,
  end: Int,
) -> Bool {
  0 <= back <= end <= queue_size
    and end == back + rank(mask, 16)
    and (every i in 0..back { now[i] == before[i] })
    and every k in 0..16 {
      if has_bit(mask, k) {
        back <= back + rank(mask, k) < end and now[back + rank(mask, k)] == lanes[k]
      }
    }
}

proof fn ranks_are_used(mask: u64, count: Int) {
  require 0 <= count <= 16
  claim every i in 0..rank(mask, count) {
    any k in 0..count { has_bit(mask, k) and rank(mask, k) == i }
  }

  if count > 0 {
    ranks_are_used(mask, count - 1)
    prove rank(mask, count) == rank(mask, count - 1) + Int(has_bit(mask, count - 1))
  }
}

spec fn has_lane(
  positions: [u32; 16],
  granules: [u32; 16],
  mask: u64,
  at: u32,
  granule: u32,
) -> Bool {
  any k in 0..16 {
    has_bit(mask, k) and positions[k] == at and granules[k] == granule
  }
}

proof fn lanes_are_queued(
  old_positions: Queue,
  old_granules: Queue,
  positions: Queue,
  granules: Queue,
  position_lanes: [u32; 16],
  granule_lanes: [u32; 16],
  mask: u64,
  front: Int,
  back: Int,
  end: Int,
) {
  require front <= back
  require has_appended(old_positions, positions, position_lanes, mask, back, end)
  require has_appended(old_granules, granules, granule_lanes, mask, back, end)
  claim every at: u32 {
    every granule: u32 {
      is_new = has_lane(position_lanes, granule_lanes, mask, at, granule)
      is_queued(positions, granules, front, end, at, granule)
        == (is_queued(old_positions, old_granules, front, back, at, granule) or is_new)
    }
  }

  ranks_are_used(mask, 16)
  prove every i in back..end {
    any k in 0..16 { has_bit(mask, k) and rank(mask, k) == i - back }
  }
}

proof fn queue_is_moved(before: Pass, now: Pass) {
  require now.front == 0,
    now.back == before.back - before.front,
    now.candidates == before.candidates
  require every i in 0..now.back {
    now.positions[i] == before.positions[before.front + i]
      and now.granules[i] == before.granules[before.front + i]
  }

  claim every at: u32 {
    every granule: u32 { now.holds(at, granule) == before.holds(at, granule) }
  }
}
