// The plain version of docs/trimming.md's rules for spacing out buffers. Sizes and positions count
// bytes.

pub type Lanes {
  // The size of the latest requests, and what was trimmed off each before the next.
  size: Int = 0,
  cut_off: List<Int> = [],
  newest: u64 = 0,
  pub readonly is_on: Bool = false,
  trimmed: Int = 0,
  start: u64? = 0,
}

pub fn Lanes.new() -> Lanes { Lanes {} }

pub fn Lanes.note_request(edit self, address: u64, size: Int) {
  if size != @size { (@size, @cut_off, @is_on) = (size, [], false) }
  @cut_off.push(0)
  @newest = address
}

pub fn Lanes.note_trim(edit self, address: u64, bytes: Int) {
  if address != @newest { return }

  edit last = @cut_off[@cut_off.size - 1]
  is_first = last == 0
  last += bytes
  for count in 1..=@cut_off.size {
    if @cut_off.last_items(count).sum() > @size * count / 4 + 2 * @size { @is_on = true }
  }

  if @is_on and is_first and @start is not none { @trimmed += 1 }
}

pub fn Lanes.note_sweep(edit self) { (@trimmed, @start) = (0, 0) }

// Returns the bytes of the trimmed buffers that count toward a sweep, and where the latest starts.
pub fn Lanes.used(self) -> (Int, u64)? {
  if @is_on and @trimmed >= 8 { (@trimmed * @size, @newest) } else { none }
}

pub fn Lanes.wants_lane(self, size: Int) -> Bool { @is_on and size == @size and @start is not none }

// Returns the next buffer's place. `freed_ends` has the end of each quarantined block.
pub fn Lanes.next(self, gaps: [(u64, u64)], freed_ends: [u64], searched_to: u64) -> u64? {
  start = max(try @start, searched_to)
  for i, (gap_from, to) in gaps {
    from = if i == gaps.size - 1 { gap_from } else { max(gap_from, start) }
    address = from + u64(if freed_ends.has(from) { 3 * @size } else { 0 })
    if address + u64(@size) <= to { return address }
  }

  none
}

pub fn Lanes.note_lane(edit self, address: u64?) { @start = address }
