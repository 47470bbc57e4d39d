// Stretches of free granules, sorted into bins by size, so that one that fits is found at once.

import ./bitmap { Bitmap }

// Each size below 64 has a bin to itself, and each doubling after that is split among four.
const small_bins = 64
const large_bins = 4 * 51

data Hole { from: Size, size: Size }

// Where the holes of one size start. The next few to be used wait in a queue, which has one for
// each bit of their count and is refilled from a stack. That's the order in which a binary heap
// gives back equal items, as the large bins do, without the cost of one.
type SmallBin { count: Size = 0, queue: Deque<Size> = Deque(), stack: List<Size> = [] }

inline fn SmallBin.push(edit self, from: Size) {
  @count += 1
  if @count.is_power_of_two() { @queue.push_back(from) } else { @stack.push(from) }
}

inline fn SmallBin.pop(edit self) -> Size {
  from = @queue.pop_front() else panic("an occupied bin has a hole")
  if not @count.is_power_of_two() {
    @queue.push_back(@stack.pop() else panic("the queue only has a hole for each bit of the count"))
  }

  @count -= 1
  from
}

pub type Holes {
  small: List<SmallBin> = [],
  small_occupied: u64 = 0,
  // Each bin has its largest hole first, so one look says whether any of its holes fits.
  large: List<Heap<Hole>> = [],
  large_occupied: Bitmap,
}

pub fn Holes.new() -> Holes { Holes { large_occupied: Bitmap.new(large_bins) } }

pub fn Holes.add(edit self, from: Size, size: Size) {
  if size >= small_bins {
    @add_large(Hole { from, size })
  } else if size > 0 {
    while @small.size <= size { @small.push(SmallBin {}) }
    @small[size].push(from)
    @small_occupied |= u64(1) << size
  }
}

fn Holes.add_large(edit self, hole: Hole) {
  bin = large_bin_for(hole.size)
  @large.grow_to(bin + 1, Heap())
  @large[bin].push(hole, is_larger)
  @large_occupied.set(bin)
}

// Cuts `size` granules off a hole in the smallest bin that can supply them, and returns where they
// start. It returns none only if every hole is too small.
pub inline fn Holes.cut(edit self, size: Size) -> Size? {
  @cut_small(size) else if @large.is_empty() { none } else { @cut_large(size) }
}

// Like `cut`, but it only looks in the small bins.
pub inline fn Holes.cut_small(edit self, size: Size) -> Size? {
  if size >= small_bins or @small_occupied >> size == 0 { return none }

  found = size + (@small_occupied >> size).trailing_zeros()
  edit bin = @small[found]
  from = bin.pop()
  if bin.count == 0 { @small_occupied &= ~(u64(1) << found) }
  if found > size { @add(from + size, found - size) }
  from
}

fn Holes.cut_large(edit self, size: Size) -> Size? {
  own = large_bin_for(max(size, small_bins))
  if own >= @large.size { return none }

  fits = @large[own].peek() is some(largest) and largest.size >= size
  bin = if fits { own } else { try @large_occupied_from(own + 1) }
  hole = @large[bin].pop(is_larger) else panic("an occupied bin has a hole")
  if @large[bin].is_empty() { @large_occupied.clear(bin) }
  @add(hole.from + size, hole.size - size)
  hole.from
}

pub fn Holes.clear(edit self) {
  for edit bin in @small {
    bin.count = 0
    bin.queue.clear()
    bin.stack.clear()
  }

  @small_occupied = 0
  while @large_occupied_from(0) is some(bin) {
    @large[bin].clear()
    @large_occupied.clear(bin)
  }
}

fn Holes.large_occupied_from(self, bin: Size) -> Size? {
  bitmap.first_set(bin, @large.size, i => @large_occupied.words[i])
}

fn large_bin_for(size: Size) -> Size {
  width = size.bit_width()
  4 * (width - 7) + ((size >> (width - 3)) & 3)
}

fn is_larger(a: Hole, b: Hole) -> Bool { a.size > b.size }
