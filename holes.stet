// Stretches of free granules, sorted into bins by size, so that one that fits is found at once.

import ./bitmap { Bitmap }

// Each size below 64 has a bin to itself, and each doubling after that is split among four.
pub const small_bins = 64
const large_bins = 4 * 51

pub data Hole { from: Size, size: Size }

pub spec fn Hole.is_apart_from(self, from: Int, size: Int) -> Bool {
  from + size <= @from or @from + @size <= from
}

// Where the holes of one size start. The next few to be used wait in a queue, which has one for
// each bit of their count and is refilled from a stack. That's the order in which a binary heap
// gives back equal items, without the cost of one.
//
// No rule needs that order, but it decides each block's address. Every bin was once a binary heap,
// as the large ones and those of tests/placement.tests still are. A plain stack would move the
// blocks, and the documented figures for how full a heap can get were measured with them as they
// are.
type SmallBin { count: Size = 0, queue: Deque<Size> = Deque(), stack: List<Size> = [] }
  claim @count == @queue.items().size + @stack.size
  claim @queue.items().size == @count.bit_width()

spec fn SmallBin.copies(self, from: Size) -> Int {
  @queue.items().count_of(from) + @stack.count_of(from)
}

inline fn SmallBin.push(edit self, from: Size) {
  claim every other: Size {
    @copies(other) == (old self).copies(other) + Int(other == from)
  }

  @count += 1
  if @count.is_power_of_two() { @queue.push_back(from) } else { @stack.push(from) }
}

inline fn SmallBin.pop(edit self) -> Size {
  proved require @count > 0
  claim every other: Size {
    @copies(other) == (old self).copies(other) - Int(other == result)
  }

  from = @queue.pop_front() else never
  if not @count.is_power_of_two() { @queue.push_back(@stack.pop() else never) }

  @count -= 1
  from
}

pub type Holes {
  small: List<SmallBin> = [],
  small_occupied: u64 = 0,
  // Each bin has its largest hole first, so one look says whether any of its holes fits.
  large: List<Heap<Hole>> = [],
  large_occupied: Bitmap,
}
  claim every size in 0..small_bins {
    has_bit(@small_occupied, size) == (size < @small.size and @small[size].count > 0)
  }
  claim every bin: Int {
    @large_occupied.is_set(bin) == (0 <= bin < @large.size and @large[bin].items().size > 0)
  }
  claim @large.size <= large_bins <= 64 * @large_occupied.words.size
  claim every hole: Hole { @copies(hole) == 0 or hole.from + hole.size <= 1 << 56 }
  claim every bin in @large { is_heap(bin.items(), is_larger) }
  claim every number, bin in @large {
    every hole in bin.items() { hole.size >= small_bins and bin_of(hole.size) == number }
  }

// How many times the bins list this hole.
pub spec fn Holes.copies(self, hole: Hole) -> Int {
  claim result >= 0

  if hole.size < small_bins {
    if hole.size < @small.size { @small[hole.size].copies(hole.from) } else { 0 }
  } else {
    bin = bin_of(hole.size)
    if bin < @large.size { @large[bin].items().count_of(hole) } else { 0 }
  }
}

// These are the holes of `before`, after `size` granules were cut off the front of `used`.
pub spec fn Holes.is_cut_from(self, before: Holes, used: Hole, size: Int) -> Bool {
  before.copies(used) > 0 and used.size >= size and every hole: Hole {
    is_rest = hole.size > 0 and hole.from == used.from + size and hole.size == used.size - size
    @copies(hole) == before.copies(hole) - Int(hole == used) + Int(is_rest)
  }
}

pub fn Holes.new() -> Holes {
  claim every hole: Hole { result.copies(hole) == 0 }

  Holes { large_occupied: Bitmap.new(large_bins) }
}

pub fn Holes.add(edit self, from: Size, size: Size) {
  proved require from + size <= 1 << 56
  claim every hole: Hole {
    @copies(hole)
      == (old self).copies(hole) + Int(size > 0 and hole.from == from and hole.size == size)
  }

  if size >= small_bins {
    @add_large(Hole { from, size })
  } else if size > 0 {
    while @small.size <= size { @small.push(SmallBin {}) }
    @small[size].push(from)
    @small_occupied |= u64(1) << size
  }
}

fn Holes.add_large(edit self, hole: Hole) {
  proved require hole.size >= small_bins and hole.from + hole.size <= 1 << 56
  claim every other: Hole {
    @copies(other) == (old self).copies(other) + Int(other == hole)
  }

  bin = large_bin_for(hole.size)
  @large.grow_to(bin + 1, Heap())
  @large[bin].push(hole, is_larger)
  @large_occupied.set(bin)
}

// Cuts `size` granules off a hole in the smallest bin that can supply them, and returns where they
// start. It returns none only if every hole is too small.
pub inline fn Holes.cut(edit self, size: Size) -> Size? {
  claim if result is some(from) {
    any used: Hole { used.from == from and @is_cut_from(old self, used, size) }
  }

  claim if result is none { identical(self, old self) }
  claim if result is none {
    every hole: Hole { @copies(hole) == 0 or hole.size < size }
  }

  @cut_small(size) else if @large.is_empty() { none } else { @cut_large(size) }
}

// Like `cut`, but it only looks in the small bins.
pub inline fn Holes.cut_small(edit self, size: Size) -> Size? {
  claim if result is some(from) {
    any used: Hole { used.from == from and @is_cut_from(old self, used, size) }
  }

  claim if result is none { identical(self, old self) }
  claim if result is none {
    every hole: Hole { @copies(hole) == 0 or not size <= hole.size < small_bins }
  }

  if size >= small_bins or @small_occupied >> size == 0 { return none }

  found = size + (@small_occupied >> size).trailing_zeros()
  edit bin = @small[found]
  from = bin.pop()
  if bin.count == 0 { @small_occupied &= ~(u64(1) << found) }

  prove (old self).copies(Hole { from, size: found }) > 0
  if found > size { @add(from + size, found - size) }
  from
}

fn Holes.cut_large(edit self, size: Size) -> Size? {
  claim if result is some(from) {
    any used: Hole { used.from == from and @is_cut_from(old self, used, size) }
  }

  claim if result is none { identical(self, old self) }
  claim if result is none {
    every hole: Hole { @copies(hole) == 0 or hole.size < max(size, small_bins) }
  }

  own = large_bin_for(max(size, small_bins))
  if own >= @large.size { return none }

  fits = @large[own].peek() is some(largest) and largest.size >= size
  bin = if fits { own } else { try @large_occupied_from(own + 1) }
  hole = @large[bin].pop(is_larger) else never
  if @large[bin].is_empty() { @large_occupied.clear(bin) }
  prove (old self).copies(hole) > 0
  @add(hole.from + size, hole.size - size)
  hole.from
}

fn Holes.large_occupied_from(self, bin: Size) -> Size? {
  claim if result is some(found) { bin <= found < @large.size and @large_occupied.is_set(found) }
  claim if result is none {
    every later in bin..@large.size { not @large_occupied.is_set(later) }
  }

  bitmap.first_set(bin, @large.size, i => @large_occupied.word(i))
}

spec fn bin_of(size: Size) -> Int {
  opaque

  claim 0 <= result < large_bins

  width = max(size.bit_width(), 7)
  4 * (width - 7) + ((size >> (width - 3)) & 3)
}

proof fn bins_are_in_order(a: Size, b: Size) {
  require small_bins <= a <= b

  about bin_of(a), bin_of(b)
  claim bin_of(a) <= bin_of(b)
}

pub fn large_bin_for(size: Size) -> Size {
  proved require size >= small_bins
  claim result == bin_of(size)

  width = size.bit_width()
  4 * (width - 7) + ((size >> (width - 3)) & 3)
}

fn is_larger(a: Hole, b: Hole) -> Bool { a.size > b.size }
