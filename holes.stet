// Stretches of free granules, sorted into bins by size, so that one that fits is found at once.

import ./bitmap { Bitmap }

// Each size below 64 has a bin to itself, and each doubling after that is split among four.
const exact_bins = 64
const bin_count = exact_bins + 4 * 51

data Hole { from: Size, size: Size }

pub type Holes {
  // Each bin has its largest hole first, so one look says whether any of its holes fits.
  bins: List<Heap<Hole>>,
  occupied: Bitmap,
}

pub fn Holes.new() -> Holes {
  Holes { bins: List.filled_by(bin_count, _ => Heap<Hole>()), occupied: Bitmap.new(bin_count) }
}

pub fn Holes.add(edit self, from: Size, size: Size) {
  if size == 0 { return }
  bin = bin_for(size)
  @bins[bin].push(Hole { from, size }, is_larger)
  @occupied.set(bin)
}

// Cuts `size` granules off a hole in the smallest bin that can supply them, and returns where they
// start. It returns none only if every hole is too small.
pub fn Holes.cut(edit self, size: Size) -> Size? {
  own = bin_for(size)
  fits = @bins[own].peek() is some(largest) and largest.size >= size
  bin = if fits { own } else { try @occupied_from(own + 1) }
  hole = @bins[bin].pop(is_larger) else panic("an occupied bin has a hole")
  if @bins[bin].is_empty() { @occupied.clear(bin) }
  @add(hole.from + size, hole.size - size)
  hole.from
}

pub fn Holes.clear(edit self) {
  while @occupied_from(0) is some(bin) {
    @bins[bin].clear()
    @occupied.clear(bin)
  }
}

fn Holes.occupied_from(self, bin: Size) -> Size? {
  bitmap.first_set(bin, bin_count, i => @occupied.words[i])
}

fn bin_for(size: Size) -> Size {
  if size < exact_bins { return size }
  width = size.bit_width()
  exact_bins + 4 * (width - 7) + ((size >> (width - 3)) & 3)
}

fn is_larger(a: Hole, b: Hole) -> Bool { a.size > b.size }
