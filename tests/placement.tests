// The plain version of the heap's choice of an address. Sizes and positions count bytes.
//
// Free stretches are collected in order of address, only as far as a request needs, and are kept in
// bins by size. A request takes the largest stretch of the first bin that has one that fits.

data Stretch { from: u64, size: u64 }

pub type Placement { bins: Map<Int, Heap<Stretch>> = Map(), searched_to: u64 = 0 }

pub fn Placement.new() -> Placement { Placement {} }

// `gaps` has the start and end of each stretch between blocks, and then of the one after them all.
pub fn Placement.choose(edit self, size: u64, gaps: [(u64, u64)]) -> u64? {
  for bin in @bins.keys().sorted() {
    if @bins[bin].peek() is some(largest) and largest.size >= size {
      return @use(@bins[bin].pop(is_larger) else panic("it was just seen"), size)
    }
  }

  for (from, to) in gaps[..gaps.size - 1] {
    if from < @searched_to { continue }
    @searched_to = to
    stretch = Stretch { from, size: to - from }
    if stretch.size >= size { return @use(stretch, size) }
    @keep(stretch)
  }

  (top, end) = gaps[gaps.size - 1]
  if end - top >= size { top } else { none }
}

fn Placement.use(edit self, stretch: Stretch, size: u64) -> u64 {
  @keep(Stretch { from: stretch.from + size, size: stretch.size - size })
  stretch.from
}

fn Placement.keep(edit self, stretch: Stretch) {
  if stretch.size == 0 { return }

  // A bin is named by its least size. From 1 KiB up, only a size's first three bits count.
  step = if stretch.size < 1024 { 1 } else { 1 << (stretch.size.bit_width() - 3) }
  @bins.get_or_insert(Int(stretch.size) / step * step, Heap()).push(stretch, is_larger)
}

fn is_larger(a: Stretch, b: Stretch) -> Bool { a.size > b.size }
