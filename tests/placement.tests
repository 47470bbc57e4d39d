// The plain version of the heap's choice of an address. Sizes and positions count bytes.
//
// Free stretches are collected in order of address, only as far as a request needs, and are kept in
// bins by size. A request takes the largest stretch of the first bin that has one that fits.
//
// If none has, a request of 1 KiB or more first looks further on without collecting anything, from
// where the last one of its bin stopped.

data Stretch { from: u64, size: u64 }

pub type Placement {
  bins: Map<Int, Heap<Stretch>> = Map(),
  pub readonly searched_to: u64 = 0,
  looked_to: Map<Int, u64> = Map(),
}

pub fn Placement.new() -> Placement { Placement {} }

// `gaps` has the start and end of each stretch between blocks, and then of the one after them all.
pub fn Placement.choose(edit self, size: u64, gaps: [(u64, u64)]) -> u64? {
  for bin in @bins.keys().sorted() {
    if @bins[bin].peek() is some(largest) and largest.size >= size {
      return @use(@bins[bin].pop(is_larger) else panic("it was just seen"), size)
    }
  }

  (top, end) = gaps[gaps.size - 1]
  if size >= 1024 {
    start = max(@searched_to, @looked_to.get(bin_of(size)) else 0)
    ahead = gaps.first_where(((from, to)) => from >= start and to - from >= size)?.0
    @looked_to[bin_of(size)] = ahead else top
    if ahead is not none { return ahead }
  }

  for (from, to) in gaps[..gaps.size - 1] {
    if from < @searched_to { continue }
    @searched_to = to
    stretch = Stretch { from, size: to - from }
    if stretch.size >= size { return @use(stretch, size) }
    @keep(stretch)
  }

  if end - top >= size { top } else { none }
}

fn Placement.use(edit self, stretch: Stretch, size: u64) -> u64 {
  @keep(Stretch { from: stretch.from + size, size: stretch.size - size })
  stretch.from
}

fn Placement.keep(edit self, stretch: Stretch) {
  if stretch.size > 0 {
    @bins.get_or_insert(bin_of(stretch.size), Heap()).push(stretch, is_larger)
  }
}

// A bin is named by its least size. From 1 KiB up, only a size's first three bits count.
fn bin_of(size: u64) -> Int {
  step = if size < 1024 { 1 } else { 1 << (size.bit_width() - 3) }
  Int(size) / step * step
}

fn is_larger(a: Stretch, b: Stretch) -> Bool { a.size > b.size }
