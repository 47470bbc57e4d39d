// Checks that two thirds of a heap can be filled with records of unknown length, which are each
// read into a buffer that's then trimmed.

import quarantine { Address, Heap, HeldBlock, Options, Reference }

data Load { capacity: Size, buffer: Size, options: Options = Options {}, roots: List<u64> = [] }

// Loads records until two thirds is live, and returns how many sweeps that took. It returns none if
// a request is refused first.
fn sweeps_to_fill(load: Load, length: fn() -> Size) -> Int? {
  var heap = Heap.new(load.capacity, load.options), records = List<Address>()
  while 3 * heap.live_bytes < 2 * load.capacity {
    record = heap.allocate(load.buffer, load.roots) catch e {
      Log.line("{load.options}: {e}, with {heap.live_bytes} of {load.capacity} live")
      return none
    }

    heap.store(record, u64(records.size))
    heap.trim(record, length())
    records.push(record)
  }

  for number, record in records {
    if heap.load(record) != u64(number) { panic("record {number} has lost its number") }
  }

  heap.sweeps
}

fn fills(load: Load, most_sweeps: Int, length: fn() -> Size) -> Bool {
  sweeps = sweeps_to_fill(load, length) else return false
  if sweeps > most_sweeps { Log.line("{load}: {sweeps} sweeps, and not {most_sweeps}") }
  sweeps <= most_sweeps
}

// The heap is loaded until it's full, while a root points into what was cut off the first record.
fn keeps_held_part() -> Bool {
  var heap = Heap.new(4 << 20)
  first = heap.allocate(1024, [])
  heap.trim(first, 100)
  roots = [first + 200]
  loop {
    record = heap.allocate(1024, roots) catch _ { break }
    if record < first + 1024 { panic("a part that's held was reused") }
    heap.trim(record, 100)
  }

  references: List<Reference> = [Reference { holder: :root(0), target: first + 200 }]
  heap.report(roots).held == [HeldBlock { address: first + 112, size: 912, references }]
    and heap.live_bytes >= heap.capacity() * 2 / 3
}

fn main() -> u8 {
  var passes = keeps_held_part()

  // It takes 24,967 records to fill two thirds of these.
  for (buffer, step_bytes) in [(1024, none), (4096, none), (65_536, none), (1024, 1 << 20)] {
    load = Load { capacity: 4 << 20, buffer, options: Options { step_bytes } }
    passes &= fills(load, 24_967 / 3, () => 100)
  }

  passes &= fills(Load { capacity: 64 << 20, buffer: 1024 }, 1000, () => 100)
  if passes { 0 } else { 1 }
}
