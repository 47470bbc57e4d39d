// Checks that two thirds of a heap can be filled with records of unknown length, which are each
// read into a buffer that's then trimmed.

import quarantine { Address, Heap, HeldBlock, Options, Reference }
import random

data Load { capacity: Size, buffer: Size, options: Options = Options {}, roots: List<u64> = [] }

// Loads records until two thirds is live, with at least `per_sweep` of them for each sweep. Each
// one's length comes from its number.
fn fills(load: Load, per_sweep: Size, length: fn(Size) -> Size) -> Bool {
  var heap = Heap.new(load.capacity, load.options), records = List<Address>()
  while 3 * heap.live_bytes < 2 * load.capacity {
    record = heap.allocate(load.buffer, load.roots) catch e {
      Log.line("{load.options}: {e}, with {heap.live_bytes} of {load.capacity} live")
      return false
    }

    heap.store(record, u64(records.size))
    heap.trim(record, length(records.size))
    records.push(record)
  }

  for number, record in records {
    if heap.load(record) != u64(number) { panic("record {number} has lost its number") }
  }

  if per_sweep * heap.sweeps <= records.size { return true }
  Log.line("{load.options}: {heap.sweeps} sweeps for {records.size} buffers of {load.buffer}")
  false
}

// Any size of buffer has to do, with any lengths, any later batch, any roots and any steps.
fn fills_at_random(edit rng: random.Rng) -> Bool {
  buffer = rng.between(17, 32 << rng.below(12))
  capacity = max(64 * buffer, rng.below(64 << rng.below(17)))
  var load = Load { capacity, buffer }
  if rng.below(2) == 0 { load.options.batch_percent = rng.between(20, 100) }
  if rng.below(2) == 0 { load.options.min_batch_bytes = rng.below(2 * capacity) }
  if rng.below(2) == 0 { load.options.step_bytes = 4096 << rng.below(9) }
  if rng.below(4) == 0 { load.roots = List.filled(rng.below(10_000), 0) }

  (kind, period) = (rng.below(5), 1 + rng.below(1 << rng.below(8)))
  (typical, short) = (rng.below(buffer + 1), buffer / 128)
  fills(load, 2, number => match kind {
    0 => typical
    1 => rng.below(typical + 1)
    2 => rng.between(typical, buffer)
    3 => if number % (period + 1) == 0 { short } else { buffer }
    else => if number / period % 2 == 0 { short } else { typical }
  })
}

// The heap is loaded until it's full, while a root points into what was cut off the first record.
fn keeps_held_part() -> Bool {
  var heap = Heap.new(4 << 20)
  first = heap.allocate(1024, [])
  heap.trim(first, 100)
  roots = [first + 200]
  loop {
    record = heap.allocate(1024, roots) catch _ { break }
    if record < first + 1024 { panic("a part that's held was reused") }
    heap.trim(record, 100)
  }

  references: List<Reference> = [Reference { holder: :root(0), target: first + 200 }]
  heap.report(roots).held == [HeldBlock { address: first + 112, size: 912, references }]
    and heap.live_bytes >= heap.capacity() * 2 / 3
}

fn main() -> u8 {
  var passes = keeps_held_part()

  // It takes 24,967 records to fill two thirds of these.
  for (buffer, step_bytes) in [(1024, none), (4096, none), (65_536, none), (1024, 1 << 20)] {
    load = Load { capacity: 4 << 20, buffer, options: Options { step_bytes } }
    passes &= fills(load, 3, _ => 100)
  }

  // This takes 399,458, so it may have 998 sweeps.
  passes &= fills(Load { capacity: 64 << 20, buffer: 1024 }, 400, _ => 100)

  var rng = random.new(1)
  for _ in 0..3000 { passes &= fills_at_random(edit rng) }
  if passes { 0 } else { 1 }
}
