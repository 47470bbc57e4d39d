// Checks that a heap doesn't wear out, when what it holds stays the same size for a long time.

import quarantine { Heap }
import random

// Each lap replaces as many records as there are.
const laps = 200

// These are the sizes of bench/catalog.stet's records, which fill two thirds of the heap.
fn main() {
  var heap = Heap.new(32 << 20), rng = random.new(1), records = List.filled(120_000, u64(0))
  for lap in 0..laps {
    for turn in 0..records.size {
      edit record = records[if lap == 0 { turn } else { rng.below(records.size) }]
      if record != 0 { heap.free(record) }
      is_large = rng.below(1000) == 0
      size = if is_large { rng.between(4 << 10, 64 << 10) } else { rng.between(32, 256) }
      record = heap.allocate(size, []) catch e {
        panic("in lap {lap}, {e}, with {100 * heap.live_bytes / heap.capacity()}% of it live")
      }
    }
  }
}
