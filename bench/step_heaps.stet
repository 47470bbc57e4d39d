// Times steps of 1 MiB beside a whole sweep, in heaps of 256 MiB whose contents are hard on them.
// It fails if they take longer together than NOTES.md allows, which is for one quiet core.

import quarantine { Heap }
import ../test_programs/heaps

const heap_bytes = 256 << 20

// Returns the time of a sweep's steps together, and of the longest.
fn time_steps(edit heap: Heap) -> (Duration, Duration) {
  var total = 0s, longest = 0s
  loop {
    start = Clock.monotonic()
    step = heap.sweep_step([], 1 << 20)
    time = Clock.monotonic() - start
    (total, longest) = (total + time, max(longest, time))
    if step.is_finished { return (total, longest) }
  }
}

fn is_fast(name: Str, heap: Heap, limit: F64 = 1.5) -> Bool {
  var whole = 1h, stepped = 1h, longest = 1h
  for _ in 0..5 {
    var first = copy heap
    start = Clock.monotonic()
    first.sweep([])
    whole = min(whole, Clock.monotonic() - start)

    var second = copy heap
    (total, worst) = time_steps(edit second)
    (stepped, longest) = (min(stepped, total), min(longest, worst))
    if first.quarantined_bytes != second.quarantined_bytes { panic("the sweeps disagree") }
  }

  ratio = stepped.float_seconds() / whole.float_seconds()
  is_within_limits = ratio <= limit
  verdict = if is_within_limits { "" } else { ", TOO SLOW" }
  times =
    "steps {stepped.ms()} ms, {ratio.to_fixed(2)} of a whole sweep, longest {longest.micros()} us"
  Console.print("{name.pad_end(28)} {times}{verdict}")
  is_within_limits
}

fn main() -> u8 {
  var passes = is_fast("no pointers", heaps.no_pointers(heap_bytes))
  for links in [1, 16] {
    passes &= is_fast("{links} of 16 words to one block", heaps.freed_parent(heap_bytes, links))
  }

  for count in [8, 1000, 400_000] {
    passes &= is_fast("all words to {count} blocks", heaps.freed_parents(heap_bytes, count, 128))
  }

  passes &= is_fast("all words to a huge block", heaps.freed_parents(heap_bytes, 1, heap_bytes / 4))
  for size in [128, 16] {
    index = heaps.uncleared_index(heap_bytes / (size + 8), size).0
    passes &= is_fast("index of {size}-byte records", index)
  }

  // With nothing to read, only the passes over the bitmaps are left, and steps take more of those.
  passes &= is_fast("everything freed", heaps.all_freed(heap_bytes, 256), 2.5)
  passes &= is_fast("one freed block", heaps.all_freed(heap_bytes, heap_bytes), 2.5)
  if passes { 0 } else { 1 }
}
