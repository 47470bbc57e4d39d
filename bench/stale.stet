// Times sweeps of 256 MiB where many words point at freed blocks, beside a plain read of as many
// bytes.

import quarantine { Heap }
import random
import ./plain_read { PlainRead }
import ../test_programs/heaps

const heap_bytes = 256 << 20

fn show(name: Str, take heap: Heap) {
  var plain = PlainRead.new(heap_bytes), reading = 1h, sweeping = 1h
  for _ in 0..15 {
    reading = min(reading, plain.time())
    start = Clock.monotonic()
    heap.sweep([])
    sweeping = min(sweeping, Clock.monotonic() - start)
  }

  ratio = (sweeping.float_seconds() / reading.float_seconds()).to_fixed(2)
  Console.print("{name.pad_end(28)} sweep {sweeping.ms()} ms, read {reading.ms()} ms, {ratio}x")
}

fn main() {
  for links in [1, 4, 16] {
    show("{links} of 16 words to one block", heaps.freed_parent(heap_bytes, links))
  }

  show("all words to eight blocks", heaps.freed_parents(heap_bytes, 8, 128))
  show("all words to a huge block", heaps.freed_parents(heap_bytes, 1, heap_bytes / 4))

  var rng = random.new(2)
  for count in [1000, 1100, 2000] {
    show("{count} blocks in turn", heaps.stale_table(heap_bytes, count, 16, i => i % count))
    show(
      "{count} blocks at random",
      heaps.stale_table(heap_bytes, count, 16, _ => rng.below(count)),
    )
  }

  for size in [128, 16] {
    show("index of {size}-byte records", heaps.uncleared_index(heap_bytes / (size + 8), size).0)
  }
}
