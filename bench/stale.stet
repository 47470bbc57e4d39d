// Times sweeps of 256 MiB where many words point at freed blocks, beside a plain read of as many
// bytes.

import quarantine { Address, Heap, Options }
import random

const heap_bytes = 256 << 20

fn new_heap() -> Heap {
  Heap.new(2 * heap_bytes, Options { min_batch_bytes: 2 * heap_bytes })
}

// Each record of 16 words has `links` of them that point at the same freed block.
fn freed_parent(links: Size) -> Heap {
  var heap = new_heap()
  parent = heap.allocate(128, [])
  while heap.live_bytes < heap_bytes {
    record = heap.allocate(128, [])
    for k in 0..links { heap.store(record + u64(8 * k), parent) }
  }

  heap.free(parent)
  heap
}

// An index points at every record, in no order, and a fifth of them have been freed.
fn uncleared_index(record_bytes: Size) -> Heap {
  var heap = new_heap(), rng = random.new(1), records = List<Address>()
  count = heap_bytes / (record_bytes + 8)
  index = heap.allocate(8 * count, [])
  for _ in 0..count { records.push(heap.allocate(record_bytes, [])) }

  rng.shuffle(edit records)
  for i, record in records {
    heap.store(index + u64(8 * i), record)
    if i % 5 == 0 { heap.free(record) }
  }

  heap
}

simd fn plain_read(words: [u64]) -> u64 {
  var sum: u64 = 0
  for word in words { sum +%= word }
  sum
}

fn show(name: Str, take heap: Heap) {
  var plain = List.filled(heap_bytes / 8, u64(1)), reading = 1h, sweeping = 1h
  for _ in 0..5 {
    start = Clock.monotonic()
    plain[0] = plain_read(plain)
    middle = Clock.monotonic()
    heap.sweep([])
    sweeping = min(sweeping, Clock.monotonic() - middle)
    reading = min(reading, middle - start)
  }

  ratio = (sweeping.float_seconds() / reading.float_seconds()).to_fixed(1)
  Console.print("{name.pad_end(28)} sweep {sweeping.ms()} ms, read {reading.ms()} ms, {ratio}x")
}

fn main() {
  for links in [1, 4, 16] {
    show("{links} of 16 words to one block", freed_parent(links))
  }

  for size in [128, 16] { show("index of {size}-byte records", uncleared_index(size)) }
}
