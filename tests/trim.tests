// Examples of trimming, through the package's public calls.

import quarantine { Address, BadAddress, Block, Heap, HeldBlock, Options, OutOfMemory, Reason }
import quarantine { Reference, Sweep }

fn add_filled(edit heap: Heap, size: Size) -> Address {
  address = heap.allocate(size, [])
  heap.write_bytes(address, List.filled(size, 0xab))
  address
}

test "a trimmed block keeps its address and its bytes, and ends at its new size" {
  var heap = Heap.new(4 << 20)
  a = add_filled(edit heap, 1024)
  heap.trim(a, 100)
  expect heap.block_at(a + each(0, 111)) == Block { address: a, size: 112, state: :live }
  expect heap.read_bytes(a, 112).all(byte => byte == 0xab) and heap.live_bytes == 112

  heap.write_bytes(a + 104, [u8(1); 8])
  expect heap.write_bytes(a + 104, [u8(1); 9]) fails BadAddress { reason: :past_end, .. }
  expect heap.read_bytes(a + 104, 9) fails BadAddress { reason: :past_end, .. }
}

test "a trim's size is rounded up, and can't be larger than the block's" {
  var heap = Heap.new(4 << 20)
  a = heap.allocate(64, [])
  for size in [64, 49] {
    heap.trim(a, size)
    expect heap.live_bytes == 64 and heap.quarantined_bytes == 0
  }

  expect heap.trim(a, each(65, 1 << 56)) fails BadAddress { reason: :would_grow, .. }
  heap.trim(a, 48)
  expect heap.live_bytes == 48
  heap.trim(a, 0)
  expect heap.live_bytes == 16
  expect heap.trim(a, 17) fails BadAddress { reason: :would_grow, .. }
  expect heap.sweeps == 0

  failure = BadAddress { address: 256, reason: :would_grow }
  expect "{failure}" == "address 0x100 can't be trimmed to a size that's larger than its block"
}

test "an address that can't be freed can't be trimmed, whatever the size" {
  var heap = Heap.new(4 << 20)
  (a, b) = (heap.allocate(64, []), heap.allocate(64, []))
  heap.free(b)
  size: Size = each(16, 128)
  expect heap.trim(a + each(1, 16), size) fails BadAddress { reason: :not_start, .. }
  expect heap.trim(b, size) fails BadAddress { reason: :freed, .. }
  expect heap.trim(0, size) fails BadAddress { reason: :no_block, .. }
  expect heap.live_bytes == 64 and heap.quarantined_bytes == 64
}

test "a request gets the room that was cut off, all zeros" {
  var heap = Heap.new(4096)
  a = add_filled(edit heap, 4096)
  heap.trim(a, 96)
  expect heap.allocate(4000, []) == a + 96
  expect heap.read_bytes(a + 96, 4000).all(byte => byte == 0)
  expect heap.allocate(16, []) fails OutOfMemory { .. }
}

test "a reference in the part that's cut off holds nothing" {
  var heap = Heap.new(4 << 20)
  (a, b) = (heap.allocate(256, []), heap.allocate(48, []))
  heap.store(a + 200, b)
  heap.free(b)
  heap.trim(a, 208)
  references: List<Reference> = [Reference { holder: :block(a, 200), target: b }]
  expect heap.report([]).held == [HeldBlock { address: b, size: 48, references }]

  heap.trim(a, 192)
  expect heap.report([]).held.is_empty()
  heap.sweep([])
  expect heap.quarantined_bytes == 0 and heap.live_bytes == 192
}

test "a trimmed block can be freed, and its parts then make one stretch" {
  var heap = Heap.new(4096)
  a = heap.allocate(1024, [])
  heap.trim(a, 32)
  heap.free(a)
  expect heap.live_bytes == 0 and heap.allocate(4096, []) == a
}

test "each part that's cut off is held or released by itself" {
  var heap = Heap.new(4096)
  a = heap.allocate(1024, [])
  for size in [512, 96] { heap.trim(a, size) }
  roots = [a + 600]
  references: List<Reference> = [Reference { holder: :root(0), target: a + 600 }]
  expect heap.report(roots).held == [HeldBlock { address: a + 512, size: 512, references }]
  expect heap.sweep(roots) == Sweep { released_bytes: 416, held_bytes: 512 }
  expect heap.allocate(416, roots) == a + 96
}

test "a pointer to a freed record doesn't hold what was cut off it" {
  var heap = Heap.new(4096)
  a = heap.allocate(1024, [])
  heap.trim(a, 96)
  heap.free(a)
  expect heap.sweep([a]) == Sweep { released_bytes: 928, held_bytes: 96 }
  expect heap.allocate(512, [a]) == a + 96
}

test "a block can be trimmed between steps" {
  var heap = Heap.new(4 << 20)
  (a, b) = (heap.allocate(1 << 20, []), heap.allocate(48, []))
  heap.store(a, b)
  heap.free(b)
  heap.sweep_step([], 64 << 10)
  heap.trim(a, 512 << 10)

  var steps = 1
  while heap.is_sweeping() {
    heap.sweep_step([], 64 << 10)
    steps += 1
  }

  expect steps <= 52 and heap.block_at(b)?.state == :quarantined
  heap.sweep([])
  expect heap.live_bytes == 512 << 10 and heap.quarantined_bytes == 48
}

test "requests can use all the room that trims gave back" {
  var heap = Heap.new(1 << 20, Options { step_bytes: each(none, 4096) })
  blocks = List.filled_by(1024, _ => heap.allocate(1024, []))
  for block in blocks { heap.trim(block, 256) }
  for _ in 0..3072 { _ = heap.allocate(256, []) }
  expect heap.allocate(256, []) fails OutOfMemory { .. }
}

test "the room that's cut off isn't reused while something points into it" {
  var heap = Heap.new(1024), roots: List<u64> = [0]
  a = add_filled(edit heap, 1024)
  stale = a + each(96, 504, 1016)
  if each(true, false) { roots[0] = stale } else { heap.store(a, stale) }
  heap.trim(a, 96)
  expect heap.allocate(16, roots) fails OutOfMemory { .. }
  expect heap.report(roots).held.map(held => (held.address, held.size)) == [(a + 96, 928)]
  expect heap.load(stale) == 0
  expect heap.store(stale, 1) fails BadAddress { reason: :freed, .. }
  expect heap.free(a + 96) fails BadAddress { reason: :freed, .. }

  // A reference to the part that was kept doesn't hold it.
  heap.store(a, a + 95)
  expect heap.allocate(928, [a]) == a + 96
}

test "what's cut off counts toward the next sweep, which a trim never begins" {
  var heap = Heap.new(4 << 20)
  a = heap.allocate(128 << 10, [])
  heap.trim(a, 64 << 10)
  heap.trim(a, 16)
  expect heap.sweeps == 0 and heap.allocate(16, []) == a + 16 and heap.sweeps == 1
}

test "a stepped sweep leaves what's cut off for the next, however far it has come" {
  for count in 1..100 {
    var heap = Heap.new(1 << 20, Options { min_batch_bytes: 1 << 40 })
    before = heap.allocate(40 << 10, [])
    a = heap.allocate(100 << 10, [])
    after = heap.allocate(40 << 10, [])
    for block in [before, after] { heap.free(block) }
    for _ in 0..count {
      if heap.sweep_step([], 0).is_finished { return }
    }

    // These cuts are at the edge of a releasing step's part, just inside one, and near the start.
    for size in [56 << 10, (24 << 10) + 16, 16] { heap.trim(a, size) }
    while not heap.sweep_step([], 0).is_finished {}
    expect heap.live_bytes == 16 and heap.quarantined_bytes == (100 << 10) - 16
    expect heap.sweep([]) == Sweep { released_bytes: (100 << 10) - 16, held_bytes: 0 }
  }

  panic("the sweep took too many steps")
}

// Returns the record's offset in the heap.
fn load(edit heap: Heap, length: Size, roots: [u64] = []) -> Int {
  record = heap.allocate(1024, roots)
  heap.trim(record, length)
  Int(record - Options {}.base)
}

test "buffers that lose most of their room are spaced out, and later ones follow their records" {
  var heap = Heap.new(1 << 20)
  expect List.filled_by(6, _ => load(edit heap, 96)) == [0, 1024, 2048, 3072, 7168, 11_264]
  heap.sweep([])
  expect List.filled_by(3, _ => load(edit heap, 96)) == [3072 + 96, 7168 + 96, 11_264 + 96]

  // A request of another size ends that.
  expect heap.allocate(2048, []) == Options {}.base + 3072 + 96 + 1024
}

test "buffers that lose no more than a quarter stay side by side" {
  var heap = Heap.new(1 << 20)
  for number in 0..100 { expect load(edit heap, 768) == 1024 * number }
}

test "lanes begin once buffers have lost a quarter of their bytes, and two buffers more" {
  var heap = Heap.new(1 << 20)
  for number in 0..129 { expect load(edit heap, 752) == 1024 * number }
  expect List.filled_by(2, _ => load(edit heap, 752)) == [135_168, 139_264]
  expect heap.sweeps == 0
}

test "blocks that are trimmed after the next request stay side by side" {
  var heap = Heap.new(1 << 20)
  a = heap.allocate(1024, [])
  for offset in 1024..=60_416 by 1024 {
    expect heap.allocate(1024, []) == a + u64(offset)
    heap.trim(a + u64(offset - 1024), 96)
  }

  expect heap.sweeps == 0 and heap.quarantined_bytes == 54_752
}

test "lanes bring on a sweep once they're twice as long as a batch" {
  (step_bytes, offset, sweeps) = each((none, 3168, 1), (4096, 134_144, 0))
  var heap = Heap.new(1 << 20, Options { step_bytes })
  for _ in 0..35 { _ = load(edit heap, 96) }
  expect heap.sweeps == 0 and not heap.is_sweeping()

  expect load(edit heap, 96) == offset
  expect heap.sweeps == sweeps and heap.is_sweeping() == (step_bytes is not none)
}

test "buffers that have no lanes left don't cause one sweep after another" {
  var heap = Heap.new(1 << 20, Options { min_batch_bytes: 1 << 20 }), roots = List<u64>()
  for _ in 0..1024 {
    roots.push(Options {}.base + u64(load(edit heap, 96, roots) + 96))
  }

  expect heap.sweeps < 20 and heap.quarantined_bytes == 1024 * (1024 - 96)
}
