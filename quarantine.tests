test "a block is aligned, and its size is rounded up" {
  (asked, given) = each((0, 16), (1, 16), (16, 16), (17, 32), (2000, 2000))
  var heap = Heap.new(4096)
  _ = heap.allocate(1, [])
  address = heap.allocate(asked, [])
  block = Block { address, size: given, state: :live }
  expect address % 16 == 0 and heap.live_bytes == 16 + given
  expect heap.block_at(address) == block and heap.block_at(address + u64(given - 1)) == block
  expect heap.block_at(address + u64(given)) is none
}

test "a freed block goes into quarantine, and its neighbors stay live" {
  var heap = Heap.new(4096)
  before = heap.allocate(16, [])
  freed = heap.allocate(48, [])
  after = heap.allocate(16, [])
  heap.free(freed)
  expect heap.block_at(freed + 20) == Block { address: freed, size: 48, state: :quarantined }
  expect heap.block_at(before)?.state == :live and heap.block_at(after)?.state == :live
  expect heap.live_bytes == 32 and heap.quarantined_bytes == 48
  expect heap.allocate(48, []) != freed
}

test "only the start of a live block can be freed" {
  var heap = Heap.new(4096)
  address = heap.allocate(32, [])
  expect heap.free(address + each(1, 8, 16)) fails BadAddress { reason: :not_start, .. }
  for wild in [0, address - 1, address + 32, address + 4096, u64.max_value()] {
    expect heap.free(wild) fails BadAddress { reason: :no_block, .. }
  }

  heap.free(address)
  expect heap.free(address) fails BadAddress { reason: :freed, .. }
  expect heap.quarantined_bytes == 32
}

test "the whole capacity can be used, and no more" {
  capacity: Size = each(16, 1024, 1040)
  var heap = Heap.new(capacity + 15)
  expect heap.allocate(each(capacity + 1, 1 << 56), []) fails OutOfMemory { .. }
  expect heap.block_at(heap.allocate(capacity, []))?.size == capacity
  expect heap.allocate(0, []) fails OutOfMemory { size: 0 }
}

test "failures say what went wrong" {
  expect "{OutOfMemory { size: 9 }}" == "the heap has no room for 9 bytes"
  failure = BadAddress { address: 255, reason: :freed }
  expect "{failure}" == "address 0xff is in a block that was freed"
}

test "a block starts as zeros, and keeps what's written to it" {
  var heap = Heap.new(4096)
  address = heap.allocate(32, [])
  expect heap.read_bytes(address, 32).all(byte => byte == 0)
  heap.store(address + 24, 0x0102)
  heap.write_bytes(address + 3, "a title of 19 bytes")
  expect heap.load(address + 24) == 0x0102 and heap.read_bytes(address + 24, 2) == [2, 1]
  expect heap.read_bytes(address + 3, 19) == "a title of 19 bytes".bytes
}

test "a stale reference reads zeros, and can't write" {
  var heap = Heap.new(4096)
  address = heap.allocate(32, [])
  heap.write_bytes(address, [u8(0xff); 32])
  heap.free(address)
  expect heap.store(address, 1) fails BadAddress { reason: :freed, .. }
  expect heap.write_bytes(address + 5, "x") fails BadAddress { reason: :freed, .. }
  expect heap.load(address + 8) == 0 and heap.read_bytes(address, 32).all(byte => byte == 0)
}

test "an access can't leave its block" {
  var heap = Heap.new(64)
  first = heap.allocate(32, [])
  second = heap.allocate(16, [])
  address = each(first + 16, second)
  size: Size = each(17, 33, 5000)
  expect heap.read_bytes(address, size) fails BadAddress { reason: :past_end, .. }
  expect heap.write_bytes(address, List.filled(size, 1)) fails BadAddress { reason: :past_end, .. }
  expect heap.memory.all(byte => byte == 0)
  expect heap.read_bytes(address, 1 << 56) fails BadAddress { reason: :past_end, .. }
  expect heap.load(second + 16) fails BadAddress { reason: :no_block, .. }
  expect heap.store(second + 16, 1) fails BadAddress { reason: :no_block, .. }
}

test "an empty field can be at the very end of a block" {
  var heap = Heap.new(16)
  end = heap.allocate(16, []) + 16
  heap.write_bytes(end, "")
  expect heap.read_bytes(end, 0).is_empty()
}

test "a word has to be aligned" {
  var heap = Heap.new(64)
  address = heap.allocate(32, []) + each(1, 4, 31)
  expect heap.load(address) fails BadAddress { reason: :misaligned, .. }
  expect heap.store(address, 1) fails BadAddress { reason: :misaligned, .. }
}

test "where two reasons for a failure are true, it's always the same one that's given" {
  var heap = Heap.new(4096)
  a = heap.allocate(32, [])
  heap.free(a)
  expect heap.load(a + each(4, 36)) fails BadAddress { reason: :misaligned, .. }
  expect heap.store(a + 4, 1) fails BadAddress { reason: :misaligned, .. }
  expect heap.free(a + 16) fails BadAddress { reason: :freed, .. }
  expect heap.write_bytes(a + 28, [u8(1); 8]) fails BadAddress { reason: :freed, .. }
  expect heap.read_bytes(a + 28, 8) fails BadAddress { reason: :past_end, .. }
}

test "a reference to any byte of a block holds it, and one just outside doesn't" {
  (offset, is_held) = each((-1, false), (0, true), (1001, true), (2047, true), (2048, false))
  var heap = Heap.new(4096)
  holder = heap.allocate(16, [])
  freed = heap.allocate(2048, [])
  heap.free(freed)
  reference = freed +% u64.wrap(offset)

  var roots = List<u64>()
  if each(true, false) { roots.push(reference) } else { heap.store(holder + 8, reference) }
  held_bytes = if is_held { 2048 } else { 0 }
  expect heap.sweep(roots) == Sweep { released_bytes: 2048 - held_bytes, held_bytes }
  if is_held {
    expect heap.allocate(2048, roots) fails OutOfMemory { .. }
  } else {
    expect heap.allocate(2048, roots) == freed
  }
}

test "a held block is released once its last reference is gone" {
  var heap = Heap.new(64)
  holder = heap.allocate(16, [])
  freed = heap.allocate(48, [])
  heap.store(holder, freed)
  heap.free(freed)
  expect heap.allocate(1, []) fails OutOfMemory { .. }
  heap.store(holder, 0)
  expect heap.allocate(1, [freed]) fails OutOfMemory { .. }
  expect heap.allocate(1, []) == freed and heap.sweeps == 3
}

test "freed blocks that point at each other are released together" {
  var heap = Heap.new(64)
  first = heap.allocate(16, [])
  second = heap.allocate(16, [])
  heap.store(first, second)
  heap.store(second, first)
  heap.free(first)
  heap.free(second)
  expect heap.sweep([]) == Sweep { released_bytes: 32, held_bytes: 0 }
}

test "a block that nothing points at stays live, and its references still count" {
  var heap = Heap.new(32)
  leaked = heap.allocate(16, [])
  freed = heap.allocate(16, [])
  heap.store(leaked, freed)
  heap.free(freed)
  expect heap.sweep([]) == Sweep { released_bytes: 0, held_bytes: 16 }
  expect heap.load(leaked) == freed
}

test "an address that's out of line isn't a reference" {
  var heap = Heap.new(64)
  holder = heap.allocate(32, [])
  freed = heap.allocate(16, [])
  at = u64(each(0..=16))
  heap.write_bytes(holder + at, freed.le_bytes())
  heap.free(freed)
  expect (heap.sweep([]).held_bytes > 0) == (at % 8 == 0)
}

test "neighbors that were released by different sweeps make one stretch" {
  var heap = Heap.new(64)
  var blocks = List<Address>()
  for _ in 0..4 { blocks.push(heap.allocate(16, [])) }
  for i in [0, 2, 1] {
    expect heap.allocate(32, []) fails OutOfMemory { .. }
    heap.free(blocks[i])
  }

  expect heap.allocate(48, []) == blocks[0]
}

test "even a request that could never fit is refused only after a sweep" {
  var heap = Heap.new(each(0, 64))
  expect heap.allocate(65, []) fails OutOfMemory { size: 65 }
  expect heap.sweeps == 1
}

test "a sweep waits until the batch is large enough by both measures" {
  // The heap has 100 blocks of 16 bytes, and 200 roots are as much again to read.
  (min_batch_bytes, batch_percent, root_count, batch) =
    each((0, 20, 0, 20), (0, 20, 200, 40), (480, 20, 0, 30), (0, 0, 0, 1))

  var heap = Heap.new(4096, Options { min_batch_bytes, batch_percent }), blocks = List<Address>()
  roots = List.filled(root_count, u64(0))
  for _ in 0..99 { blocks.push(heap.allocate(16, roots)) }
  for address in blocks[..batch - 1] { heap.free(address) }
  _ = heap.allocate(16, roots)
  expect heap.sweeps == 0

  heap.free(blocks[batch - 1])
  expect heap.allocate(16, roots) == blocks[0]
  expect heap.sweeps == 1 and heap.quarantined_bytes == 0
}

test "past half the capacity, a fifth of the blocks' reach is a batch, whatever the options are" {
  // These count blocks of 16 bytes, in a heap with room for 198.
  (count, freed, is_due) = each((100, 20, true), (100, 19, false), (99, 99, false))
  var heap = Heap.new(198 * 16, Options { batch_percent: 100, step_bytes: each(none, 4096) })
  roots = List.filled(each(0, 1000), u64(0))
  blocks = List.filled_by(count, _ => heap.allocate(16, roots))
  for address in blocks[..freed] { heap.free(address) }
  _ = heap.allocate(16, roots)
  expect (heap.sweeps == 1 or heap.is_sweeping()) == is_due
}

test "blocks that stay held don't cause one sweep after another" {
  var heap = Heap.new(4096, Options { min_batch_bytes: 0 })
  stale = heap.allocate(2048, [])
  heap.free(stale)
  for _ in 0..100 { _ = heap.allocate(16, [stale]) }
  expect heap.sweeps == 1 and heap.quarantined_bytes == 2048
}

test "a steady turnover stays in a small part of a large heap" {
  var heap = Heap.new(1 << 20, Options { min_batch_bytes: 1024 })
  for n in 0..2000 {
    heap.free(heap.allocate(n % 200, []))
    expect heap.layout.blocks.top * 16 < 1024 + 208
  }
}

test "the report names each holder of each held block, and changes nothing" {
  var heap = Heap.new(4096, Options { base: 0x1000 })
  first = heap.allocate(32, [])
  unmentioned = heap.allocate(16, [])
  holder = heap.allocate(32, [])
  second = heap.allocate(16, [])
  heap.store(holder, second)
  heap.store(holder + 8, holder)
  heap.store(holder + 24, first + 20)
  roots = [holder, second, first]
  expect "{heap.report(roots)}" == "nothing points at a freed block"

  for address in [first, unmentioned, second] { heap.free(address) }
  expect "{heap.report(roots)}" == """
    freed block 0x1000 (32 bytes) is held by
      root 2, which points at 0x1000
      byte 24 of block 0x1030, which points at 0x1014
    freed block 0x1050 (16 bytes) is held by
      byte 0 of block 0x1030, which points at 0x1050
      root 1, which points at 0x1050
    """

  expect heap.sweeps == 0 and heap.quarantined_bytes == 64
}

test "the report names every word, however many point at the same block" {
  var heap = Heap.new(4096), records = List<Address>()
  parent = heap.allocate(128, [])
  for byte in [u64(0), 0, 127] {
    record = heap.allocate(128, [])
    heap.store(record, parent + byte)
    records.push(record)
  }

  roots = [parent + 64]
  heap.free(parent)
  expect heap.sweep(roots) == Sweep { released_bytes: 0, held_bytes: 128 }
  expect heap.report(roots).held.flat_map(block => block.references) == [
    Reference { holder: :block(records[0], 0), target: parent },
    Reference { holder: :block(records[1], 0), target: parent },
    Reference { holder: :root(0), target: parent + 64 },
    Reference { holder: :block(records[2], 0), target: parent + 127 },
  ]

  for record in records { heap.store(record, 0) }
  expect heap.sweep(roots) == Sweep { released_bytes: 0, held_bytes: 128 }
  expect heap.sweep([]) == Sweep { released_bytes: 128, held_bytes: 0 }
}

test "a block keeps its bounds wherever it lies in the bitmaps' words" {
  before: Size = 16 * each(1, 62, 63, 64)
  size: Size = 16 * each(1, 2, 63, 64, 65, 66, 129)
  var heap = Heap.new(8192)
  first = heap.allocate(before, [])
  address = heap.allocate(size, [])
  last = heap.allocate(each(16, 32), [])
  for freed in [first, address, last] {
    expect heap.read_bytes(address, size).size == size
    expect heap.read_bytes(address, size + 1) fails BadAddress { reason: :past_end, .. }
    expect heap.read_bytes(address - 1, 2) fails BadAddress { reason: :past_end, .. }
    heap.free(freed)
  }

  expect heap.sweep([address + u64(each(0, size - 1))]).held_bytes == size
  expect heap.block_at(address) == Block { address, size, state: :quarantined }
  expect heap.block_at(address - 1) is none and heap.block_at(last) is none
}

test "a later window's holder can come before an earlier window's" {
  var heap = Heap.new(4096)
  use_small_passes(edit heap)
  (a, b, c) = (heap.allocate(16, []), heap.allocate(16, []), heap.allocate(16, []))
  _ = heap.allocate(2048, [])
  e = heap.allocate(16, [])
  heap.store(a, e)
  heap.store(b, c)
  heap.free(c)
  heap.free(e)
  expect heap.report([]).held == [
    HeldBlock { address: c, size: 16, references: [Reference { holder: :block(b, 0), target: c }] },
    HeldBlock { address: e, size: 16, references: [Reference { holder: :block(a, 0), target: e }] },
  ]

  expect heap.sweep([]) == Sweep { released_bytes: 0, held_bytes: 32 }
}

test "the report gives a holder's start, however far into it the word is" {
  var heap = Heap.new(1 << 20)
  freed = heap.allocate(each(16, 16 << 10), [])
  holder = heap.allocate(100 << 10, [])
  offset: Size = each(0, (16 << 10) - 24, (16 << 10) - 16, 16 << 10, (100 << 10) - 8)
  heap.store(holder + u64(offset), freed)
  heap.free(freed)
  expect heap.report([]).held[0].references
    == [Reference { holder: :block(holder, offset), target: freed }]
}
