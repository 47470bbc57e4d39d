test "a block is aligned, and its size is rounded up" {
  (asked, given) = each((0, 16), (1, 16), (16, 16), (17, 32), (2000, 2000))
  var heap = Heap.new(4096)
  _ = heap.allocate(1)
  address = heap.allocate(asked)
  block = Block { address, size: given, state: :live }
  expect address % 16 == 0 and heap.live_bytes == 16 + given
  expect heap.block_at(address) == block and heap.block_at(address + u64(given - 1)) == block
  expect heap.block_at(address + u64(given)) is none
}

test "a freed block goes into quarantine, and its neighbors stay live" {
  var heap = Heap.new(4096)
  before = heap.allocate(16)
  freed = heap.allocate(48)
  after = heap.allocate(16)
  heap.free(freed)
  expect heap.block_at(freed + 20) == Block { address: freed, size: 48, state: :quarantined }
  expect heap.block_at(before)?.state == :live and heap.block_at(after)?.state == :live
  expect heap.live_bytes == 32 and heap.quarantined_bytes == 48
  expect heap.allocate(48) != freed
}

test "only the start of a live block can be freed" {
  var heap = Heap.new(4096)
  address = heap.allocate(32)
  expect heap.free(address + each(1, 8, 16)) fails BadAddress { reason: :not_start, .. }
  for wild in [0, address - 1, address + 32, address + 4096, u64.max_value()] {
    expect heap.free(wild) fails BadAddress { reason: :no_block, .. }
  }

  heap.free(address)
  expect heap.free(address) fails BadAddress { reason: :freed, .. }
  expect heap.quarantined_bytes == 32
}

test "the whole capacity can be used, and no more" {
  capacity: Size = each(16, 1024, 1040)
  var heap = Heap.new(capacity + 15)
  expect heap.allocate(each(capacity + 1, 1 << 56)) fails OutOfMemory { .. }
  expect heap.block_at(heap.allocate(capacity))?.size == capacity
  expect heap.allocate(0) fails OutOfMemory { size: 0 }
}

test "failures say what went wrong" {
  expect "{OutOfMemory { size: 9 }}" == "the heap has no room for 9 bytes"
  failure = BadAddress { address: 255, reason: :freed }
  expect "{failure}" == "address 0x00000000000000ff is in a block that was freed"
}
