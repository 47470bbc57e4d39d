import random
import ./marks { Marks }
import ./layout { Layout }

// A finder that lists what it's told.
data Found { words: List<StaleWord> = [] }

Found is Finder {
  spec fn has_noted(self, position: Size, target: Size) -> Bool {
    @words.has(StaleWord { position, target })
  }

  spec fn limit(self) -> Int { 1 << 56 }

  fn note(edit self, word: StaleWord) { @words.push(word) }
}

// The plain version reads one word at a time, and only those that are live.
fn plain_live_blocks(memory: [u8], layout: Layout, base: u64) -> List<StaleWord> {
  var found = List<StaleWord>()
  for offset in 0..layout.blocks.top * 16 by 8 {
    if not layout.blocks.live.has(offset / 16) { continue }
    if plain_target(memory.load_le64(offset), layout, base) is some(target) {
      found.push(StaleWord { position: offset, target })
    }
  }

  found
}

fn plain_roots(words: [u64], layout: Layout, base: u64) -> List<StaleWord> {
  var found = List<StaleWord>()
  for index, word in words {
    if plain_target(word, layout, base) is some(target) {
      found.push(StaleWord { position: index, target })
    }
  }

  found
}

fn plain_target(word: u64, layout: Layout, base: u64) -> Int? {
  if not base <= word < base + u64(layout.capacity * 16) { return none }
  offset = Int(word - base)
  if layout.blocks.is_quarantined(offset / 16) { offset } else { none }
}

fn expect_plain_answers(
  memory: [u8],
  words: [u64],
  layout: Layout,
  base: u64,
  plan: Plan = Plan {},
) -> Int {
  var in_blocks = Found {}, in_roots = Found {}
  live_blocks(memory, layout.blocks, base, :every_reference, edit in_blocks, plan)
  roots(words, layout.blocks, base, :every_reference, edit in_roots, plan)

  first = (layout.blocks.quarantined_span()?.from else 0).round_down(64)
  size = plan.window_granules
  expect in_blocks.words == by_window(plain_live_blocks(memory, layout, base), first, size)
  expect in_roots.words == by_window(plain_roots(words, layout, base), first, size)

  var some_in_blocks = Found {}, some_in_roots = Found {}
  live_blocks(memory, layout.blocks, base, :every_block, edit some_in_blocks, plan)
  roots(words, layout.blocks, base, :every_block, edit some_in_roots, plan)
  expect_same_blocks(some_in_blocks, in_blocks, layout)
  expect_same_blocks(some_in_roots, in_roots, layout)
  in_blocks.words.size + in_roots.words.size
}

fn expect_same_blocks(chosen: Found, all: Found, layout: Layout) {
  expect Set.of(all.words).has_all(Set.of(chosen.words))
  expect blocks_of(chosen, layout) == blocks_of(all, layout)
}

fn blocks_of(found: Found, layout: Layout) -> Set<Size> {
  Set.of(found.words.map(word => layout.blocks.block_around(word.target / 16).from))
}

fn by_window(found: [StaleWord], first: Int, size: Int) -> List<StaleWord> {
  found.sorted_by(word => (word.target / 16 - first) / size)
}

fn place(edit layout: Layout, size: Size) -> Span {
  from = layout.place(size) else panic("the test leaves room")
  Span { from, to: from + size }
}

test "a lone reference is found in every position, whichever chunk its block is alone in" {
  var layout = Layout.new(256), memory = List.filled(4096, u8(0)), words = List.filled(130, u64(0))
  blocks = List.filled_by(256, _ => place(edit layout, 1))
  at = each(0..130)
  for block in blocks {
    if block.from != at / 2 { _ = layout.quarantine(block.from) }
  }

  memory.store_le64(at * 8, 16 + 4095)
  words[at] = 16 + 4095
  expect expect_plain_answers(memory, words, layout, 16) == 2
}

// Returns an address in or near the heap, or one that differs from such an address in one bit.
fn near_miss(edit rng: random.Rng, base: u64) -> u64 {
  near = base +% u64.wrap(rng.below(12_000) - 2000)
  if rng.below(4) == 0 { near ^ (u64(1) << rng.below(64)) } else { near }
}

test "the vector scan finds what the plain one does" (seed: u32, root_count: u8, is_low: Bool) {
  base: u64 = if is_low { 16 } else { 0xf9a7_0000_0000_0030 }
  var rng = random.new(seed), layout = Layout.new(512), memory = List.filled(8192, u8(0))
  (freed_share, pointer_share) = (1 + rng.below(8), 1 + rng.below(100))
  while layout.blocks.top < layout.capacity {
    block = place(edit layout, min(1 + rng.below(40), layout.capacity - layout.blocks.top))
    if rng.below(freed_share) == 0 {
      _ = layout.quarantine(block.from)
      continue
    }

    for offset in block.from * 16..block.to * 16 by 8 {
      if rng.below(pointer_share) == 0 { memory.store_le64(offset, near_miss(edit rng, base)) }
    }
  }

  words = List.filled_by(root_count, _ => near_miss(edit rng, base))
  _ = expect_plain_answers(memory, words, layout, base)

  plan = Plan {
    part_words: 64 * rng.between(1, 3),
    round_parts: rng.between(1, 5),
    window_granules: 64 * rng.between(1, 8),
    quota: rng.between(1, 4),
  }

  _ = expect_plain_answers(memory, words, layout, base, plan)
}

test "more addresses than the queue holds, of live, quarantined and free granules" {
  var rng = random.new(1), layout = Layout.new(4096), memory = List.filled(1 << 16, u8(0))
  blocks = List.filled_by(300, i => place(edit layout, 1 + i % 4))
  holder = place(edit layout, 3000)
  for i in 0..300 by 3 { _ = layout.quarantine(blocks[i].from) }
  _ = layout.release_unmarked(Marks.new(layout.blocks.top))
  for i in 1..300 by 3 { _ = layout.quarantine(blocks[i].from) }

  percent = each(60, 100)
  for offset in holder.from * 16..holder.to * 16 by 8 {
    if rng.below(100) < percent {
      memory.store_le64(offset, u64(16 + rng.below(holder.from * 16)))
    }
  }

  expect expect_plain_answers(memory, memory.load_le64s(word => word), layout, 16) > 2000
}

test "skipping a block that many point at doesn't hide a lone reference to its neighbor" {
  var layout = Layout.new(512), memory = List.filled(8192, u8(0))
  holder = place(edit layout, 256)
  freed = [1, each(1, 62, 63, 130), 1].map(size => place(edit layout, size))
  for block in freed { _ = layout.quarantine(block.from) }
  for i in 0..2 * holder.to {
    memory.store_le64(8 * i, u64(16 + 16 * (freed[1].from + i % freed[1].size())))
  }

  // These positions are on both sides of where a pass stops, and of where a part ends.
  lone = each(16 * freed[1].from - 1, 16 * freed[1].to)
  memory.store_le64(8 * each(0, 63, 64, 127, 128, 255, 256, 511), u64(16 + lone))
  plan = Plan { part_words: 256, round_parts: each(1, 2), quota: 1 }
  expect expect_plain_answers(memory, memory.load_le64s(word => word), layout, 16, plan) == 1024
}

test "references are found on both sides of a full-sized part's end" {
  count = Plan {}.part_words + each(0, 2)
  var layout = Layout.new(count), memory = List.filled(8 * count + 1024, u8(0))
  holder = place(edit layout, count / 2)
  _ = layout.quarantine(place(edit layout, 1).from)
  for at in count - 3..count { memory.store_le64(8 * at, u64(16 + 16 * holder.to)) }

  expect expect_plain_answers(memory, memory[..8 * count].load_le64s(word => word), layout, 16) == 6
}

// Each window reads the whole heap again. test/work.sh can't afford a heap that's this large.
test "one window covers a quarantine of 64 GiB" {
  span = Span { from: 0, to: (64 << 30) / granule_bytes }
  expect window_at(0, span, Plan {}) == span
}
