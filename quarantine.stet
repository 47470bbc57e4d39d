// A heap that holds freed blocks in quarantine, and releases them in batches once a sweep finds
// that nothing points at them. terms.stet defines the words that its claims use.

pub module

// There's no `panic` either, so only a counter's overflow or a lack of memory can stop a call.
must only panic explicitly

part report, schedule, terms, proofs/quarantine, proofs/report

import ./bitmap { Bitmap }
import ./blocks { Granule, Span, granule_bytes }
import ./layout { Layout }
import ./loading { Loading }
import ./marks { Marks }
import ./scan
import ./stale { Noted, StaleWord }
import ./starts { Starts }
import ./steps { SteppedSweep }

// An address is a plain word, so it can be stored in a block like any other number.
pub type Address = u64

// Where a heap's addresses start. It's aligned, it leaves room for a heap of any size, and it isn't
// 0, or every cleared word would point at the first block.
pub type Base = u64 where it > 0 and it % 16 == 0 and it < 0xff00_0000_0000_0000

pub type Percent = Int where 0 <= it <= 100

pub data Options {
  // `allocate` sweeps once the bytes freed since the last sweep reach both of these. The share is
  // of what a sweep may have to read, which is the roots and the heap up to its last block. So by
  // default, sweeps read at most five bytes for each one that's freed, until the heap is full.
  // While the blocks reach past half the capacity, a fifth of that reach is always enough.
  // docs/trimming.md says when buffers that are trimmed at once bring a sweep sooner.
  min_batch_bytes: Size = 64 << 10,
  batch_percent: Percent = 20,
  // A sweep takes any word in the heap's range for a reference. The default is far from counts,
  // times and UTF-8 text. Give each heap its own range if their addresses could get mixed up.
  base: Base = 0xf9a7_0000_0000_0000,
  // If this is given, a request that finds a sweep due begins a stepped one instead, and each
  // request takes a step with this budget while one is under way. If the steps fall far behind in
  // a heap that's nearly full, or a buffer finds no lane, a request does a whole sweep.
  step_bytes: Size? = none,
}

pub type Heap {
  options: Options,
  memory: List<u8>,
  layout: Layout,
  loading: Loading = Loading.new(),
  // Only tests change this, so that a small heap takes as many passes as a huge one.
  plan: scan.Plan = scan.Plan {},
  stepped: SteppedSweep? = none,
  // The live and quarantined bytes when that began.
  used_at_first_step: Int where 0 <= it <= 1 << 57 = 0,
  // The memory for a stepped sweep's bitmap is kept between sweeps, because touching a new huge
  // page can take longer than many steps. If requests take steps, it grows with the heap.
  spare_bits: Bitmap,
  // Blocks that the last sweep held don't count, or enough of them would make every request sweep.
  freed_since_sweep: Size = 0,
  least_batch: LeastBatch = LeastBatch { top: 0, bytes: 0 },
  pub readonly live_bytes: Size = 0,
  pub readonly quarantined_bytes: Size = 0,
  pub readonly sweeps: Int = 0,
}
  claim @layout.capacity * granule_bytes <= 1 << 56
  // Memory grows by whole chunks to cover the blocks.
  claim @memory.size % scan.chunk_bytes == 0 and @memory.size >= @layout.blocks.top * granule_bytes
  // Every byte outside a live block is zero, so what was freed can't be read again.
  claim every offset, byte in @memory {
    byte == 0 or @layout.blocks.is_live(offset / granule_bytes)
  }
  // The totals are right.
  claim @live_bytes == @layout.blocks.count_live(@layout.capacity) * granule_bytes
  claim @quarantined_bytes == @layout.blocks.count_quarantined(@layout.capacity) * granule_bytes
  // `allocate`'s shortcut never hides a sweep that's due.
  claim not @is_batch(@least_batch.bytes - 1, @least_batch.top, 0)
  claim @freed_since_sweep <= @quarantined_bytes
  // A stepped sweep has missed no reference, and won't release what was freed after it began.
  claim if @stepped is some(sweep) {
    sweep.fits(@layout.blocks)
      and sweep.has_seen(@memory, @options.base)
      and @freed_since_sweep <= sweep.count_spared(@layout.blocks, @layout.capacity) * granule_bytes
  }
  claim every method {
    @options == old @options and @layout.capacity == old @layout.capacity
  }
  // These cover any method that's added later. Only `free` or `trim` changes a live block's bounds
  // or state, only a sweep ends a quarantined one, and only those two or a write changes a byte.
  claim every method except [free, trim] {
    every block: Block {
      if (old self).has(block) and block.state == :live { @has(block) }
    }
  }
  claim every method except [allocate, sweep, sweep_step] {
    every block: Block {
      if (old self).has(block) and block.state == :quarantined { @has(block) }
    }
  }
  claim every method except [allocate, sweep, sweep_step] { @keeps_sweep(old self) }
  claim every method except [free, trim, store, write_bytes] { @keeps_other_bytes(old self, 0, 0) }
  // Lanes never make a heap sweep unless it has been trimmed.
  claim every method except [trim] { old @loading.is_on or not @loading.is_on }

pub type State = live | quarantined

// A block's size is what was asked for, rounded up to a multiple of 16, and at least 16.
pub data Block { address: Address, size: Size, state: State }

// What a sweep released, and what it left in quarantine because something points at it.
pub data Sweep { released_bytes: Size, held_bytes: Size }

// What one step released, and whether it was the last of its sweep.
pub data SweepStep { released_bytes: Size, is_finished: Bool }

// No free stretch of the heap has `size` bytes, even after a sweep.
pub data OutOfMemory { size: Size }

OutOfMemory is Shown {
  fn text(self) -> Text { "the heap has no room for {@size} bytes" }
}

// A call that fails with this has changed nothing.
pub data BadAddress { address: Address, reason: Reason }

pub table Reason | text: Str {
  no_block       | "isn't in any block"
  freed          | "is in a block that was freed"
  not_start      | "isn't the start of its block"
  misaligned     | "isn't a multiple of 8"
  past_end       | "is too near the end of its block"
  would_grow     | "can't be trimmed to a size that's larger than its block"
}

BadAddress is Shown {
  fn text(self) -> Text { "address {hex(@address)} {@reason.text}" }
}

// Makes a heap with room for `capacity` bytes of blocks, rounded down to a multiple of 16.
pub fn Heap.new(capacity: Size, options: Options = Options {}) -> Heap {
  claim every block: Block { not result.has(block) }
  claim result.options == options and result.capacity() == capacity - capacity % granule_bytes
  claim not result.loading.is_on

  granules = capacity / granule_bytes

  // A list that's reserved and then grown gets huge pages, where one that's made of zeros doesn't.
  var memory = List<u8>()
  memory.reserve(capacity.round_up(scan.chunk_bytes))
  layout = Layout.new(granules)
  proof blocks.none_is_counted(layout.blocks, granules)
  spare_bits = if options.step_bytes is none { Bitmap {} } else { Bitmap.with_room_for(granules) }
  Heap { options, memory, layout, spare_bits }
}

pub fn Heap.capacity(self) -> Size { @layout.capacity * granule_bytes }

// Returns the address of a new block of at least `size` bytes, all zero. It may sweep, so `roots`
// has to have every address that the program keeps outside this heap.
pub fn Heap.allocate(edit self, size: Size, roots: [u64]) -> Address fails OutOfMemory {
  spec before = old self
  spec given = max(size, 1).round_up(granule_bytes)
  spec must_sweep = before.wants_sweep(given, roots)
  spec must_step = before.wants_step(given, roots)

  // A block that was never freed, or that something points at, stays and isn't handed out again.
  claim every block: Block {
    if before.must_keep(block, roots) {
      @has(block) and (fails or block.is_apart_from(result, given))
    }
  }

  claim @memory.starts_with(before.memory)

  // The new block is all zeros, and it's the only new one.
  claim if succeeds {
    @has(Block { address: result, size: given, state: :live }) and @is_zero(result, given)
  }

  claim every block: Block {
    if @has(block) { before.has(block) or (succeeds and block.address == result) }
  }

  claim @live_bytes == before.live_bytes + if succeeds { given } else { 0 }

  // It only fails if there's no room, after a sweep has released all that it may.
  claim if fails { Heap.sweep(_, roots) returned _ }
  claim if fails {
    not @has_room(given) and every block: Block { @has(block) == before.must_keep(block, roots) }
  }

  // It sweeps or takes a step just when it should. Only those start a new batch, so a sweep that's
  // coming due can't be put off.
  claim if not must_step {
    @sweeps == before.sweeps + Int(must_sweep)
      and @freed_since_sweep == (if must_sweep { 0 } else { before.freed_since_sweep })
      and (if must_sweep { not @is_sweeping() } else { @keeps_sweep(before) })
  }

  claim if must_sweep {
    must_step or Heap.sweep(_, roots) returned _
  } else {
    Heap.sweep never called
  }

  claim must_step == (Heap.sweep_step(_, roots, _) returned _)
  claim Heap.sweep_step.calls.size <= 1 and Heap.sweep.calls.size <= 1
  claim if must_step and Heap.sweep never called {
    @has_stepped(before, roots, @options.step_bytes else 0)
  }

  claim terminates

  granules = granules_for(size)

  // This shortcut is only for speed, since the rest would give the same address.
  if @is_quiet() and @add_block(granules, :in_small_hole) is some(address) { return address }

  spec missed = self
  proof same_blocks(before, missed, roots)
  chore = @chore_before(granules, roots)
  if chore is :step(budget) { @sweep_step(roots, budget) }

  spec stepped = self
  proof if must_step { stepping_keeps(before, stepped, roots, given) }
  if chore is not :whole_sweep and @add_block(granules, :anywhere) is some(address) {
    return address
  }

  // Either this is the chore, or there was no room.
  proof same_blocks(stepped, self, roots)
  @sweep(roots)
  @add_block(granules, :anywhere) else fail OutOfMemory { size }
}

type Placing = in_small_hole | anywhere

// Makes a live block if there's such a place for one, and keeps the books. It never sweeps.
inline fn Heap.add_block(edit self, granules: Size, placing: Placing) -> Address? {
  spec before = old self
  spec size = granules * granule_bytes

  require granules > 0
  proved require placing is :anywhere or @is_quiet()
  claim if result is some(address) {
    before.has_room(size)
      and @has_added(before, address, size)
      and @live_bytes == before.live_bytes + size
  } else {
    (placing is :in_small_hole or not before.has_room(size))
      and identical(self, Heap { ..before, layout: @layout, loading: @loading })
      and identical(@layout.blocks, before.layout.blocks)
  }

  claim @memory.starts_with(before.memory)
  claim @sweeps == before.sweeps and @freed_since_sweep == before.freed_since_sweep

  placed = match placing {
    :in_small_hole => @layout.place_in_small_hole(granules)
    :anywhere => @loading.place(edit @layout, granules)
  }

  from = placed else {
    proof if placing is :anywhere { no_room_means(self, granules) }
    return none
  }

  proof adding_counts(before.layout, @layout, from, granules)
  @live_bytes += granules * granule_bytes
  @loading.note_request(Span { from, to: from + granules })

  // A hole is below the top, and a quiet heap has no sweep to tell.
  if placing is :anywhere {
    top = @layout.blocks.top
    @memory.grow_to((top * granule_bytes).round_up(scan.chunk_bytes), 0)
    @least_batch = LeastBatch { top, bytes: batch_bytes(@options, @layout.capacity, top, 0) }
    if edit @stepped is some(sweep) {
      sweep.note_block(from + granules)
    } else if @options.step_bytes is not none {
      @spare_bits.grow_to(top)
    }
  }

  proof adding_keeps_sweep(
    before.stepped, before.layout, before.memory, @stepped, @layout, @memory, @options.base, from,
    granules,
  )
  proof one_is_added(before, self, from, granules)
  proof same_suspects(before, self)
  proof room_means(before, from, granules)
  @address_of(from)
}

// Clears the live block that starts at `address`, and puts it in quarantine.
pub fn Heap.free(edit self, address: Address) fails BadAddress {
  spec before = old self

  claim succeeds == any block: Block {
    before.has(block) and block.address == address and block.state == :live
  }

  claim if fails { identical(self, before) }
  claim if fails BadAddress(failure) { @justifies(failure, address, 1) }
  claim @live_bytes + @quarantined_bytes == before.live_bytes + before.quarantined_bytes
  claim @memory.size == before.memory.size and @sweeps == before.sweeps
  claim terminates

  // Just that block changes its state, and just its bytes are cleared.
  claim every freed: Block {
    if succeeds and before.has(freed) and freed.address == address {
      @live_bytes == before.live_bytes - freed.size
        and @freed_since_sweep == before.freed_since_sweep + freed.size
        and @has_quarantined(before, freed)
        and @is_zero(address, freed.size)
        and @keeps_other_bytes(before, address, freed.size)
    }
  }

  proof inside_means(self, address, 1)
  from = @live_start(address)
  offset = from * granule_bytes
  size = @layout.quarantine(from) * granule_bytes
  proof blocks.freeing_counts(
    before.layout.blocks,
    @layout.blocks,
    from,
    from + size / granule_bytes,
    @layout.capacity,
  )
  @live_bytes -= size
  @quarantined_bytes += size
  @freed_since_sweep += size
  @memory[offset..offset + size].fill(0)
  if edit @stepped is some(sweep) {
    sweep.note_freed(Span { from, to: from + size / granule_bytes })
  }

  proof freeing_keeps_sweep(before, @stepped, @layout, @memory, from, from + size / granule_bytes)
  proof only_one_is_freed(before, self, Block { address, size, state: :live })
  proof freed_is_no_suspect(before, self, Block { address, size, state: :live })
}

// Shortens the live block that starts at `address` to `size` bytes, rounded as a request is.
// Something may still point into the rest, so that's freed as a block of its own.
pub fn Heap.trim(edit self, address: Address, size: Size) fails BadAddress {
  spec before = old self
  spec kept = max(size, 1).round_up(granule_bytes)

  claim succeeds == before.is_live_block(address, kept - 1)
  claim if fails { identical(self, before) }
  claim if fails BadAddress(failure) {
    @justifies(failure, address, kept) and failure.reason is not (:misaligned | :past_end)
  }

  claim @live_bytes + @quarantined_bytes == before.live_bytes + before.quarantined_bytes
  claim @memory.size == before.memory.size and @sweeps == before.sweeps
  claim Heap.sweep never called and Heap.sweep_step never called
  claim terminates

  // Just the rest of that block goes into quarantine, and just its bytes are cleared.
  claim every whole: Block {
    if succeeds and before.has(whole) and whole.address == address {
      if whole.size == kept {
        identical(self, before)
      } else {
        @live_bytes == before.live_bytes - (whole.size - kept)
          and @freed_since_sweep == before.freed_since_sweep + (whole.size - kept)
          and @has_cut(before, whole, kept, :quarantined)
          and @is_zero(u64(address + kept), whole.size - kept)
          and @keeps_other_bytes(before, address + kept, whole.size - kept)
      }
    }
  }

  proof inside_means(self, address, 1)
  from = @live_start(address)
  end = @layout.blocks.block_around(from).to
  spec whole_block = Block { address, size: (end - from) * granule_bytes, state: :live }
  prove @has(whole_block)
  cut = from + granules_for(size)
  if cut > end { fail BadAddress { address, reason: :would_grow } }
  if cut == end { return }

  @layout.split(cut)
  @loading.note_trim(Span { from: cut, to: end })
  proof blocks.same_counts(before.layout.blocks, @layout.blocks, @layout.capacity)
  proof splitting_keeps_sweep(before, @layout, cut)
  spec parted = self
  proof only_one_is_split(before, parted, whole_block, kept)
  @free(@address_of(cut))
  proof rest_is_freed(before, parted, self, whole_block, kept)
}

// Releases each quarantined block that no root and no aligned word in a live block points inside.
// It ends any stepped sweep that's under way, which isn't counted.
pub fn Heap.sweep(edit self, roots: [u64]) -> ignorable Sweep {
  // It releases every block that it may, and no other.
  claim every block: Block { @has(block) == (old self).must_keep(block, roots) }
  claim identical(@layout.blocks.live, old @layout.blocks.live) and @memory == old @memory
  claim result.held_bytes == @quarantined_bytes
  claim result.released_bytes == old @quarantined_bytes - @quarantined_bytes
  claim @sweeps == old @sweeps + 1 and @freed_since_sweep == 0 and not @is_sweeping()
  claim terminates

  // The books are closed first, so that the scan can have the memory that they give back.
  @close_sweep(@stepped.take())
  @freed_since_sweep = 0
  if @quarantined_bytes == 0 {
    proof blocks.none_is_counted(@layout.blocks, @layout.capacity)

    return Sweep { released_bytes: 0, held_bytes: 0 }
  }

  base = @options.base
  var marker = Marker { marks: Marks.new(@layout.blocks.top) }
  scan.live_blocks(@memory, @layout.blocks, base, :every_block, edit marker, @plan)
  spec linked = marker
  scan.roots(roots, @layout.blocks, base, :every_block, edit marker, @plan)
  proof scan.still_knows(linked, marker, @layout.blocks)
  proof marks_are_quarantined(marker, old self, roots)
  released_bytes = @quarantined_bytes - @layout.release_unmarked(marker.marks) * granule_bytes
  @quarantined_bytes -= released_bytes
  proof marked_blocks_stay(marker, old self, self, roots)
  Sweep { released_bytes, held_bytes: @quarantined_bytes }
}

// Does one step of a stepped sweep, which it begins if none is under way. It reads the roots, and
// at most `budget` bytes of the heap, or 4 KiB if that's more. The heap can be used between steps.
pub fn Heap.sweep_step(edit self, roots: [u64], budget: Int) -> ignorable SweepStep {
  spec before = old self

  // It releases no block that's live or pointed at, however the reference got there.
  claim every block: Block {
    (@has(block) or not before.must_keep(block, roots)) and (before.has(block) or not @has(block))
  }

  claim @has_stepped(before, roots, budget)
  claim identical(@layout.blocks.live, before.layout.blocks.live) and @memory == before.memory
  claim result.released_bytes == before.quarantined_bytes - @quarantined_bytes
  claim result.is_finished == not @is_sweeping()
  claim result.is_finished or before.is_sweeping() or before.quarantined_bytes > 0
  claim terminates

  // This sweep is counted but not closed. Nothing was released, so there's no new room for the
  // search or the lanes to go back for, and sending them back would change the next addresses.
  if @stepped is none and @quarantined_bytes == 0 {
    proof blocks.none_is_counted(@layout.blocks, @layout.capacity)
    @sweeps += 1
    return SweepStep { released_bytes: 0, is_finished: true }
  }

  var sweep = @stepped.take() else {
    @used_at_first_step = @live_bytes + @quarantined_bytes
    @freed_since_sweep = 0
    SteppedSweep.new(@layout, replace(edit @spare_bits, Bitmap {}))
  }

  spec first = sweep
  proof if not before.is_sweeping() {
    steps.nothing_is_missed(sweep, @memory, @layout.blocks, @options.base)
  }

  released = sweep.step(edit @layout, @memory, @options.base, roots, budget, @plan)
  spec last = sweep
  proof steps.more_is_spared(
    first,
    before.layout.blocks,
    last,
    @layout.blocks,
    0,
    0,
    @layout.capacity,
  )
  @quarantined_bytes -= released * granule_bytes
  is_finished = sweep.is_finished()
  if is_finished { @close_sweep(sweep) } else { @stepped = sweep }
  proof step_is_right(before, self, first, last, roots)
  SweepStep { released_bytes: released * granule_bytes, is_finished }
}

// Counts a sweep, and has requests look for room from the bottom again. `ended` is the stepped
// sweep that has just finished or been cut short, if there is one.
inline fn Heap.close_sweep(edit self, take ended: SteppedSweep?) {
  claim @sweeps == old @sweeps + 1 and identical(@layout.blocks, old @layout.blocks)

  if take ended is some(sweep) { @spare_bits = sweep.into_spare() }
  @layout.catch_up()
  @loading.note_sweep()
  @sweeps += 1
}

// Says whether a stepped sweep is under way.
pub fn Heap.is_sweeping(self) -> Bool { @stepped is not none }

// Marks each granule that a reference points at.
type Marker { marks: Marks, noted: Noted = Noted {} }
  claim every at: Int {
    @marks.has(at) == any word in @noted.words { word.target / granule_bytes == at }
  }

Marker is scan.Finder {
  spec fn has_noted(self, position: Size, target: Size) -> Bool { @noted.has(position, target) }

  spec fn limit(self) -> Int { @marks.end() * granule_bytes }

  fn note(edit self, word: StaleWord) {
    @marks.set(word.target / granule_bytes)
    @noted.add(word)
  }
}

// Reads an aligned word. In a quarantined block it's 0.
pub fn Heap.load(self, address: Address) -> u64 fails BadAddress {
  claim succeeds == (address % 8 == 0 and @is_readable(address, 8))
  claim if fails BadAddress(failure) { @justifies(failure, address, 8) }
  claim if succeeds { result == @word_at(address) }
  claim if succeeds and @is_inside(address, 8, :quarantined) { result == 0 }

  proof inside_means(self, address, 8)
  check_aligned(address)
  @memory.load_le64(@readable_offset(address))
}

// Writes an aligned word in a live block. An address that's stored this way is a reference.
pub fn Heap.store(edit self, address: Address, word: u64) fails BadAddress {
  claim succeeds == (address % 8 == 0 and (old self).is_inside(address, 8, :live))
  claim if fails { identical(self, old self) }
  claim if fails BadAddress(failure) { @justifies(failure, address, 8) }
  claim if succeeds {
    @word_at(address) == word and @keeps_other_bytes(old self, address, 8)
  }

  claim identical(self, Heap { ..old self, memory: @memory, stepped: @stepped })

  proof inside_means(self, address, 8)
  check_aligned(address)
  offset = @live_offset(address)
  @memory.store_le64(offset, word)
  if edit @stepped is some(sweep) {
    sweep.note_written(@memory, @options.base, offset, offset + 8)
  }

  proof writing_keeps_sweep(old self, @stepped, @memory, offset, offset + 8)
  proof only_targets_are_let_off(old self, self)
}

// Borrows bytes that are all in one block. In a quarantined block they're zeros.
pub fn Heap.read_bytes(self, address: Address, size: Size) -> [u8] fails BadAddress {
  claim succeeds == (size == 0 or @is_readable(address, size))
  claim if fails BadAddress(failure) { @justifies(failure, address, size) }
  claim if succeeds {
    result.size == size and every i, byte in result { byte == @byte_at(address + i) }
  }

  claim if succeeds and @is_inside(address, size, :quarantined) {
    every byte in result { byte == 0 }
  }

  if size == 0 { return @memory[..0] }
  proof inside_means(self, address, 1)
  offset = @readable_offset(address)
  @check_one_block(offset, size)
  @memory[offset..offset + size]
}

// Writes bytes that all go in one live block. Words are little-endian, and a sweep only sees those
// that end up at a multiple of 8.
pub fn Heap.write_bytes(edit self, address: Address, bytes: [u8]) fails BadAddress {
  claim succeeds == (bytes.is_empty() or (old self).is_inside(address, bytes.size, :live))
  claim if fails { identical(self, old self) }
  claim if fails BadAddress(failure) { @justifies(failure, address, bytes.size) }
  claim if succeeds {
    every i, byte in bytes { @byte_at(address + i) == byte }
  }

  claim @keeps_other_bytes(old self, address, bytes.size)
  claim identical(self, Heap { ..old self, memory: @memory, stepped: @stepped })

  if bytes.is_empty() { return }
  proof inside_means(self, address, 1)
  offset = @live_offset(address)
  @check_one_block(offset, bytes.size)
  @memory[offset..offset + bytes.size].copy_from(bytes)
  if edit @stepped is some(sweep) {
    sweep.note_written(@memory, @options.base, offset, offset + bytes.size)
  }

  proof writing_keeps_sweep(old self, @stepped, @memory, offset, offset + bytes.size)
  proof only_targets_are_let_off(old self, self)
}

// Returns the block that `address` points inside, if there is one.
pub fn Heap.block_at(self, address: Address) -> Block? {
  claim (result is not none) == @is_readable(address, 1)
  claim if result is some(block) { @has(block) and block.covers(address, 1) }

  at = @granule_of(address)
  if @layout.blocks.is_in_block(at) { @describe(@layout.blocks.block_around(at)) } else { none }
}

fn Heap.describe(self, block: Span) -> Block {
  proved require block.to <= @layout.capacity

  Block {
    address: @address_of(block.from),
    size: block.size() * granule_bytes,
    state: if @layout.blocks.live.has(block.from) { :live } else { :quarantined },
  }
}

fn Heap.address_of(self, granule: Size) -> Address {
  proved require granule <= @layout.capacity

  @options.base + u64(granule * granule_bytes)
}

// An address below the base wraps to a granule beyond any heap's end.
fn Heap.granule_of(self, address: Address) -> Granule {
  claim if address >= @options.base {
    result == (address - @options.base) / granule_bytes
  } else {
    result >= @layout.capacity
  }

  Int((address -% @options.base) / granule_bytes)
}

// Returns where an address that has to be in a live block is in `memory`.
inline fn Heap.live_offset(self, address: Address) -> Int fails BadAddress {
  at = @granule_of(address)
  if @layout.blocks.live.has(at) { return Int(address - @options.base) }
  fail BadAddress {
    address,
    reason: if @layout.blocks.is_quarantined(at) { :freed } else { :no_block },
  }
}

// Returns the granule of an address that has to be the start of a live block.
inline fn Heap.live_start(self, address: Address) -> Granule fails BadAddress {
  offset = @live_offset(address)
  from = @granule_of(address)
  if offset % granule_bytes != 0 or @layout.blocks.joined.has(from) {
    fail BadAddress { address, reason: :not_start }
  }

  from
}

// Like live_offset, for an address that has to be in a live or quarantined block.
inline fn Heap.readable_offset(self, address: Address) -> Int fails BadAddress {
  if @layout.blocks.is_in_block(@granule_of(address)) { return Int(address - @options.base) }
  fail BadAddress { address, reason: :no_block }
}

inline fn Heap.check_one_block(self, offset: Size, size: Size) fails BadAddress {
  if not @layout.blocks.is_one_block(offset / granule_bytes, (offset + size - 1) / granule_bytes) {
    fail BadAddress { address: @options.base + u64(offset), reason: :past_end }
  }
}

// A sweep wouldn't see a reference that was stored out of line.
fn check_aligned(address: Address) fails BadAddress {
  if address % 8 != 0 { fail BadAddress { address, reason: :misaligned } }
}

fn granules_for(size: Size) -> Size { max(size.ceil_div(granule_bytes), 1) }

fn hex(address: Address) -> Text { "0x{address.hex(1)}" }
