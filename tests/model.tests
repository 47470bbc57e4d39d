// Runs the heap beside a plain model of SPEC.md, README.md and docs/, through its public calls.
// The model predicts every answer, and also checks each new block's address against the gaps. It
// can't predict which step releases a block, so it checks what each one did against the rules.

import quarantine { BadAddress, Block, Heap, HeldBlock, Options, OutOfMemory, Reference, Sweep }
import random
import ./lanes { Lanes }
import ./placement { Placement }

type PlainBlock { address: u64, words: List<u64>, is_freed: Bool = false }

fn PlainBlock.size(self) -> Int { @words.size * 8 }

fn PlainBlock.end(self) -> u64 { @address + u64(@size()) }

fn PlainBlock.contains(self, word: u64) -> Bool { @address <= word < @end() }

fn PlainBlock.described(self) -> Block {
  Block { address: @address, size: @size(), state: if @is_freed { :quarantined } else { :live } }
}

type Model {
  capacity: Size,
  options: Options,
  blocks: List<PlainBlock> = [],  // These are in order of address.
  roots: List<u64>,
  // It's none once a step has released something, until the search is sure to have begun again.
  placement: Placement? = Placement.new(),
  lanes: Lanes = Lanes.new(),
  // A buffer has had a lane, so the next sweep begins the search again.
  has_used_lanes: Bool = false,
  stepped: Stepped? = none,
  freed_since_sweep: Int = 0,
  sweeps: Int = 0,
}

type Stepped {
  // Where the blocks were that were in quarantine when it began, and aren't yet released.
  own: Set<u64>,
  // Those of them that something has pointed at since.
  pointed_at: Set<u64> = Set(),
  // Each step uses up its budget of three times the heap's reach, and there may be four more.
  bytes_left: Int,
  spare_steps: Int = 4,
  used_at_first: Int,
}

fn Model.bytes(self, is_freed: Bool) -> Int {
  @blocks.filter(block => block.is_freed == is_freed).sum(block => block.size())
}

fn Model.used(self) -> Int { @blocks.sum(block => block.size()) }

// Zeros are left out, since they point at nothing.
fn Model.live_words(self) -> List<u64> {
  var words = List<u64>()
  for block in @blocks {
    if not block.is_freed { words.append(block.words.filter(word => word != 0)) }
  }

  words
}

fn Model.sweep(edit self) -> Sweep {
  (words, before) = (@live_words() + @roots, @bytes(true))
  @blocks.retain(block => not block.is_freed or words.any(word => block.contains(word)))
  if @bytes(true) < before { @placement = Placement.new() }
  @freed_since_sweep = 0
  @end_sweep()
  Sweep { released_bytes: before - @bytes(true), held_bytes: @bytes(true) }
}

fn Model.end_sweep(edit self) {
  if replace(edit @has_used_lanes, false) { @placement = Placement.new() }
  @lanes.note_sweep()
  @stepped = none
  @sweeps += 1
}

fn Model.note_pointers(edit self, words: [u64]) {
  edit stepped = @stepped else return
  for block in @blocks {
    if words.any(word => block.contains(word)) { stepped.pointed_at.add(block.address) }
  }
}

fn sweep_step(edit heap: Heap, edit model: Model, budget: Int) {
  was_empty = model.stepped is none and model.bytes(true) == 0
  if model.stepped is none {
    own = Set.of(model.blocks.filter(block => block.is_freed).map(block => block.address))
    model.stepped = Stepped { own, bytes_left: 3 * model.reach(), used_at_first: model.used() }
    model.freed_since_sweep = 0
    model.note_pointers(model.live_words())
  }

  model.note_pointers(copy model.roots)
  answer = heap.sweep_step(model.roots, budget)
  released = model.blocks.filter(block => heap.block_at(block.address) is none)
  expect answer.released_bytes == released.sum(block => block.size())
  words = if released.is_empty() { [] } else { model.live_words() + model.roots }

  edit stepped = model.stepped else never
  for block in released {
    expect stepped.own.swap_remove(block.address) and not words.any(word => block.contains(word))
    model.blocks.retain(other => other.address != block.address)
    model.placement = if answer.is_finished { Placement.new() } else { none }
  }

  size = max(budget, 4096)
  if stepped.bytes_left >= size { stepped.bytes_left -= size } else { stepped.spare_steps -= 1 }
  expect stepped.spare_steps >= 0 and (answer.is_finished or not was_empty)
  if was_empty {
    // It counts as a sweep, but the search and the lanes carry on from where they were.
    model.stepped = none
    model.sweeps += 1
  } else if answer.is_finished {
    expect stepped.pointed_at.has_all(stepped.own)
    model.end_sweep()
  }
}

fn Model.held(self) -> List<HeldBlock> {
  var all = List<Reference>()
  for block in @blocks.filter(block => not block.is_freed) {
    for i, target in block.words {
      if target != 0 {
        all.push(Reference { holder: :block(block.address, i * 8), target })
      }
    }
  }

  for i, target in @roots { all.push(Reference { holder: :root(i), target }) }

  var held = List<HeldBlock>()
  for block in @blocks.filter(block => block.is_freed) {
    references = all.filter(one => block.contains(one.target)).sorted_by(one => one.target)
    if references.is_empty() { continue }
    held.push(HeldBlock { address: block.address, size: block.size(), references })
  }

  held
}

fn Model.reach(self) -> Int {
  if @blocks.last() is some(last) { Int(last.end() - @options.base) } else { 0 }
}

fn Model.is_batch(self, bytes: Int) -> Bool {
  if 2 * @reach() > @capacity and 5 * bytes >= @reach() { return true }
  bytes > 0
    and bytes >= @options.min_batch_bytes
    and 100 * bytes >= @options.batch_percent * (@reach() + 8 * @roots.size)
}

fn Model.is_sweep_due(self) -> Bool {
  if @is_batch(@freed_since_sweep) { return true }
  (bytes, newest) = @lanes.used() else return false
  @is_batch(2 * bytes) or 4 * bytes >= @capacity - Int(newest - @options.base)
}

fn Model.is_behind(self) -> Bool {
  stepped = @stepped else return false
  growth = @used() - stepped.used_at_first
  is_nearly_full = 6 * (@capacity - @used()) < @capacity and 6 * @bytes(true) > @capacity
  is_nearly_full and growth > 64 << 10 and 128 * growth > @capacity
}

// Returns the start and end of each stretch between blocks.
fn Model.gaps(self) -> List<(u64, u64)> {
  var gaps = List<(u64, u64)>(), from: u64 = @options.base
  for block in @blocks {
    gaps.push((from, block.address))
    from = block.end()
  }

  gaps + [(from, @options.base + u64(@capacity))]
}

fn Model.has_room(self, size: u64) -> Bool { @gaps().any(((from, to)) => to - from >= size) }

fn Model.next_lane(self, heap: Heap) -> u64? {
  freed_ends = @blocks.filter(block => block.is_freed).map(block => block.end())
  @lanes.next(@gaps(), freed_ends, @placement?.searched_to else quarantine.searched_to(heap))
}

// `twin` is the heap as it would be just before it looks for room.
fn Model.choose(edit self, size: u64, twin: Heap) -> u64? {
  if @lanes.wants_lane(Int(size)) {
    lane = @next_lane(twin)
    @lanes.note_lane(lane)
    @has_used_lanes |= lane is not none
    if lane is not none { return lane }
  }

  gaps = @gaps()
  edit placement = try @placement
  placement.choose(size, gaps)
}

type Request = Int where 0 <= it <= 2500

// A u16 picks a block, a word or a root, by its remainder.
type Value = zero | any_word(u64) | inside(u16, u16) | just_before(u16) | just_after(u16)

type Step =
  | allocate(Request)
  | allocate_kib(u8)
  | free(u16)
  | trim(u16, u16)
  | allocate_and_trim(Request, u16)
  | store(u16, u16, Value)
  | write_halves(u16, u16, Value)
  | set_root(u16, Value)
  | sweep
  | sweep_step(i16)

fn Model.word_for(self, value: Value) -> u64 {
  match value {
    :zero => 0
    :any_word(word) => word
    :inside(pick, offset) => {
      block = @blocks[@picked(pick) else return 0]
      block.address + u64(offset % block.size())
    }
    :just_before(pick) => @blocks[@picked(pick) else return 0].address - 1
    :just_after(pick) => @blocks[@picked(pick) else return 0].end()
  }
}

fn Model.picked(self, pick: u16) -> Int? {
  if @blocks.is_empty() { none } else { Int(pick) % @blocks.size }
}

fn allocate(edit heap: Heap, edit model: Model, request: Size) -> ignorable u64? {
  size = u64(max(request, 1).round_up(16))

  // A request's step is watched on a copy of the heap, which then has to be matched.
  is_out_of_lanes = model.lanes.wants_lane(Int(size)) and model.next_lane(heap) is none
  var is_due = is_out_of_lanes or model.is_sweep_due(), twin = copy heap
  if model.options.step_bytes is some(budget) and (is_due or model.stepped is not none) {
    is_due = is_out_of_lanes or model.is_behind()
    if not is_due { sweep_step(edit twin, edit model, budget) }
  }

  var chosen = if is_due { none } else { model.choose(size, twin) }
  if is_due or not model.has_room(size) {
    expect twin.sweep(model.roots) == model.sweep()
    chosen = model.choose(size, twin)
  }

  if not model.has_room(size) {
    expect heap.allocate(request, model.roots) fails OutOfMemory { .. }
    return none
  }

  address = heap.allocate(request, model.roots)
  expect (address == chosen or model.placement is none) and address % 16 == 0
  expect model.gaps().any(((from, to)) => from <= address and address + size <= to)
  expect heap.read_bytes(address, Int(size)).all(byte => byte == 0)
  model.blocks.push(PlainBlock { address, words: List.filled(Int(size) / 8, 0) })
  model.blocks.sort_by(block => block.address)
  model.lanes.note_request(address, Int(size))
  address
}

// The size is at most 32 bytes more than the block's. What's cut off is a freed block of its own.
fn trim(edit heap: Heap, edit model: Model, pick: u16, share: u16) {
  index = model.picked(pick) else return
  edit block = model.blocks[index]
  request = Int(share) * (block.size() + 33) / 65_536
  size = max(request, 1).round_up(16)
  if block.is_freed {
    expect heap.trim(block.address, request) fails BadAddress { reason: :freed, .. }
    return
  }

  if size > block.size() {
    expect heap.trim(block.address, request) fails BadAddress { reason: :would_grow, .. }
    return
  }

  heap.trim(block.address, request)
  words = List.filled((block.size() - size) / 8, u64(0))
  if words.is_empty() { return }

  block.words.truncate(size / 8)
  rest = PlainBlock { address: block.end(), words, is_freed: true }
  model.freed_since_sweep += rest.size()
  model.lanes.note_trim(block.address, rest.size())
  model.blocks.insert(index + 1, rest)
}

fn take_step(edit heap: Heap, edit model: Model, step: Step) {
  match step {
    :allocate(request) => allocate(edit heap, edit model, request)
    :allocate_kib(count) => allocate(edit heap, edit model, Int(count) << 10)
    :free(pick) => {
      edit block = model.blocks[model.picked(pick) else return]
      if block.is_freed {
        expect heap.free(block.address) fails BadAddress { reason: :freed, .. }
        return
      }

      heap.free(block.address)
      block.is_freed = true
      block.words.fill(0)
      model.freed_since_sweep += block.size()
    }
    :trim(pick, share) => trim(edit heap, edit model, pick, share)
    :allocate_and_trim(request, share) => {
      address = allocate(edit heap, edit model, request) else return
      index = model.blocks.find_where(block => block.address == address) else panic("it's new")
      trim(edit heap, edit model, u16(index), share)
    }
    :store(pick, slot, value) => {
      word = model.word_for(value)
      edit block = model.blocks[model.picked(pick) else return]
      index = Int(slot) % block.words.size
      address = block.address + u64(index * 8)
      if block.is_freed {
        expect heap.store(address, word) fails BadAddress { reason: :freed, .. }
        return
      }

      heap.store(address, word)
      block.words[index] = word
      model.note_pointers([word])
    }
    :write_halves(pick, slot, value) => {
      word = model.word_for(value)
      edit block = model.blocks[model.picked(pick) else return]
      if block.is_freed { return }

      index = Int(slot) % block.words.size
      halfway = (block.words[index] & 0xffff_ffff) | (word & 0xffff_ffff_0000_0000)
      for at in [4, 0] {
        heap.write_bytes(block.address + u64(index * 8 + at), word.le_bytes()[at..at + 4])
      }

      block.words[index] = word
      model.note_pointers([halfway, word])
    }
    :set_root(slot, value) => if not model.roots.is_empty() {
      word = model.word_for(value)
      model.roots[Int(slot) % model.roots.size] = word
    }
    :sweep => expect heap.sweep(model.roots) == model.sweep()
    :sweep_step(budget) => sweep_step(edit heap, edit model, budget)
  }
}

fn compare(heap: Heap, model: Model) {
  expect heap.live_bytes == model.bytes(false) and heap.quarantined_bytes == model.bytes(true)
  expect heap.sweeps == model.sweeps and heap.is_sweeping() == (model.stepped is not none)
  expect heap.report(model.roots).held == model.held()
  for block in model.blocks {
    expect heap.block_at(block.end() - 1) == block.described()
    expect heap.read_bytes(block.address, block.size()).load_le64s(word => word) == block.words
  }

  for (from, to) in model.gaps() {
    if from < to {
      expect heap.block_at(from) is none and heap.block_at(to - 1) is none
    }
  }
}

fn run(
  capacity: Size,
  options: Options,
  root_count: Size,
  steps: [Step],
  has_small_passes: Bool = false,
  compare_every: Size = 1,
) -> Model {
  var heap = Heap.new(capacity, options)
  if has_small_passes { quarantine.use_small_passes(edit heap) }
  var model = Model { capacity, options, roots: List.filled(root_count, 0) }
  for i, step in steps {
    take_step(edit heap, edit model, step)
    if (i + 1) % compare_every == 0 { compare(heap, model) }
  }

  model
}

test "the heap agrees with the model" (granules: u8, options: Options, steps: List<Step>) {
  _ = run(Int(granules) * 16, options, 3, steps, each(false, true))
}

fn random_step(edit rng: random.Rng) -> Step {
  (a, b, c) = (u16(rng.below(65_536)), u16(rng.below(65_536)), u16(rng.below(65_536)))
  value: Value = match rng.below(8) {
    0 | 1 => :zero
    2 => :just_before(c)
    3 => :just_after(c)
    else => :inside(c, u16(rng.below(65_536)))
  }

  match rng.below(23) {
    0 => :allocate(rng.below(2501))
    1..=6 => :allocate(rng.below(200))
    7..=13 => :free(a)
    14..=16 => :store(a, b, value)
    17 | 18 => :set_root(a, value)
    19..=21 => :trim(a, b)
    else => if b % 4 == 0 { :sweep } else { :set_root(a, :zero) }
  }
}

// Generated lists of steps are too short to fill a heap and break it up.
test "the heap agrees with the model over a long, busy run" (seed: u32, root_count: u8) {
  var rng = random.new(seed), steps = List<Step>()
  for _ in 0..400 { steps.push(random_step(edit rng)) }
  options = Options { min_batch_bytes: rng.below(1000), batch_percent: rng.below(60) }
  model = run(16 * (128 + rng.below(400)), options, root_count, steps, each(false, true))
  expect model.sweeps > 0
}

test "the heap agrees with the model when many holes have the same size" (seed: u32) {
  var rng = random.new(seed), steps = List<Step>()
  for _ in 0..2 {
    for _ in 0..50 { steps.push(:allocate(rng.below(64))) }
    for _ in 0..30 { steps.push(:free(u16(rng.below(65_536)))) }

    // A request that fits nowhere makes the heap collect all the holes.
    steps.extend([:sweep, :allocate(1000)])
  }

  for _ in 0..30 { steps.push(:allocate(rng.below(64))) }
  _ = run(16 << 10, Options {}, 0, steps)
}

test "the heap agrees with the model when large blocks look past small holes" (seed: u32) {
  var rng = random.new(seed), steps = List<Step>()
  for _ in 0..4 {
    for _ in 0..12 {
      steps.push(
        :allocate(if rng.below(2) == 0 { rng.below(200) } else { rng.between(1000, 1600) })
      )
    }

    for _ in 0..8 { steps.push(:free(u16(rng.below(65_536)))) }
    steps.push(:sweep)
  }

  // In the smaller heaps, a request can need a stretch that an earlier one looked past.
  _ = run(1024 * rng.between(8, 20), Options {}, 0, steps)
}

// A step of releasing covers at least 32 KiB, so these heaps are larger, and so are some blocks.
test "the heap agrees with the model while it's used between steps" (seed: u32) {
  var rng = random.new(seed), steps = List<Step>()
  for _ in 0..400 {
    steps.push(match rng.below(40) {
      0 => :allocate_kib(u8(rng.below(80)))
      1..=24 => :sweep_step(i16(rng.below(12_000)))
      else => match random_step(edit rng) {
        :store(pick, slot, value) if slot % 2 == 0 => :write_halves(pick, slot / 2, value)
        other => other
      }
    })
  }

  options = Options {
    min_batch_bytes: 1024 * rng.below(300),
    batch_percent: rng.below(60),
    step_bytes: if rng.below(2) == 0 { none } else { rng.below(20_000) },
  }

  _ = run(1024 * rng.between(20, 400), options, 3, steps, rng.below(4) == 0, 50)
}

test "the heap agrees with the model when only requests take steps" (seed: u32) {
  var rng = random.new(seed), steps = List<Step>()
  for _ in 0..400 { steps.push(random_step(edit rng)) }
  options = Options {
    min_batch_bytes: rng.below(1000),
    batch_percent: rng.below(30),
    step_bytes: 0,
  }

  model = run(16 * (128 + rng.below(1000)), options, 3, steps, each(false, true))
  expect model.sweeps > 0
}

test "the heap agrees with the model while records are loaded through buffers" (seed: u32) {
  var rng = random.new(seed), steps = List<Step>()
  (buffer, others) = (rng.between(17, 2500), 2 << rng.below(6))
  for _ in 0..250 {
    steps.push(match rng.below(others + 1) {
      0 => random_step(edit rng)
      1 => if rng.below(2) == 0 { :sweep_step(0) } else { :free(u16(rng.below(65_536))) }
      else => :allocate_and_trim(buffer, u16(rng.below(65_536) >> rng.below(4)))
    })
  }

  options = Options {
    min_batch_bytes: buffer * rng.below(60),
    batch_percent: rng.below(100),
    step_bytes: if rng.below(2) == 0 { none } else { rng.below(20_000) },
  }

  _ = run((buffer * rng.between(8, 200)).round_up(16), options, 3, steps, false, 25)
}

test "the heap agrees with the model after a step that finds nothing in quarantine" {
  var steps = List<Step>()

  // Lanes begin, and a buffer takes one. The next two requests leave a hole that's smaller than the
  // earlier ones, and the last request only gets that if the search hasn't begun again.
  for _ in 0..8 { steps.push(:allocate_and_trim(512, 4000)) }
  steps.extend([:sweep, :allocate(512), :allocate(600), :allocate(800)])
  steps.extend([:sweep_step(0), :allocate(16)])
  _ = run(1 << 16, Options {}, 0, steps)
}
