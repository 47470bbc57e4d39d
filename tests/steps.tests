// Examples of stepped sweeps, through the package's public calls.

import quarantine { Address, Heap, HeldBlock, Options, OutOfMemory, Reference, Sweep, SweepStep }

const budget = 64 << 10
const table_bytes = 1 << 20

// A heap in which no sweep falls due. It has a live table, and then some blocks of 48 bytes.
type Scene { heap: Heap, first_word: Address, last_word: Address, blocks: List<Address> }

fn Scene.new(count: Size, capacity: Size = 4 << 20, step_bytes: Size? = none) -> Scene {
  var heap = Heap.new(capacity, Options { min_batch_bytes: 1 << 40, step_bytes })
  first_word = heap.allocate(table_bytes, [])
  blocks = List.filled_by(count, _ => heap.allocate(48, []))
  Scene { heap, first_word, last_word: first_word + table_bytes - 8, blocks }
}

data Steps { count: Size, released_bytes: Size }

fn step_to_the_end(edit heap: Heap, roots: [u64] = [], size: Int = budget) -> Steps {
  var steps = Steps { count: 0, released_bytes: 0 }
  loop {
    step = heap.sweep_step(roots, size)
    steps.count += 1
    steps.released_bytes += step.released_bytes
    expect step.is_finished != heap.is_sweeping()
    if step.is_finished { return steps }
  }
}

// Takes this many steps, and says whether the sweep is still under way.
fn take_steps(edit heap: Heap, count: Size, roots: [u64] = []) -> Bool {
  for _ in 0..count {
    if heap.sweep_step(roots, budget).is_finished { return false }
  }

  true
}

test "steps release what a whole sweep would, in a number that the budget sets" {
  (size, least, most) =
    each((budget, 16, 52), (0, 256, 772), (-1, 256, 772), (Int.max_value(), 1, 4))
  var scene = Scene.new(3)
  edit heap = scene.heap
  heap.store(scene.last_word, scene.blocks[0] + 47)
  for block in scene.blocks { heap.free(block) }

  steps = step_to_the_end(edit heap, [scene.blocks[1]], size)
  expect least <= steps.count <= most and steps.released_bytes == 48
  expect heap.block_at(scene.blocks[2]) is none
  expect heap.quarantined_bytes == 96 and heap.sweeps == 1 and not heap.is_sweeping()
}

type Place = first_word | last_word | root

fn Scene.put(edit self, edit roots: List<u64>, place: Place, word: u64) {
  match place {
    :first_word => @heap.store(@first_word, word)
    :last_word => @heap.store(@last_word, word)
    :root => roots[0] = word
  }
}

test "a reference that moves between steps still holds its block" {
  (from, to) = each(
    (Place.last_word, Place.first_word),
    (Place.first_word, Place.last_word),
    (Place.last_word, Place.root),
    (Place.root, Place.first_word),
  )

  for count in 1..=52 {
    var scene = Scene.new(1), roots: List<u64> = [0]
    a = scene.blocks[0]
    scene.put(edit roots, from, a)
    scene.heap.free(a)
    if not take_steps(edit scene.heap, count, roots) { return }

    scene.put(edit roots, to, a)
    scene.put(edit roots, from, 0)
    expect step_to_the_end(edit scene.heap, roots).released_bytes == 0
    scene.put(edit roots, to, 0)
    expect step_to_the_end(edit scene.heap, roots).released_bytes == 48
  }

  panic("the sweep took too many steps")
}

test "it doesn't matter how a reference reaches its new place" {
  var scene = Scene.new(1)
  edit heap = scene.heap
  (a, start) = (scene.blocks[0], scene.first_word)
  heap.store(scene.last_word, a)
  heap.free(a)

  // After ten steps, the sweep has read the table's first word and not its last.
  expect take_steps(edit heap, each(1, 10))
  match each(0..4) {
    0 => for at in [0, 4] { heap.write_bytes(start + u64(at), a.le_bytes()[at..at + 4]) }
    1 => for at in [4, 0] { heap.write_bytes(start + u64(at), a.le_bytes()[at..at + 4]) }
    2 => heap.write_bytes(start + 3, concat([[u8(0); 5], a.le_bytes(), [u8(0); 11]]))
    else => heap.store(heap.allocate(2048, []) + 2040, a)
  }

  heap.store(scene.last_word, 0)
  expect step_to_the_end(edit heap).released_bytes == 0
}

test "blocks that are freed during a sweep wait for the next, and a report names their holders" {
  var scene = Scene.new(3)
  edit heap = scene.heap
  (a, b, c) = (scene.blocks[0], scene.blocks[1], scene.blocks[2])
  heap.store(scene.first_word, b)
  heap.free(a)
  expect take_steps(edit heap, each(1, 10, 21))
  heap.free(b)
  heap.free(c)

  references: List<Reference> = [Reference { holder: :block(scene.first_word, 0), target: b }]
  expect heap.report([]).held == [HeldBlock { address: b, size: 48, references }]
  expect step_to_the_end(edit heap).released_bytes == 48
  expect heap.block_at(a) is none and heap.quarantined_bytes == 96
  expect step_to_the_end(edit heap).released_bytes == 48 and heap.block_at(c) is none
}

test "a report between steps neither ends the sweep nor holds a block" {
  var heap = Heap.new(2 << 20)
  _ = heap.allocate(1 << 20, [])
  (b, c) = (heap.allocate(48, []), heap.allocate(48, []))
  for block in [b, c] { heap.free(block) }
  expect take_steps(edit heap, 1)

  references: List<Reference> = [Reference { holder: :root(0), target: b }]
  expect heap.report([b]).held == [HeldBlock { address: b, size: 48, references }]
  expect heap.is_sweeping()
  expect step_to_the_end(edit heap).released_bytes == 96 and heap.sweeps == 1
}

// The heap is full, a sweep is under way, and both small blocks have been freed.
fn full_scene(is_cleared: Bool) -> Scene {
  var scene = Scene.new(2, table_bytes + 96, each(none, budget))
  scene.heap.store(scene.first_word, scene.blocks[0])
  scene.heap.free(scene.blocks[0])
  expect take_steps(edit scene.heap, 1)
  if is_cleared { scene.heap.store(scene.first_word, 0) }
  scene.heap.free(scene.blocks[1])
  scene
}

test "a request that finds no room gets a whole sweep" {
  is_cleared = each(true, false)
  var scene = full_scene(is_cleared)
  edit heap = scene.heap
  if is_cleared {
    expect heap.allocate(96, []) == scene.blocks[0]
  } else {
    expect heap.allocate(96, []) fails OutOfMemory { .. }
    expect heap.quarantined_bytes == 48 and heap.block_at(scene.blocks[0])?.state == :quarantined
  }

  expect heap.sweeps == 1 and not heap.is_sweeping()
}

test "a whole sweep ends a stepped one, and a step with nothing in quarantine finishes at once" {
  var heap = full_scene(true).heap
  expect heap.sweep([]) == Sweep { released_bytes: 96, held_bytes: 0 }
  expect heap.sweeps == 1 and not heap.is_sweeping()
  expect heap.sweep_step([], budget) == SweepStep { released_bytes: 0, is_finished: true }
  expect heap.sweeps == 2
}

test "a block that spans many steps is released whole, unless a word points at it first" {
  // Releasing this takes eight steps. The last one finds that nothing holds it.
  size = 250 << 10
  for count in 0..100 {
    var heap = Heap.new(1 << 20, Options { min_batch_bytes: 1 << 40 })
    (holder, long) = (heap.allocate(16, []), heap.allocate(size, []))
    heap.free(long)
    for _ in 0..count {
      if heap.sweep_step([], 0).is_finished {
        expect heap.quarantined_bytes == 0 and heap.allocate(1 << 19, []) == long
        return
      }
    }

    heap.store(holder, long + u64([0, size / 2, size - 1][count % 3]))
    expect step_to_the_end(edit heap, [], 0).released_bytes == 0
    expect heap.block_at(long)?.size == size and heap.allocate(16, []) == long + u64(size)
  }

  panic("the sweep took too many steps")
}

test "releasing is spread over the steps, and requests then find the room" {
  var heap = Heap.new(4 << 20, Options { min_batch_bytes: 1 << 40 })
  blocks = List.filled_by(2048, _ => heap.allocate(1024, []))
  for block in blocks[..2047] { heap.free(block) }
  loop {
    step = heap.sweep_step([], 0)
    expect step.released_bytes <= 33 << 10
    if step.is_finished { break }
  }

  expect heap.quarantined_bytes == 0 and heap.allocate(16, []) == blocks[0]
}

// It has a table and a freed block of 512 KiB, which makes a sweep due.
fn due_heap(step_bytes: Size?) -> Heap {
  var heap = Heap.new(4 << 20, Options { step_bytes })
  _ = heap.allocate(table_bytes, [])
  heap.free(heap.allocate(512 << 10, []))
  heap
}

test "with a step size, requests do a due sweep in steps" {
  var heap = due_heap(budget)
  _ = heap.allocate(16, [])
  expect heap.is_sweeping() and heap.sweeps == 0
  for _ in 2..=76 { _ = heap.allocate(16, []) }
  expect heap.sweeps == 1 and heap.quarantined_bytes == 0 and not heap.is_sweeping()
}

test "without a step size, a due sweep is a whole one" {
  var heap = due_heap(none)
  _ = heap.allocate(16, [])
  expect heap.sweeps == 1 and heap.quarantined_bytes == 0 and not heap.is_sweeping()
}

test "without a step size, requests take no steps, and a due sweep ends a stepped one" {
  var heap = due_heap(none)
  expect take_steps(edit heap, 1)
  for _ in 0..100 { _ = heap.allocate(16, []) }
  expect heap.is_sweeping() and heap.sweeps == 0

  heap.free(heap.allocate(1 << 20, []))
  _ = heap.allocate(16, [])
  expect heap.sweeps == 1 and heap.quarantined_bytes == 0 and not heap.is_sweeping()
}

test "a sweep that falls due during a stepped one waits its turn" {
  var heap = due_heap(budget)
  heap.free(heap.allocate(1 << 20, []))
  while heap.is_sweeping() { _ = heap.allocate(16, []) }
  expect heap.sweeps == 1 and heap.quarantined_bytes == 1 << 20

  _ = heap.allocate(16, [])
  expect heap.is_sweeping()
  while heap.is_sweeping() { _ = heap.allocate(16, []) }
  expect heap.sweeps == 2 and heap.quarantined_bytes == 0
}

test "a request does a whole sweep if the steps fall behind in a heap that's nearly full" {
  // These are in KiB, of 12,288. Each of the last three is just short of one of the conditions.
  (live, freed, growth, is_behind) = each(
    (8095, 2049, 97, true),
    (8096, 2049, 96, false),
    (8094, 2049, 97, false),
    (8096, 2048, 97, false),
  )

  var heap = Heap.new(12 << 20, Options { step_bytes: 4096 })
  _ = heap.allocate(live << 10, [])
  heap.free(heap.allocate(freed << 10, []))
  _ = heap.allocate(growth << 10, [])
  expect heap.is_sweeping()

  _ = heap.allocate(16, [])
  expect heap.sweeps == Int(is_behind) and heap.is_sweeping() != is_behind
}
