// Times sweeps beside a plain read of as many bytes. Its argument is the heap's size in MiB.
//
// The heap is filled with blocks of 32 to 224 bytes, and a random fifth of them is freed before
// each sweep, so that the quarantine is spread over all of it.

import quarantine { Address, Heap, Options }
import random
import ./plain_read { PlainRead }

const rounds = 5

// How many of the words are pointers, and how many blocks away they can point.
data Contents { name: Text, percent: Int, reach: Int }

const anywhere = 1 << 40

const workloads: List<Contents> = [
  Contents { name: "no pointers", percent: 0, reach: 1 },
  Contents { name: "25% pointers, nearby", percent: 25, reach: 8192 },
  Contents { name: "all pointers, nearby", percent: 100, reach: 8192 },
  Contents { name: "25% pointers, anywhere", percent: 25, reach: anywhere },
  Contents { name: "all pointers, anywhere", percent: 100, reach: anywhere },
]

data Piece { address: Address, size: Size }

type Bench { heap: Heap, lasting: List<Piece> = [], passing: List<Piece> = [], rng: random.Rng }

fn Bench.new(bytes: Size) -> Bench {
  // Only the timed sweeps should run, and the spare room is for blocks that no longer fit a hole.
  heap = Heap.new(2 * bytes, Options { min_batch_bytes: 2 * bytes })
  var bench = Bench { heap, rng: random.new(1) }
  while bench.heap.live_bytes < bytes {
    size = 32 + 16 * bench.rng.below(13)
    piece = Piece { address: bench.heap.allocate(size, []), size }
    if bench.rng.below(5) == 0 { bench.passing.push(piece) } else { bench.lasting.push(piece) }
  }

  bench
}

fn Bench.fill(edit self, contents: Contents) {
  for i, piece in @lasting {
    low = max(i - contents.reach, 0)
    high = min(i + contents.reach, @lasting.size)
    for offset in 0..piece.size by 8 {
      is_pointer = @rng.below(100) < contents.percent
      word = if is_pointer { @lasting[low + @rng.below(high - low)].address } else { u64(i) }
      @heap.store(piece.address + u64(offset), word)
    }
  }
}

fn Bench.free_passing(edit self) {
  for piece in @passing { @heap.free(piece.address) }
}

fn Bench.allocate_passing(edit self) {
  for edit piece in @passing { piece.address = @heap.allocate(piece.size, []) }
}

fn time<E>(work: fn() fails E) -> Duration fails E {
  start = Clock.monotonic()
  work()
  Clock.monotonic() - start
}

fn main() -> u8 {
  megabytes = (Env.args().first() else "256").to_int() else 0
  if megabytes <= 0 {
    Log.line("the argument is the heap's size in MiB")
    return 2
  }

  bytes = megabytes << 20
  var bench = Bench.new(bytes), plain = PlainRead.new(bytes)
  var freeing = 1h, allocating = 1h
  for contents in workloads {
    bench.fill(contents)

    var reading = 1h, sweeping = 1h
    for _ in 0..rounds {
      reading = min(reading, plain.time())
      freeing = min(freeing, time(() => bench.free_passing()))
      sweeping = min(sweeping, time(() => { bench.heap.sweep([]) }))
      if bench.heap.quarantined_bytes > 0 { panic("nothing points at a passing block") }
      allocating = min(allocating, time(() => bench.allocate_passing()))
    }

    ratio = (sweeping.float_seconds() / reading.float_seconds()).to_fixed(2)
    Console.print("{contents.name.pad_end(24)} sweep {ms(sweeping)}, read {ms(reading)}, {ratio}x")
  }

  count = bench.passing.size
  Console.print("free {ns_each(freeing, count)}, allocate {ns_each(allocating, count)}")
  0
}

fn ms(duration: Duration) -> Text { "{(duration.float_seconds() * 1e3).to_fixed(1)} ms" }

fn ns_each(total: Duration, count: Int) -> Text {
  "{(total.float_seconds() * 1e9 / F64(count)).to_fixed(0)} ns"
}
