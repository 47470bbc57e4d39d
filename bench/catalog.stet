// Times a long-running catalog in a heap of 1 GiB: four million records, ten million replacements,
// and ten reports. An argument divides all of those sizes, except the number of reports.
//
// What the heap answered goes to standard output, so that two builds can be compared, and the times
// go to standard error.

import quarantine { Address, Heap, Options }
import random
import ./plain_read { PlainRead }

// A record is its size, a word that's usually a number, one to four list nodes, and then text.
const note_at = 8
const nodes_at = 16

// A node is the addresses of the next and the previous node in a ring. A record's second and third
// nodes follow those of recent records, and the others follow a record that's chosen at random.
const node_bytes = 16
const previous_at = 8
const recent_rings = 64

const largest_record = 64 << 10
const index_block_words = 2048

// The clock is read once in this many replacements, which take far less time than a sweep.
const lap = 100

// Where a stale reference has been left.
type Stale = nowhere | in_root(Size) | in_record(Size)

// A request that took a step or swept, and whether that finished a sweep.
pub data Pause { time: Duration, is_last: Bool }

pub type Catalog {
  pub heap: Heap,
  // These are only kept if requests take steps, since timing each one slows it.
  pub pauses: List<Pause>?,
  rng: random.Rng,
  text: List<u8>,
  // The index blocks come first, then the block of ring heads, and then room for stale references.
  pub readonly roots: List<Address> = [],
  heads: Address = 0,
  records: Size = 0,
  stale: List<Stale>,
  stale_count: Size = 0,
  highest: Address = 0,
  contents_digest: u64 = 0,
  address_digest: u64 = 0,
}

pub fn Catalog.new(capacity: Size, records: Size, step_bytes: Size? = none) -> Catalog {
  var rng = random.new(1)
  text = List.filled_by(largest_record + 256, _ => u8(97 + rng.below(26)))

  // A stale reference lasts until its turn comes again, which is about three sweeps later.
  stale = List.filled(records / 128 + 1, Stale.nowhere)
  heap = Heap.new(capacity, Options { step_bytes })
  var catalog = Catalog {
    heap,
    pauses: if step_bytes is none { none } else { [] },
    rng,
    text,
    stale,
  }

  catalog.fill(records)
  catalog
}

fn Catalog.fill(edit self, records: Size) {
  for _ in 0..records.ceil_div(index_block_words) {
    @roots.push(@heap.allocate(8 * index_block_words, @roots))
  }

  @heads = @heap.allocate((recent_rings + 1) * node_bytes, @roots)
  @roots.push(@heads)
  @roots.grow_by(@stale.size.ceil_div(16), 0)
  for ring in 0..=recent_rings { @join(@head(ring), @head(ring)) }
  for number in 0..records {
    @add(number)
    @records += 1
  }
}

fn Catalog.head(self, ring: Size) -> Address { @heads + u64(ring * node_bytes) }

fn Catalog.entry(self, number: Size) -> Address {
  @roots[number / index_block_words] + u64(8 * (number % index_block_words))
}

fn Catalog.find(self, number: Size) -> Address { @heap.load(@entry(number)) }

fn Catalog.join(edit self, node: Address, next: Address) {
  @heap.store(node, next)
  @heap.store(next + previous_at, node)
}

// This makes a quarter of the small records' words links.
fn node_count(size: Size) -> Size { min(1 + size / 80, 4) }

fn Catalog.add(edit self, number: Size) {
  is_large = @rng.below(1000) == 0
  size = if is_large { @rng.between(4 << 10, largest_record) } else { @rng.between(32, 256) }
  record = @allocate(size)
  @highest = max(@highest, record + u64(size))
  @address_digest = mix(@address_digest, record)

  @heap.store(record, u64(size))
  @heap.store(record + note_at, u64(number))
  for k in 0..node_count(size) {
    node = record + u64(nodes_at + k * node_bytes)
    before = if k is 1 | 2 { @head(@rng.below(recent_rings)) } else { @any_node() }
    @join(node, @heap.load(before))
    @join(before, node)
  }

  text_at = nodes_at + node_count(size) * node_bytes
  from = number % 256
  @heap.write_bytes(record + u64(text_at), @text[from..from + size - text_at])
  @heap.store(@entry(number), record)
}

fn Catalog.allocate(edit self, size: Size) -> Address {
  edit pauses = @pauses else return @heap.allocate(size, @roots)
  (start, sweeps) = (Clock.monotonic(), @heap.sweeps)
  record = @heap.allocate(size, @roots)
  if @heap.is_sweeping() or @heap.sweeps > sweeps {
    pauses.push(Pause { time: Clock.monotonic() - start, is_last: @heap.sweeps > sweeps })
  }

  record
}

fn Catalog.any_node(edit self) -> Address {
  record = @find(@rng.below(max(@records, 1)))
  if record == 0 { @head(recent_rings) } else { record + nodes_at }
}

pub fn Catalog.replace_one(edit self) {
  number = @rng.below(@records)
  record = @find(number)
  size = Int(@heap.load(record))
  text_at = nodes_at + node_count(size) * node_bytes
  text = @heap.read_bytes(record + u64(text_at), size - text_at)
  @contents_digest = mix(@contents_digest, add_words(text))

  for at in nodes_at..text_at by node_bytes {
    node = record + u64(at)
    @join(@heap.load(node + previous_at), @heap.load(node))
  }

  @heap.store(@entry(number), 0)
  @heap.free(record)
  if @rng.below(100) == 0 { @leave_stale(record, number) }
  @add(number)
}

// Leaves a reference to a freed record in a root or another record, and clears the oldest such one.
fn Catalog.leave_stale(edit self, record: Address, number: Size) {
  turn = @stale_count % @stale.size
  @stale_count += 1
  @put(@stale[turn], 0)
  @stale[turn] = if turn % 16 == 0 {
    :in_root(@roots.size - 1 - turn / 16)
  } else {
    :in_record((number + 1) % @records)
  }

  @put(@stale[turn], record)
}

fn Catalog.put(edit self, place: Stale, word: u64) {
  match place {
    :nowhere => {}
    :in_root(index) => @roots[index] = word
    :in_record(number) => {
      holder = @find(number)
      if holder != 0 { @heap.store(holder + note_at, word) }
    }
  }
}

// The bytes from the first block to the end of the highest one so far.
pub fn Catalog.extent(self) -> Size { Int(@highest - @roots[0]) }

fn mix(digest: u64, word: u64) -> u64 { (digest.rotate_left(5) ^ word) *% 0x9e37_79b9_7f4a_7c15 }

inline fn add_words(bytes: [u8]) -> u64 {
  var sum: u64 = 0
  for i in 0..bytes.size / 8 { sum +%= bytes.load_le64(8 * i) }
  sum
}

// Returns the time that an average sweep took, and the bytes that it covered.
fn run(divisor: Size) -> (Duration, Size) {
  start = Clock.monotonic()
  var catalog = Catalog.new((1 << 30) / divisor, 4_000_000 / divisor)
  filled = Clock.monotonic()

  var sweeping = 0s, reporting = 0s, swept_bytes = 0
  for _ in 0..10 {
    for _ in 0..1_000_000 / divisor / lap {
      (before, sweeps) = (Clock.monotonic(), catalog.heap.sweeps)
      for _ in 0..lap { catalog.replace_one() }
      if catalog.heap.sweeps > sweeps {
        sweeping += Clock.monotonic() - before
        swept_bytes += (catalog.heap.sweeps - sweeps) * catalog.extent()
      }
    }

    before = Clock.monotonic()
    held = catalog.heap.report(catalog.roots).held
    reporting += Clock.monotonic() - before
    Console.print("{catalog.heap.sweeps} sweeps, {held.size} held, {catalog.extent() >> 20} MiB")
  }

  end = Clock.monotonic()
  Console.print("read {catalog.contents_digest.hex(16)}, placed {catalog.address_digest.hex(16)}")
  Log.line("whole run {(end - start).ms()} ms")
  Log.line("  filling {(filled - start).ms()} ms")
  Log.line("  replacing {(end - filled - sweeping - reporting).ms()} ms")
  Log.line("  sweeps {sweeping.ms()} ms")
  Log.line("  reports {reporting.ms()} ms")
  (sweeping / catalog.heap.sweeps, swept_bytes / catalog.heap.sweeps)
}

fn main() -> u8 {
  divisor = (Env.args().first() else "1").to_int() else 0
  if not 1 <= divisor <= 100 {
    Log.line("the argument is a number from 1 to 100, which divides the load")
    return 2
  }

  (sweep, size) = run(divisor)
  var plain = PlainRead.new(size), reading = 1h
  for _ in 0..3 { reading = min(reading, plain.time()) }
  percent = 100 * sweep.micros() / reading.micros()
  Log.line("a sweep {sweep.micros()} us, {percent}% of a plain read's {reading.micros()} us")
  0
}
