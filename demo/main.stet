// An archive's catalog, whose old code withdraws a record and forgets two references to it.

import quarantine { Address, Heap }

// A record is the address of a related record, the size of its title, and then the title.
const see_also_at = 0
const title_size_at = 8
const title_at = 16

fn add_record(edit heap: Heap, title: Str, roots: [Address]) -> Address {
  record = heap.allocate(title_at + title.size, roots)
  heap.store(record + title_size_at, u64(title.size))
  heap.write_bytes(record + title_at, title)
  record
}

fn title_of(heap: Heap, record: Address) -> Text {
  heap.read_bytes(record + title_at, Int(heap.load(record + title_size_at))).utf8_lossy()
}

fn main() {
  var heap = Heap.new(1 << 20), roots = List<Address>()
  for title in ["Harbor maps, 1890", "Letters of a lighthouse keeper"] {
    roots.push(add_record(edit heap, title, roots))
  }

  (maps, letters) = (roots[0], roots[1])
  heap.store(maps + see_also_at, letters)
  heap.free(letters)

  // Far more passes through the heap than it can hold, but none of it lands on the letters.
  for number in 0..100_000 {
    heap.free(add_record(edit heap, "Loan slip {number}", roots))
  }

  Console.print("After {heap.sweeps} sweeps, the stale title is \"{title_of(heap, letters)}\".")
  Console.print("{heap.report(roots)}")

  // The report says what to mend.
  heap.store(maps + see_also_at, 0)
  roots[1] = 0
  Console.print("With both cleared, a sweep holds {heap.sweep(roots).held_bytes} bytes.")
  Console.print("\"{title_of(heap, maps)}\" is still there.")
}
