// Checks how far a report raises the program's peak memory, beyond what a sweep does. The arguments
// are how many stale words there are, how many freed blocks they point at in turn, and how many are
// in each live block. If that's 0, they're roots.

import io
import ./heaps

fn peak_bytes() -> Int {
  status = io.read_text("/proc/self/status")
  line = status.lines().first_where(line => line.starts_with("VmHWM:")) else panic("Linux has it")
  1024 * (line.words().get(1)?.to_int() else panic("it's a number of KiB"))
}

fn main() -> u8 {
  [words, blocks, per_holder] = Env.args().filter_map(arg => arg.to_int()) else return 2
  var heap = heaps.new_heap(16 * (words + blocks))
  targets = List.filled_by(blocks, _ => heap.allocate(16, []))
  stale = List.filled_by(words, i => targets[i % blocks])
  roots = if per_holder == 0 { stale[..] } else { stale[..0] }
  if per_holder > 0 {
    for from in 0..words by per_holder {
      heaps.add_table(edit heap, stale[from..].first_items(per_holder))
    }
  }

  for target in targets { heap.free(target) }
  heap.sweep(roots)

  before = peak_bytes()
  held = heap.report(roots).held
  (used, limit) = (peak_bytes() - before, 56 * words + 128 * blocks)
  Console.print("{Env.args()}: {used >> 20} MiB, which is {100 * used / limit}% of the limit")

  // This keeps the lists alive, so that the report can't use their memory.
  is_whole = held.size == targets.size and held.sum(block => block.references.size) == stale.size
  if is_whole and used <= limit { 0 } else { 1 }
}
