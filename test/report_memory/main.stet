// Checks how far a report raises the program's peak memory, beyond what a sweep does. The arguments
// are how many stale words there are, and how many freed blocks they point at in turn.

import io
import ../../bench/heaps

fn peak_bytes() -> Int {
  status = io.read_text("/proc/self/status")
  line = status.lines().first_where(line => line.starts_with("VmHWM:")) else panic("Linux has it")
  1024 * (line.words().get(1)?.to_int() else panic("it's a number of KiB"))
}

fn main() -> u8 {
  [words, blocks] = Env.args().filter_map(arg => arg.to_int()) else return 2
  var heap = heaps.stale_table(8 * words, blocks, 16, i => i % blocks)
  heap.sweep([])

  before = peak_bytes()
  held = heap.report([]).held
  (used, limit) = (peak_bytes() - before, 56 * words + 128 * blocks)
  Console.print("{words} words, {blocks} blocks: {used >> 20} MiB, of {limit >> 20} allowed")
  is_whole = held.size == blocks and held.sum(block => block.references.size) == words
  if is_whole and used <= limit { 0 } else { 1 }
}
