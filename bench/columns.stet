// Times sweeps of four million stale roots, of which one column in 256 points at a freed block of
// 2 GiB. It fails if another column takes over twice as long as the first.

import quarantine { Sweep }
import ../test_programs/heaps

fn time_sweep(column: Size) -> Duration {
  var (heap, roots) = heaps.freed_column(16_384, column, 2 << 30)
  var best = 1h
  for _ in 0..3 {
    start = Clock.monotonic()
    sweep = heap.sweep(roots)
    best = min(best, Clock.monotonic() - start)
    if sweep != Sweep { released_bytes: 0, held_bytes: 2_214_330_368 } { panic("it gave {sweep}") }
  }

  Console.print("column {column}: {best.ms()} ms")
  best
}

fn main() -> u8 {
  first = time_sweep(0)
  if [63, 127, 255].all(column => time_sweep(column) <= first * 2) { return 0 }
  Console.print("TOO SLOW: the limit is twice the first column's time")
  1
}
