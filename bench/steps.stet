// Runs the catalog with requests that take steps of 1 MiB, and times the requests that do. Its
// argument is the heap's size in GiB. It fails if the steps miss the limits in NOTES.md, which are
// for one quiet core.

import ./catalog { Catalog, Pause }

const step_bytes = 1 << 20

// Returns the times of each finished sweep's steps.
fn by_sweep(pauses: [Pause]) -> List<List<Duration>> {
  var sweeps = List<List<Duration>>(), times = List<Duration>()
  for pause in pauses {
    times.push(pause.time)
    if pause.is_last { sweeps.push(replace(edit times, [])) }
  }

  sweeps
}

// Returns the average time of a whole sweep that's done when one falls due.
fn time_whole_sweep(edit catalog: Catalog) -> Duration {
  var total = 0s
  for _ in 0..3 {
    while catalog.heap.is_sweeping() { catalog.replace_one() }
    while not catalog.heap.is_sweeping() { catalog.replace_one() }
    start = Clock.monotonic()
    catalog.heap.sweep(catalog.roots)
    total += Clock.monotonic() - start
  }

  total / 3
}

fn main() -> u8 {
  gibibytes = (Env.args().first() else "1").to_int() else 0
  if not 1 <= gibibytes <= 64 {
    Log.line("the argument is the heap's size in GiB, from 1 to 64")
    return 2
  }

  var catalog = Catalog.new(gibibytes << 30, gibibytes * 4_000_000, step_bytes)
  least_steps = catalog.extent() / step_bytes
  for _ in 0..gibibytes * 10_000_000 { catalog.replace_one() }

  sweeps = by_sweep(catalog.pauses else [])
  var longest = 0s, total = 0s
  for times in sweeps {
    var worst = 0s, sum = 0s
    for time in times { (worst, sum) = (max(worst, time), sum + time) }
    Console.print(
      "{times.size} steps in {sum.ms()} ms: first {times[0].micros()} us, "
        + "last {times[times.size - 1].micros()} us, longest {worst.micros()} us"
    )

    (longest, total) = (max(longest, worst), total + sum)
  }

  whole = time_whole_sweep(edit catalog)
  ratio = (total / sweeps.size).float_seconds() / whole.float_seconds()
  Console.print("the steps take {ratio.to_fixed(2)} of a whole sweep's {whole.ms()} ms")

  // A sweep that ended early was ended by a whole one.
  is_all_stepped = sweeps.all(times => times.size > least_steps)
  if is_all_stepped and longest < 2ms and ratio <= 1.5 { return 0 }
  Console.print("TOO SLOW: the limits are 2 ms for a step, and 1.5 whole sweeps for them all")
  1
}
