# Sweeping in steps

A whole sweep stops your program for about 130 ms for each GiB on one core. A stepped sweep does the same job a little at a time, and you can use the heap as you like between its steps. The simplest way is to let requests take them:

```stet
var heap = Heap.new(1 << 30, Options { step_bytes: 1 << 20 })
record = heap.allocate(48, roots)  // This takes one step, if a sweep is due or under way.
```

Or take them yourself, such as when the service is idle:

```stet
var heap = Heap.new(1 << 30)

// Call this between jobs. A step begins a sweep if none is under way.
fn tidy(edit heap: Heap, roots: [u64]) {
  if heap.is_sweeping() or heap.quarantined_bytes >= heap.live_bytes / 8 {
    heap.sweep_step(roots, 1 << 20)
  }
}
```

Without `step_bytes`, a request that finds a sweep due still does a whole one. So begin yours sooner, as `tidy` does, and finish it before another batch has been freed. You can also take steps of your own with `step_bytes` set, which is the safest way.

- A stepped sweep deals only with the blocks that were in quarantine when it began. Those that you free later count toward the next one.
- It never releases a block that's pointed at. One that was pointed at for only part of the sweep may stay until the next.
- If the heap reached N bytes when it began, it takes about 1.25 × N / budget steps, and never more than 3 × N / budget + 4.
- A whole sweep ends a stepped one, which then isn't counted in `sweeps`.

**To choose a size,** start from 1 MiB, which takes about 0.1 ms in [the catalog benchmark](speed.md#sweeps), and about 1 ms at the longest. Smaller steps are shorter, but the heap needs room for all that's requested until the sweep ends. So keep `step_bytes` to at least 200 times your average request. Every step that may release something also reads all your roots, so keep it above their size too. Below about 64 KiB, the steps add up to much more than a whole sweep.

**A request can still stall**
- if it finds no room, when it does a whole sweep before it's refused.
- if the steps have fallen behind in a heap that's nearly full, when it does a whole sweep so that the heap doesn't wear out. That's with `step_bytes` set, once the blocks fill over five sixths of the capacity, over a sixth is in quarantine, and they've grown since the sweep began by more than 1/128 of it and more than 64 KiB. A larger step avoids it.
- if it's for a [buffer](trimming.md#loading-records-of-unknown-length), and the lanes have run out before the steps could finish. A larger step makes that rarer.
- if a sweep is due and `step_bytes` isn't set.
- while it looks for a free stretch, as it always could. After a sweep the search starts again from the bottom, which takes 0.2 ms in the catalog. At worst, passing 32 million holes that were all too small took 0.3 s.
- while the system provides memory that the heap hasn't used before.

[speed.md](speed.md#steps) has the measured times of steps.
