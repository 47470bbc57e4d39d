// Decides when a request sweeps or takes a step. Apart from what's here, it only sweeps if it finds
// no room.

part of quarantine

// What a request has to do before it looks for room.
type Chore = nothing | step(budget: Size) | whole_sweep

inline fn Heap.chore_before(self, granules: Size, roots: [u64]) -> Chore {
  if @loading.lacks_lane(@layout, granules) { return :whole_sweep }

  if @options.step_bytes is some(budget) {
    if @has_fallen_behind() { return :whole_sweep }
    if @is_sweeping() or @is_sweep_due(roots) { return :step(budget) }
  } else if @is_sweep_due(roots) {
    return :whole_sweep
  }

  :nothing
}

inline fn Heap.is_sweep_due(self, roots: [u64]) -> Bool {
  claim result == @is_due(roots)

  batch = batch_bytes(@options, @layout.capacity, @layout.blocks.top, roots.size)
  @freed_since_sweep >= batch or @loading.wants_sweep(batch, @layout.capacity)
}

// How much has to be freed for a sweep to be due. If a well-filled heap waited for much more than a
// fifth, small blocks would break up its last long stretches, and no sweep could mend that.
inline fn batch_bytes(options: Options, capacity: Size, top: Size, root_count: Size) -> Int {
  reach = top * granule_bytes
  share = ((reach + 8 * root_count) * options.batch_percent).ceil_div(100)
  wanted = max(max(options.min_batch_bytes, 1), share)
  if 2 * top > capacity { min(wanted, reach.ceil_div(5)) } else { wanted }
}

// Requests are outrunning their steps, and have nearly filled the heap with what's been freed. If
// they used the rest, small blocks would break up every long stretch, and large requests would be
// refused even after a whole sweep. The shares come from runs like test/turnover.stet's.
fn Heap.has_fallen_behind(self) -> Bool {
  used = @live_bytes + @quarantined_bytes
  @is_sweeping()
    and used - @used_at_first_step > max(@capacity() / 128, 64 << 10)
    and 6 * used > 5 * @capacity()
    and 6 * @quarantined_bytes > @capacity()
}

// What `batch_bytes` gave for this top, with no roots. Working it out again for each request would
// make the quickest ones a tenth slower.
data LeastBatch { top: Size, bytes: Int }

// A quick test that most requests pass. One that does has no chore, whatever its size and roots.
inline fn Heap.is_quiet(self) -> Bool {
  claim if result {
    not (@has_full_batch([]) or @is_sweeping() or @loading.is_on)
  }

  @freed_since_sweep < @least_batch.bytes
    and @least_batch.top == @layout.blocks.top
    and not (@is_sweeping() or @loading.is_on)
}
