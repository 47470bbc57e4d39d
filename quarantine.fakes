// Makes each scan take a window for every 1 KiB of quarantine, in place of every 64 GiB, and read
// the heap and the roots in many short passes and rounds. No answer should change.
pub fn use_small_passes(edit heap: Heap) {
  heap.plan = scan.Plan { part_words: 64, round_parts: 2, window_granules: 64, quota: 1 }
}

// How far the heap has collected its free stretches. A model can't tell once a step has released
// something.
pub fn searched_to(heap: Heap) -> Address { heap.address_of(heap.layout.searched_to()) }
