// A plain read is what sweeps are timed beside. It's a loop on one core that adds up as many bytes.

pub type PlainRead { words: List<u64> }

pub fn PlainRead.new(bytes: Size) -> PlainRead {
  // It's reserved first so that it gets huge pages, as the heap does.
  var words = List<u64>()
  words.reserve(bytes / 8)
  words.grow_by(bytes / 8, 1)
  PlainRead { words }
}

// The sum is stored, so that the compiler can't leave the read out.
pub fn PlainRead.time(edit self) -> Duration {
  start = Clock.monotonic()
  @words[0] = add_up(@words)
  Clock.monotonic() - start
}

simd fn add_up(words: [u64]) -> u64 {
  var sum: u64 = 0
  for word in words { sum +%= word }
  sum
}
