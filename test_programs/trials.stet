// A trial checks that a heap doesn't wear out, when what it holds stays the same size for a long
// time. Random records are freed to make way for new ones, and no request may be refused.

import quarantine { Address, Heap, Options }
import random

pub data Sizes { least: Size, most: Size }

fn Sizes.mean(self) -> Size { (@least + @most) / 2 + 8 }

pub data Mix { small: Sizes, large: Sizes, large_percent_of_bytes: Int }

// How many small and large records fill these bytes.
fn Mix.counts(self, bytes: Size) -> (Int, Int) {
  (
    bytes / 100 * (100 - @large_percent_of_bytes) / @small.mean(),
    bytes / 100 * @large_percent_of_bytes / @large.mean(),
  )
}

// These are the sizes of bench/catalog.stet's records.
pub const catalog = Mix {
  small: Sizes { least: 32, most: 256 },
  large: Sizes { least: 4 << 10, most: 64 << 10 },
  large_percent_of_bytes: 19,
}

pub fn random_mix(edit rng: random.Rng) -> Mix {
  small = 64 << rng.below(6)
  large = small * rng.between(8, 80)
  Mix {
    small: Sizes { least: small / rng.between(2, 8), most: small },
    large: Sizes { least: large / rng.between(2, 16), most: large },
    large_percent_of_bytes: rng.between(10, 50),
  }
}

// Either the live bytes are limited, or the number of records is, and their bytes come and go.
pub type Fullness = percent(Int) | two_thirds_on_average

pub data Trial {
  capacity: Size,
  mix: Mix,
  options: Options = Options {},
  fullness: Fullness = :percent(66),
  // Once the heap is filled, each lap replaces as many records as there are.
  laps: Size = 100,
  // Each record's address is among the roots this many times.
  roots_per_record: Size = 0,
  // Once in this many requests, a random record is trimmed to a random size.
  requests_per_trim: Size? = none,
  // Each request is for this many bytes, and is at once trimmed to its record's size.
  buffer: Size? = none,
  most_sweeps_per_lap: Size? = none,
}

// The heap is large enough that the total of the records' sizes varies little.
pub fn Trial.new(mix: Mix) -> Trial { Trial { capacity: 512 * mix.large.most, mix } }

// Returns whether every request was met, and without too many sweeps.
pub fn Trial.lasts(self, edit rng: random.Rng) -> Bool {
  var heap = Heap.new(@capacity, @options), records = List<Address>(), roots = List<Address>()
  (small_count, large_count) = @mix.counts(@full_bytes())
  count = small_count + large_count
  for turn in 0..(@laps + 1) * count {
    while @is_full(heap, records.size, count) {
      at = rng.below(records.size)
      heap.free(records.swap_remove(at))
      for k in reverse 0..@roots_per_record { roots.swap_remove(at * @roots_per_record + k) }
    }

    sizes = if rng.below(count) < large_count { @mix.large } else { @mix.small }
    size = rng.between(sizes.least, sizes.most)
    record = heap.allocate(@buffer else size, roots) catch e {
      Log.line("{self}: in turn {turn}, {e}, with {100 * heap.live_bytes / @capacity}% live")
      return false
    }

    records.push(record)
    roots.grow_by(@roots_per_record, record)
    if @buffer is not none { heap.trim(record, size) }
    if @requests_per_trim is some(period) and turn % period == 0 {
      block = heap.block_at(records[rng.below(records.size)]) else panic("a record is a block")
      heap.trim(block.address, rng.below(block.size))
    }
  }

  if @most_sweeps_per_lap is some(most) and heap.sweeps > most * @laps {
    Log.line("{self}: {heap.sweeps} sweeps")
    return false
  }

  true
}

fn Trial.full_bytes(self) -> Size {
  match @fullness {
    :percent(percent) => @capacity * percent / 100
    :two_thirds_on_average => @capacity * 2 / 3
  }
}

fn Trial.is_full(self, heap: Heap, records: Size, most_records: Size) -> Bool {
  match @fullness {
    :percent(_) => heap.live_bytes > @full_bytes()
    :two_thirds_on_average => records >= most_records
  }
}

// It goes on after one fails, so that each failure is logged.
pub fn all_last(trials: [Trial], edit rng: random.Rng) -> Bool {
  var passes = true
  for trial in trials { passes &= trial.lasts(edit rng) }
  passes
}

pub fn nine_mixes(edit rng: random.Rng) -> List<Mix> {
  [catalog] + List.filled_by(8, _ => random_mix(edit rng))
}

// However small and large records are mixed, two thirds of a heap has to stay usable.
pub fn mixes_last(options: Options) -> Bool {
  var rng = random.new(1)
  trials = nine_mixes(edit rng)
    .map(mix => Trial { ..Trial.new(mix), options, fullness: :two_thirds_on_average })
  all_last(trials, edit rng)
}
