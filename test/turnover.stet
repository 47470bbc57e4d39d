// Checks that a heap doesn't wear out, when what it holds stays the same size for a long time.
// However small and large records are mixed, two thirds of a heap has to stay usable.
// An argument is the size of the steps that requests take.

import quarantine { Heap, Options }
import random

// Each lap replaces as many records as there are.
const laps = 100

data Sizes { least: Size, most: Size }

fn Sizes.mean(self) -> Size { (@least + @most) / 2 + 8 }

data Mix { small: Sizes, large: Sizes, large_percent_of_bytes: Int }

// These are the sizes of bench/catalog.stet's records.
const catalog = Mix {
  small: Sizes { least: 32, most: 256 },
  large: Sizes { least: 4 << 10, most: 64 << 10 },
  large_percent_of_bytes: 19,
}

fn random_mix(edit rng: random.Rng) -> Mix {
  small = 64 << rng.below(6)
  large = small * rng.between(8, 80)
  Mix {
    small: Sizes { least: small / rng.between(2, 8), most: small },
    large: Sizes { least: large / rng.between(2, 16), most: large },
    large_percent_of_bytes: rng.between(10, 50),
  }
}

// Returns whether every request was met.
fn lasts(mix: Mix, step_bytes: Size?, edit rng: random.Rng) -> Bool {
  // It's large enough that the total of the records' sizes varies little.
  var heap = Heap.new(512 * mix.large.most, Options { step_bytes })
  percent_bytes = heap.capacity() * 2 / 3 / 100
  large_count = percent_bytes * mix.large_percent_of_bytes / mix.large.mean()
  small_count = percent_bytes * (100 - mix.large_percent_of_bytes) / mix.small.mean()

  var records = List.filled(small_count + large_count, u64(0))
  for lap in 0..laps {
    for turn in 0..records.size {
      edit record = records[if lap == 0 { turn } else { rng.below(records.size) }]
      if record != 0 { heap.free(record) }
      sizes = if rng.below(small_count + large_count) < large_count { mix.large } else { mix.small }
      record = heap.allocate(rng.between(sizes.least, sizes.most), []) catch e {
        Log.line("{mix}: in lap {lap}, {e}, with {100 * heap.live_bytes / heap.capacity()}% live")
        return false
      }
    }
  }

  true
}

fn main() -> u8 {
  var step_bytes: Size? = none
  if Env.args().first() is some(arg) { step_bytes = Size(arg.to_int() else return 2) }

  var rng = random.new(1), all_last = true
  for mix in [catalog] + List.filled_by(8, _ => random_mix(edit rng)) {
    all_last &= lasts(mix, step_bytes, edit rng)
  }

  if all_last { 0 } else { 1 }
}
