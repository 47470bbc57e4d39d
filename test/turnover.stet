// Checks that a heap doesn't wear out, when what it holds stays the same size for a long time.
// However small and large records are mixed, two thirds of a heap has to stay usable.
// An argument is the size of the steps that requests take, `trims` for heaps with trimming, or
// `settings` for those with other options, roots and capacities.

import quarantine { Heap, Options }
import random

// Each lap replaces as many records as there are.
const laps = 100

data Sizes { least: Size, most: Size }

fn Sizes.mean(self) -> Size { (@least + @most) / 2 + 8 }

data Mix { small: Sizes, large: Sizes, large_percent_of_bytes: Int }

// How many small and large records fill these bytes.
fn Mix.counts(self, bytes: Size) -> (Int, Int) {
  (
    bytes / 100 * (100 - @large_percent_of_bytes) / @small.mean(),
    bytes / 100 * @large_percent_of_bytes / @large.mean(),
  )
}

// These are the sizes of bench/catalog.stet's records.
const catalog = Mix {
  small: Sizes { least: 32, most: 256 },
  large: Sizes { least: 4 << 10, most: 64 << 10 },
  large_percent_of_bytes: 19,
}

fn random_mix(edit rng: random.Rng) -> Mix {
  small = 64 << rng.below(6)
  large = small * rng.between(8, 80)
  Mix {
    small: Sizes { least: small / rng.between(2, 8), most: small },
    large: Sizes { least: large / rng.between(2, 16), most: large },
    large_percent_of_bytes: rng.between(10, 50),
  }
}

// Returns whether every request was met.
fn lasts(mix: Mix, step_bytes: Size?, edit rng: random.Rng) -> Bool {
  // It's large enough that the total of the records' sizes varies little.
  var heap = Heap.new(512 * mix.large.most, Options { step_bytes })
  (small_count, large_count) = mix.counts(heap.capacity() * 2 / 3)

  var records = List.filled(small_count + large_count, u64(0))
  for lap in 0..laps {
    for turn in 0..records.size {
      edit record = records[if lap == 0 { turn } else { rng.below(records.size) }]
      if record != 0 { heap.free(record) }
      sizes = if rng.below(small_count + large_count) < large_count { mix.large } else { mix.small }
      record = heap.allocate(rng.between(sizes.least, sizes.most), []) catch e {
        Log.line("{mix}: in lap {lap}, {e}, with {100 * heap.live_bytes / heap.capacity()}% live")
        return false
      }
    }
  }

  true
}

data Trimming { requests_per_trim: Size, live_percent: Int, options: Options }

// What a trim leaves is often too short for a request. So with as many trims as requests, a heap
// needs more spare room or earlier sweeps, as README.md says.
const trimmings: List<Trimming> = [
  Trimming { requests_per_trim: 10, live_percent: 66, options: Options {} },
  Trimming { requests_per_trim: 10, live_percent: 66, options: Options { step_bytes: 4096 } },
  Trimming { requests_per_trim: 1, live_percent: 60, options: Options {} },
  Trimming { requests_per_trim: 1, live_percent: 66, options: Options { batch_percent: 10 } },
]

// Random records are trimmed to random sizes, and just enough are freed to keep the heap as full.
fn lasts_with_trims(mix: Mix, trimming: Trimming, edit rng: random.Rng) -> Bool {
  var heap = Heap.new(512 * mix.large.most, trimming.options), records = List<u64>()
  most_live = heap.capacity() * trimming.live_percent / 100
  (small_count, large_count) = mix.counts(most_live)
  for turn in 0..laps / 4 * (small_count + large_count) {
    while heap.live_bytes > most_live { heap.free(records.swap_remove(rng.below(records.size))) }
    sizes = if rng.below(small_count + large_count) < large_count { mix.large } else { mix.small }
    records.push(heap.allocate(rng.between(sizes.least, sizes.most), []) catch e {
      Log.line("{mix}, {trimming}: in turn {turn}, {e}")
      return false
    })

    if turn % trimming.requests_per_trim == 0 {
      record = heap.block_at(records[rng.below(records.size)]) else panic("a record is a block")
      heap.trim(record.address, rng.below(record.size))
    }
  }

  true
}

data Setting {
  capacity: Size,
  mix: Mix,
  options: Options = Options {},
  roots_per_record: Size = 0,
  laps: Size = laps,
}

// Returns whether every request was met, with at most five sweeps for each lap.
fn lasts_with(setting: Setting, edit rng: random.Rng) -> Bool {
  var heap = Heap.new(setting.capacity, setting.options), records = List<u64>(), roots = List<u64>()
  (mix, copies, most_live) = (setting.mix, setting.roots_per_record, setting.capacity * 66 / 100)
  (small_count, large_count) = mix.counts(most_live)
  for turn in 0..(setting.laps + 1) * (small_count + large_count) {
    while heap.live_bytes > most_live {
      at = rng.below(records.size)
      heap.free(records.swap_remove(at))
      for k in reverse 0..copies { roots.swap_remove(at * copies + k) }
    }

    sizes = if rng.below(small_count + large_count) < large_count { mix.large } else { mix.small }
    record = heap.allocate(rng.between(sizes.least, sizes.most), roots) catch e {
      Log.line("{setting}: in turn {turn}, {e}")
      return false
    }

    records.push(record)
    roots.grow_by(copies, record)
  }

  if heap.sweeps > 5 * setting.laps { Log.line("{setting}: {heap.sweeps} sweeps") }
  heap.sweeps <= 5 * setting.laps
}

const settings: List<Setting> = [
  Setting { capacity: 32 << 20, mix: catalog, options: Options { batch_percent: 35 } },
  Setting { capacity: 32 << 20, mix: catalog, options: Options { batch_percent: 50 } },
  Setting { capacity: 32 << 20, mix: catalog, options: Options { batch_percent: 100 } },
  Setting { capacity: 32 << 20, mix: catalog, options: Options { min_batch_bytes: 16 << 20 } },
  Setting {
    capacity: 32 << 20,
    mix: Mix { ..catalog, small: Sizes { least: 1, most: 16 } },
    roots_per_record: 2,
    laps: 30,
  },
  Setting {
    capacity: 128 << 10,
    mix: Mix {
      ..catalog,
      small: Sizes { least: 16, most: 48 },
      large: Sizes { least: 256, most: 512 },
    },
    laps: 200,
  },
]

// Each thing that can put a sweep off is either left alone, or drawn from all that's later.
fn random_setting(edit rng: random.Rng) -> Setting {
  mix = random_mix(edit rng)
  capacity = 512 * mix.large.most
  var setting = Setting { capacity, mix, laps: 20 }
  if rng.below(2) == 0 { setting.options.batch_percent = rng.between(20, 100) }
  if rng.below(2) == 0 { setting.options.min_batch_bytes = rng.below(2 * capacity) }
  if rng.below(2) == 0 { setting.roots_per_record = rng.below(mix.small.most / 4) }
  if rng.below(2) == 0 { setting.options.step_bytes = 4096 << rng.below(9) }
  setting
}

fn last_with_settings() -> Bool {
  var rng = random.new(1), all_last = true
  for setting in settings + List.filled_by(60, _ => random_setting(edit rng)) {
    all_last &= lasts_with(setting, edit rng)
  }

  all_last
}

fn main() -> u8 {
  if Env.args() == ["settings"] {
    return if last_with_settings() { 0 } else { 1 }
  }

  var step_bytes: Size? = none
  has_trims = Env.args() == ["trims"]
  if not has_trims and Env.args().first() is some(arg) {
    step_bytes = Size(arg.to_int() else return 2)
  }

  var rng = random.new(1), all_last = true
  for mix in [catalog] + List.filled_by(8, _ => random_mix(edit rng)) {
    if has_trims {
      for trimming in trimmings { all_last &= lasts_with_trims(mix, trimming, edit rng) }
    } else {
      all_last &= lasts(mix, step_bytes, edit rng)
    }
  }

  if all_last { 0 } else { 1 }
}
