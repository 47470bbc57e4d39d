// The trials of wear that are too slow as a development build. Its argument names a job.

import quarantine { Options }
import random
import ./trials { Mix, Sizes, Trial, all_last, catalog }

type Job = steps | trims | settings | buffers

// Steps can fall behind the requests that take them.
fn last_with_steps() -> Bool {
  [4096, 65_536].all(step_bytes => trials.mixes_last(Options { step_bytes }))
}

// What a trim leaves is often too short for a request. So with as many trims as requests, a heap
// needs more spare room or earlier sweeps, as docs/trimming.md says.
fn last_with_trims() -> Bool {
  var rng = random.new(1)
  all = trials.nine_mixes(edit rng).flat_map(mix => {
    seldom = Trial { ..Trial.new(mix), laps: 25, requests_per_trim: 10 }
    often = Trial { ..seldom, requests_per_trim: 1 }
    [
      seldom,
      Trial { ..seldom, options: Options { step_bytes: 4096 } },
      Trial { ..often, fullness: :percent(60) },
      Trial { ..often, options: Options { batch_percent: 10 } },
    ]
  })

  all_last(all, edit rng)
}

const settings: List<Trial> = [
  Trial { capacity: 32 << 20, mix: catalog, options: Options { batch_percent: 35 } },
  Trial { capacity: 32 << 20, mix: catalog, options: Options { batch_percent: 50 } },
  Trial { capacity: 32 << 20, mix: catalog, options: Options { batch_percent: 100 } },
  Trial { capacity: 32 << 20, mix: catalog, options: Options { min_batch_bytes: 16 << 20 } },
  Trial {
    capacity: 32 << 20,
    mix: Mix { ..catalog, small: Sizes { least: 1, most: 16 } },
    roots_per_record: 2,
    laps: 30,
  },
  Trial {
    capacity: 128 << 10,
    mix: Mix {
      ..catalog,
      small: Sizes { least: 16, most: 48 },
      large: Sizes { least: 256, most: 512 },
    },
    laps: 200,
  },
]

// Each thing that can put a sweep off is either left alone, or drawn from all that's later.
fn random_setting(edit rng: random.Rng) -> Trial {
  var trial = Trial { ..Trial.new(trials.random_mix(edit rng)), laps: 20 }
  if rng.below(2) == 0 { trial.options.batch_percent = rng.between(20, 100) }
  if rng.below(2) == 0 {
    trial.options.min_batch_bytes = rng.below(2 * trial.capacity)
  }

  if rng.below(2) == 0 { trial.roots_per_record = rng.below(trial.mix.small.most / 4) }
  if rng.below(2) == 0 { trial.options.step_bytes = 4096 << rng.below(9) }
  trial
}

fn last_with_settings() -> Bool {
  var rng = random.new(1)
  all = settings + List.filled_by(60, _ => random_setting(edit rng))
  all_last(all.map(trial => Trial { ..trial, most_sweeps_per_lap: 5 }), edit rng)
}

// A lap allows for 8 bytes of rounding in each record, so it takes 33 to replace records of 100
// bytes 30 times over.
fn through_buffers(buffer: Size, lengths: Sizes, percent: Int) -> Trial {
  mix = Mix { small: lengths, large: lengths, large_percent_of_bytes: 0 }
  Trial { capacity: 4 << 20, mix, fullness: :percent(percent), laps: 33, buffer }
}

// These are docs/trimming.md's limits for a program that loads records while it frees others.
fn last_with_buffers() -> Bool {
  var rng = random.new(1)
  all = [
    through_buffers(1024, Sizes { least: 1, most: 1024 }, 60),
    through_buffers(4096, Sizes { least: 1, most: 4096 }, 60),
    through_buffers(65_536, Sizes { least: 1, most: 65_536 }, 50),
    through_buffers(1024, Sizes { least: 500, most: 500 }, 60),
    through_buffers(1024, Sizes { least: 100, most: 100 }, 25),
    through_buffers(4096, Sizes { least: 100, most: 100 }, 15),
    through_buffers(65_536, Sizes { least: 100, most: 100 }, 7),
  ]

  all_last(all, edit rng)
}

fn main() -> u8 {
  job = Job.from_name(Env.args().first() else "") else {
    Log.line("the argument is one of {Job.all}")
    return 2
  }

  passes = match job {
    :steps => last_with_steps()
    :trims => last_with_trims()
    :settings => last_with_settings()
    :buffers => last_with_buffers()
  }

  if passes { 0 } else { 1 }
}
