import random

type Step =
  | set(u8)
  | clear(u8)
  | set_range(u8, u8)
  | clear_range(u8, u8)
  | clear_except(u8, u8, u64)

test "a bitmap agrees with a list of Bools" (steps: List<Step>, from: u8, to: u8) {
  var bits = Bitmap.new(256), model = List.filled(256, false)
  for step in steps {
    match step {
      :set(at) => {
        bits.set(at)
        model[at] = true
      }
      :clear(at) => {
        bits.clear(at)
        model[at] = false
      }
      :set_range(low, high) => {
        bits.set_range(low, high)
        for at in low..high { model[at] = true }
      }
      :clear_range(low, high) => {
        bits.clear_range(low, high)
        for at in low..high { model[at] = false }
      }
      :clear_except(low, high, word) => {
        kept = Bitmap { words: List.filled(4, word) }
        before = model
        for at in low..high { model[at] &= kept.has(at) }
        expect bits.clear_range_except(low, high, kept) == (model != before)
      }
    }
  }

  expect List.filled_by(256, at => bits.has(at)) == model

  positions = List.filled_by(256, at => at).filter(at => model[at])
  expect first_set(from, to, i => bits.words[i]) == positions.filter(at => from <= at < to).min()
  expect last_set(0, to, i => bits.words[i]) == positions.filter(at => at < to).max()
  expect last_set(from, to, i => bits.words[i]) == positions.filter(at => from <= at < to).max()

  start = Int(min(from, to)).round_down(64)
  expect bits.count_clear(start, to) == model[start..to].count(is_set => not is_set)
}

test "a range can start and end on either side of a word's edge" {
  from: Size = each(0, 1, 63, 64, 65)
  to: Size = each(66, 127, 128, 129, 256)
  var bits = Bitmap.new(256)
  bits.set_range(from, to)
  expect bits.words.sum(word => word.count_ones()) == to - from
  expect first_set(0, 256, i => bits.words[i]) == from
  expect first_set(0, from, i => bits.words[i]) is none
  expect last_set(0, 256, i => bits.words[i]) == to - 1
  expect last_set(0, from, i => bits.words[i]) is none

  expect bits.clear_range_except(from + 1, to, Bitmap.new(256)) == (from + 1 < to)
  expect bits.words.sum(word => word.count_ones()) == 1 and bits.has(from)
}

test "each run that has a set bit is filled, and no other" (seed: u32) {
  var rng = random.new(seed), bits = Bitmap.new(512), joins = Bitmap.new(512)
  var expected = Bitmap.new(512), from: Size = 0
  longest = each(2, 20, 200)
  while from < 512 {
    to = min(from + rng.between(1, longest), 512)
    joins.set_range(from + 1, to)
    for _ in 0..rng.below(3) {
      bits.set(rng.between(from, to - 1))
      expected.set_range(from, to)
    }

    from = to
  }

  bits.fill_runs(joins)
  expect bits.words == expected.words
}

test "within some words, runs are filled as if they stopped at the edges" (seed: u32) {
  var rng = random.new(seed), bits = Bitmap.new(512), joins = Bitmap.new(512)
  for at in 1..512 {
    if rng.below(40) != 0 { joins.set(at) }
    if rng.below(60) == 0 { bits.set(at) }
  }

  first = rng.between(0, 8)
  end = rng.between(first, 8)
  var expected = copy bits, cut = copy joins
  cut.clear_range(0, 64 * first + 1)
  cut.clear_range(64 * end, 512)
  expected.fill_runs(cut)
  bits.fill_runs_within(joins, first, end)
  expect bits.words == expected.words
}
