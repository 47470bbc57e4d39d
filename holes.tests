type Length = Int where 1 <= it <= 300
type Step = add(Length) | cut(Length) | clear

test "a cut succeeds exactly when some hole is large enough" (steps: List<Step>) {
  var holes = Holes.new(), model = Map<Int, Int>(), next = 0
  for step in steps {
    match step {
      :add(size) => {
        holes.add(next, size)
        model[next] = size
        next += size + 1
      }
      :cut(size) => if holes.cut(size) is some(from) {
        had = model.swap_remove(from) else panic("a cut starts at a hole")
        expect had >= size
        model[from + size] = had - size
      } else {
        expect model.all((_, had) => had < size)
      }
      :clear => {
        holes = Holes.new()
        model.clear()
      }
    }
  }
}

test "a hole that fits is found among smaller ones in the same bin" {
  var holes = Holes.new()
  for i, size in [64, 66, 70, 65, 69] { holes.add(i * 100, size) }
  expect holes.cut(71) is none
  expect holes.cut(70) == 200
  expect holes.cut(70) is none
}

test "a small request leaves the large holes whole" {
  var holes = Holes.new()
  holes.add(0, 1000)
  holes.add(2000, 5)
  expect holes.cut(3) == 2000
  expect holes.cut(2) == 2003
  expect holes.cut(1000) == 0
}

test "a larger size is never in an earlier bin" {
  power = 1 << each(6..56)
  sizes = [max(power - 1, 64), power, power + power / 4, power + power / 2, 2 * power]
  expect sizes.map(size => large_bin_for(size)).is_sorted()
    and large_bin_for(2 * power) < large_bins
}

test "small holes of one size are used in a binary heap's order" (runs: List<(u8, u8)>) {
  var holes = Holes.new(), plain = Heap<Hole>(), next = 0
  for (added, used) in runs {
    for _ in 0..added {
      holes.add(next, 5)
      plain.push(Hole { from: next, size: 5 }, is_larger)
      next += 6
    }

    for _ in 0..used { expect holes.cut(5) == plain.pop(is_larger)?.from }
  }
}
