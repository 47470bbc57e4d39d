type Position = Int where 0 <= it < 2000

test "the first mark is found, whatever order they were set in" (marked: List<Position>) {
  var marks = Marks.new(2000)
  for at in marked { marks.set(at) }

  var starts: List<Size> = [0, 511, 512, 513, 2000]
  for at in marked { starts.extend([at, at + 1]) }
  for from in starts {
    expect marks.first_from(from) == marked.filter(at => at >= from).min()
  }
}

test "marks can be counted, and added to a plain bitmap" (marked: List<Position>, other: Position) {
  var marks = Marks.new(2000), others = Bitmap.new(2100)
  for at in marked { marks.set(at) }
  others.set(other)

  bits = marks.added_to(others)
  expect marks.count() == Set.of(marked).size
  for at in 0..2100 {
    expect bits.has(at) == (at == other or marked.any(mark => mark == at))
  }
}
