type Position = Int where 0 <= it < 2000

test "the first mark is found, whatever order they were set in" (marked: List<Position>) {
  var marks = Marks.new(2000)
  for at in marked { marks.set(at) }

  var starts: List<Size> = [0, 511, 512, 513, 2000]
  for at in marked { starts.extend([at, at + 1]) }
  for from in starts {
    expect marks.first_from(from) == marked.filter(at => at >= from).min()
  }
}
