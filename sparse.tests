type Position = Int where 0 <= it <= 3 * page_bits

test "a sparse bitmap agrees with a plain one, past the pages that it dropped" (
  ranges: List<(Position, Position)>,
  dropped: Position,
) {
  var sparse = SparseBitmap.new(3 * page_bits), plain = Bitmap.new(3 * page_bits)
  for (from, to) in ranges {
    sparse.set_range(from, to)
    plain.set_range(from, to)
  }

  sparse.drop_pages(0, dropped)
  for i in 0..3 * page_words {
    is_dropped = i / page_words < dropped / page_bits
    expect sparse.word(i) == if is_dropped { 0 } else { plain.word(i) }
  }
}
